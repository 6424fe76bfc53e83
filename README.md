# Pour a Word of Glaze

A word puzzle on a domed cake. Type a word, or tap or drag over its tiles, and glaze runs down every
path that spells it. Cover the cake in as few pours as you can. Each pour has its own color, so the
finished cake is a marbled record of how you did it.

There's a new cake each day in three sizes, and more whenever you like. The baker has covered each one
with words from a theme, and par is how many that took. It can sometimes be beaten, and the game knows
the fewest pours that will do. Hints lead to a shortest finish, your cakes are kept in the browser, and
a finished one can be shared or saved as a picture.

    stet run --watch    # serves it at http://127.0.0.1:8080, with Node 22.15 or later
    stet test           # runs the tests, some of them in Chromium. --scripts adds those in test/
    stet prove          # proves the claims
    stet release        # writes the site to site/dist

It's written in Stet, whose pages are experimental. It has only been tried in Chromium.

## Limits

- A browser that's killed may lose its last minute of moves.
- Two tabs that save in the same instant may lose one of the two moves, with no warning. That's the
  exception to "Each move is saved, or the page says that it wasn't."
- A save that names many cakes twice, with different games, opens slowly. With 365 such Grands, it took
  about 8 seconds on a desktop.
- At 568 by 320, a surprise's number cuts the size tabs short.
- Moves that couldn't be saved are lost if their tab is closed or reloaded before one that can.
- Hint and the recipe don't ask first, so one press rules out that cake's medal, unless it's already earned.
- A removed cake still has a short note in the saved text, which is where its hints and recipe mark stay.
- Only the 23 offensive words in site/src/screen.stet are screened, and only along rows, left to right.
- A game that was saved on a cake which the screen has since replaced may lose its finish and its medal.
  It still opens, skipping the words that no longer fit, and its hints and recipe mark still count.
- Shared emoji repeat after twelve pours.
- The word list lacks some real words, such as STOMACHS, PANICKED and AMONGST, and takes some made-up
  ones, such as ATES, RANS and ANDED.
- The fewest may need an odd word from the list, even a made-up one, and a hint may spell that word.
- Only the first ten colors are chosen to differ with red-green blindness.
- A tab that's still running a build from before Show best drops the recipe marks, and each finish's
  own hint count, when it saves.

## The rules

- A word starts in the top row, or on, beside or below any glaze.
- For each letter, the glaze enters every neighboring tile that has it, sideways or downhill.
- A pour counts if it's a built-in word, and at least one stream spells all of it.
- The preview marks exactly the tiles that the pour will cover.
- Every cake has a known complete covering.
- A cake that would have a listed offensive word along a row, even inside a longer word, is replaced by
  another of the same size, theme and par.

A cake's *fewest* is the smallest number of pours that covers it from bare, with any built-in words,
repeats included.

- A verdict at the fewest says that no one can do it in fewer. Any other with three stars gives the
  fewest, and at par its title is "Level with the baker!" Reading that isn't help.
- A finish at the fewest, with no hints and no recipe mark, has a medal after its stars: in the verdict,
  the shared text and My cakes. An older finish earns it by its saved help.
- Where the fewest is under par, a finished cake offers "See the shortest way". That lists the pours
  that hints would lead to from bare, with no letters given. Opening it counts as seeing the recipe.
- The hint's word begins a shortest finish from the glaze as it stands. Of such words, it's the one with
  most letters given, then the earliest in the baker's recipe, then the one that glazes most bare
  tiles, then the first alphabetically. Letters that have been given stay given.
- Once that word has a letter given, the hint's line says how many pours the cake can be done in,
  counting those that have been made. If that's over the fewest, it adds the smallest number of Undos
  that brings the fewest back. The cake rings each tile that the word's first letter would enter, and
  a screen reader calls those "hinted".

Remove, under a cake's result in My cakes, asks first, and My cakes stays open after either answer.

- A removed cake leaves the list, and is bare, with no Best. If it's in play, its field is emptied. Undo
  doesn't bring it back, and a pour puts it at the front of the list.
- It keeps its hints and its recipe mark, as it does after Start over. So removing a cake is no way to
  a medal.
- A cake that has a medal in My cakes can't be removed, and says "Kept for its medal" in place of Remove.

Every failed save shows "Your changes couldn't be saved on this device.", even if that was dismissed
before. Once there's room, the next move saves all of its tab's work, and keeps what other tabs have saved.

- If both changed one cake, the saved pours stand, with both tabs' hints and recipe marks, and the better
  best finish: a medal first, then fewer pours, then the saved one.
- A letter that both tabs gave away is one hint. A removal is a change like any other, so the other tab's
  best finish outlasts it.

Saved text that names a cake twice is damaged. One entry is kept: the one with a medal, else the shorter
best finish of that cake, else the one that glazes more of it, else the later. That's a guess, since the
text doesn't say which entry is the cake's own.

These must always hold:

- No way of covering a cake is shorter than the page says is possible, from bare or from the glaze as
  it stands.
- From any glaze, pouring the hint's word each time finishes the cake in exactly the number that the
  hint gave.
- Only a finish at the fewest with no help has a medal, and no move takes a medal from a cake's best
  finish.
- No cake is removed unless the player has said yes.
- Removing a cake changes no other cake.
- Each move is saved, or the page says that it wasn't.
- Damage to one cake's saved text never takes another cake's medal.
- No cake has a listed word along a row, and no cake that was free of them changes.

The brief leaves these open, and they're decided this way:

- A stream that stalls partway keeps the tiles that it reached, if another finishes the word.
- Glaze can cross older glaze, and double back along a row. A tile keeps the color that reached it
  first, and a later pour leaves a trail over it.
- A word that would cover no bare tile is refused, and a refused word costs nothing.
- Par or better earns three stars, and anything under twice par earns two. A hint is one letter.
  Hints cost no stars, but the result counts them, even after Start over.
- Opening a cake's recipe is remembered for good, and each later finish of that cake says "after
  seeing the recipe". That costs no stars. Like a hint, it moves the cake to the front of My cakes.
- A finish keeps the hint count and the mark that it was made with. They're in its verdict and its
  shared text, but not in its picture or My cakes. A finish that was saved without them has its
  cake's saved hint count, and no mark.
- Only a finish in fewer pours replaces the best. Show best puts that back, and is offered unless the
  cake has the same pours with the same help. It asks first unless the cake is bare.
- If the saved text is damaged, every cake whose own text can be read is kept, unless another entry
  takes its place as above, and the page says "Some saved cakes couldn't be read." The next move copies
  that text to the key `glaze.unread` before it saves. A field whose name is damaged is skipped as
  unknown, with no message.
- If the browser refuses to play sound, a pour counts in silence. Each pour wakes suspended audio.
- If a tab has missed pours that another tab made, its next move only shows them, and can then be
  made again. So does removing the cake that they were poured on. Either still saves earlier work.
- A swipe that starts off the tiles scrolls the page. A drag that starts on a tile spells, and doesn't.
- The tiles of a word that wouldn't count are only outlined, and a screen reader is told the same.
- Start over always asks first.
- Midnight leaves the cake in play, which is then called by its number. The plain address gives the
  cake of the day on which the page was loaded.

## What's proved

The proofs are about the rules, and about the *notes* that a tab keeps on each cake: its pours, its best
finish, its hints and its recipe mark. They leave out three things.

- **That the notes are saved.** The compiler checks that only a move, a removal and the Sound switch
  write to the browser's storage. That each saves the right change to the right cake is only tested, and
  so is the warning when a save fails.
- **What the page shows.** That it asks the rules about the right cake, and draws or shares their answer,
  is only tested.
- **A call that panics or never ends.**

**Pouring**

- A word starts in the top row, or on, beside or below any glaze, and nowhere else.
- Glaze enters a tile exactly when a path from such a start leads there, spelling the word so far with
  one neighbor for each letter, and never climbing.
- A pour counts exactly when its word is found in the list, some stream spells all of it, and it covers
  a bare tile. Otherwise it changes nothing. That every word in the built-in list is found is only tested.
- A pour covers exactly the tiles that its preview lists, and never takes one from an earlier pour.
  The count of bare tiles is right, and there are never more pours than tiles.
- The preview says that a word can go on to a tile exactly when its glaze would then enter that tile.

**Cakes, hints and results**

- Words are accepted as a recipe exactly when they cover the whole cake. Each bake is checked for that
  and for its size's par, and thrown away if it fails. That the baker succeeds in the end is only tested:
  at least 20 of 50 tries have to, for each theme in each size.
- Every cake that's served has passed the screen for offensive rows, which is checked on every call. That
  the screen finds each listed word, and that some cake passes it in the end, are only tested.
- The fewest is exact: some built-in words cover the cake in that many pours, and none do in fewer. So
  is a hint's number, from the glaze as it stands. Both need a cake no larger than a Grand, which is
  checked on every call.
- Nobody is ever stuck. While a tile is bare, the hint's word counts, and finishing takes at most as
  many more pours as par.
- After the hint's word is poured, the next hint gives the same number, or the cake is finished in just
  that many. Where several words would do, the choice among them is only tested.
- The hint's number of Undos is the smallest that brings the fewest back within reach. The shortest way
  covers the cake in the fewest.
- A finish earns the stars that the rules above give, so fewer pours never earn fewer stars. Only fewer
  pours than par beat the baker.
- A finish earns a medal exactly when it's at the fewest, and is noted with no hints and no recipe mark.

**Moves**

- Pouring a game's noted words again gives that very game. A pour adds just what was previewed, Undo
  gives the game before the last pour, and Start over leaves the cake bare.
- Start over happens only after the player has said yes to a question. So does Show best, unless the
  cake is bare.
- A finish becomes the best unless there's one as short. No other move changes the best's words or help,
  or takes its medal, and Show best brings it back as it was. The oldest saves note no best, so there
  Undo or Start over can lose a finish and its medal.
- A hint notes one more letter of its word. No other move notes any, and none takes one back.
- A finish is noted with all the hints so far, and with the recipe mark exactly when the recipe has been
  noted as seen. No move forgets that it was seen. That opening the recipe or the shortest way makes
  that note is only tested.
- No move changes the notes on another cake.
- Share counts its copy as done only if the browser took the text.

**Removing a cake**

- The page removes a cake only after the player has said yes to a question that names it.
- A removed cake is bare, has no best, and isn't among the cakes for My cakes. It keeps its hints and its
  recipe mark.
- Every other cake keeps its notes and its order. That My cakes still lists them is only tested.
- A removal never takes a medal from a best finish. It does remove a cake whose best has no medal, and
  one that has never been finished. What it does with a finish in the oldest saves isn't proved.

**Work that wasn't saved**

- A tab has the saved notes on every cake but those with unsaved work. That work stays as it is, unless
  another tab changes that very cake.
- Joining two tabs' notes on a cake keeps the saved pours, and every hint and recipe mark of both. The
  cake has a medal exactly when either did, and its best is no longer than either's. That the notes are
  joined whenever both have changed is only tested, and so is which of two equal finishes is kept.

**Damaged saves**

- Text that names a cake twice is never taken as whole, and rescuing it lists no cake twice that the tab
  didn't already.
- Every cake that's found in damaged text is played from one of its entries there, which has a medal if
  any of them does. Finding the entries is only tested, and so is the rest of the choice among them.
- Every cake that the tab had already read still has an entry. That it keeps its pours is only tested.

## What's only tested

- **The words.** Their endings are tried on samples, and each one can be typed and found.
- **A number always gives the same cake.** Cakes 1 to 365 and 30 surprises are pinned in each size,
  with their recipes, and so are all the words and themes that cakes are baked from. All but the nine that
  the screen replaces are pinned as they were before it.
- **Each pour has its own color.** Any two of the 45 are at least 0.1 apart in Oklab, which is about
  five times what can just be seen with full color vision. Any two of the first ten are at least 0.06
  apart under full protanopia and full deuteranopia (Machado 2009). Each of the first twelve has its
  own emoji, of a nearby hue.
- **The canvas shows the preview and the glaze.** Every tile is read back from its pixels at each pour
  of a game in each size, and of a game of 44 pours, which is the longest possible. On 63 phone
  screens, the stage, the shelf and the help each show a whole cake, and after a change of size or
  pixel ratio they have the pixels that a reload gives. The tiles that a screen reader calls marked
  are compared with what Enter then glazes.
- **Every cake on show comes back by itself** after the browser's graphics process restarts. A script
  crashes that process, and compares each canvas before and after.
- **The saved picture** has the cake as it's shown, a title, and each word in its color. The writing is
  checked by its place and width, and not letter by letter.
- **Which word is hinted** is compared with a slow, plain search, on 30 Petites and near the end of 8
  larger cakes. The rings are read back from the canvas, and from what a screen reader is told.
- **A hint or a verdict comes within a second.** A script times them in Chromium, on the slowest glazes
  that turned up in a scan of some 460,000 bare Grands and the first pours on the hardest. The slowest
  took under 0.2 seconds on a desktop. No phone has been timed.
- **A phone shows a whole move.** The tiles, the field, Pour, Hint and the hint's line are measured at
  800 by 360 and 390 by 800, in each size.
- **A finger scrolls or spells.** Swipes start from the window's edges and from random points of the
  picture, in windows too short for a whole move. Phones have only been emulated.
- **Remove** is tried with the focus, a double click, two tabs, and older, damaged and full saves. At
  800 by 360 and 390 by 800, each button is at least 44 pixels each way, and clear of every link.
- **Damaged saves.** Three cakes' text is changed and cut at every byte, and so is one cake's beside two
  medals. The page meets several kinds of damage, in one tab and in two, with no room to save, and in
  5 MB of cakes.
- **Full storage.** Two tabs make random moves while it fills and empties. The saved text, the pours that
  each tab shows and the warning are compared with a model.
- **A browser that refuses.** Scripts in test/ have Chromium refuse the copy, the picture and the audio,
  and suspend the audio. They count the notes that are started, with Sound on and off. No test checks
  a note's pitch or timing.
- **Everything else that the page does:** typing, tapping and dragging, Undo, the hint's line, when Show
  best is offered, saving, older saves, two tabs, the change of day, the verdicts, the shelf and
  sharing.

## The code

It's in site/src.

| Files | What they have |
|-|-|
| tiles, flow, game, replaying, recipe | The rules, and their claims |
| puzzle, hint, medal | The fewest, the hints and the medal |
| choices, mask, search, cover | The search behind those, which works on bits |
| finishing, masking, promises | The proofs that it keeps the rules. Start from promises.stet |
| dictionary, themes, baker, screen, calendar | The words, and how cakes are made and numbered |
| advice, rating, flavors, notebook | The messages, the stars, the colors, and what each move or removal saves |
| rescue, ledger | Reading saved text that may be damaged, and joining it with unsaved work |
| session, saving, warning, address, flowing, sound | The page's state |
| picture/ | The painting, starting from scene.stet |
| The rest | The views, starting from app.stet |

The 32,700 built-in words come from the lists in site/words. Those were written for this game, so
some real words are missing. A cake is baked from its size and number, so changing the baker, a theme
or the lists can change what an old link or saved game refers to. The tests refuse such a change, and
dictionary.tests says how to add words safely. Saved words that no longer fit are skipped.

The page uses Stet's look, icons, dialogs, menus, tabs, toasts and tooltips. It leaves out three parts
that might have fitted. A combobox would give the words away. The shortcuts widget has nothing to do
when every letter goes into the word. And extra/undo keeps copies of a document, where here Undo just
drops the last saved word, which also works after a reload.

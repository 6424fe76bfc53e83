# Pour a Word of Glaze

This is a word puzzle that you play in a browser. A domed cake is tiled with letters, and each word that
you pour sends glaze down every path that spells it. The aim is to cover the cake in as few pours as you
can. Each pour has its own color, so the finished cake is a marbled record of how you did it. There's a
new cake each day in three sizes, and more whenever you like.

## Start it and play

You need Stet, and Node 22.15 or later. Run this at the top of the project:

    stet run --watch

Then open <http://127.0.0.1:8080/?tin=classic&cake=1>, which has this cake:

        S T E M
       M E M A D
      P L A H L I
     B T N T I A L
    O R D E R L Y Y

Type STEM, or tap or drag over its tiles. The glaze starts in the top row, and moves one tile for each
letter, sideways or downhill. STEM splits as it goes, so the preview marks seven tiles. Press Enter to
pour it, and then pour DAHLIA, PLANT, BORDER and LILY. The cake is now covered, and the page says:

    ★★★🥇
    Perfectly glazed!
    It took 5 pours. No one can do it in fewer.

You can share that result, or save it as a picture. If you get stuck on another cake, press Undo or Hint.
The menu at the top leads to other cakes, and to My cakes, which has those that you've poured on.

## The rules

These add to [SPEC.md](SPEC.md). The ones marked **Always** must hold whatever else changes.

### Pouring

- A word starts in the top row, or on, beside or below any glaze. It can cross old glaze, and double back
  along a row.
- A tile keeps the color that reached it first, and a later pour leaves a trail over it.
- A stream that stalls keeps the tiles that it reached, if another finishes the word.
- A word has to cover a bare tile. One that wouldn't count costs nothing, and its tiles are only outlined,
  as a screen reader is also told.
- Start over always asks first.
- A drag that starts on a tile spells, and a swipe that starts anywhere else scrolls the page.
- Each pour wakes suspended audio. If the browser refuses to play sound, the pour counts in silence.

### Cakes

- The baker covers each cake with words from a theme. Those are its *recipe*, and their number is its *par*.
- The plain address gives the cake of the day on which the page was loaded. Midnight leaves that cake in
  play, and it's then called by its number.
- **Always:** no cake has a listed offensive word along a row, even inside a longer word, and no cake
  that's free of them changes. One that would have such a word is replaced by another of the same size,
  theme and par.

### Hints and the recipe

A cake's *fewest* is the smallest number of pours that covers it from bare, with any built-in words,
repeats included. It can be under par.

- A hint gives one letter of a word that begins a shortest finish from the glaze as it stands. Of such
  words, it takes the one with most letters given, then the earliest in the recipe, then the one that
  glazes most bare tiles, then the first alphabetically.
- Once that word has a letter given, the hint's line says how many pours the cake can be done in, counting
  those that have been made. If that's over the fewest, it adds the smallest number of Undos that brings
  the fewest back. The cake rings each tile that the word's first letter would enter, and a screen reader
  calls those "hinted".
- A finished cake offers the recipe. If the fewest is under par, it also offers the shortest way, which is
  where hints would lead from bare, with no letters given. Opening either gives the cake a *recipe mark*.
- Hints and the recipe mark are *help*. A cake keeps its help for good, even after Start over or a removal.
- **Always:** no way of covering a cake is shorter than the page says is possible, from bare or from the
  glaze as it stands.
- **Always:** from any glaze, pouring the hint's word each time finishes the cake in exactly the number
  that the hint gave.

### Results and medals

- Par or better earns three stars, anything under twice par earns two, and any other finish earns one.
- A verdict at the fewest says that no one can do it in fewer. Any other with three stars gives the fewest,
  and at par its title is "Level with the baker!" Reading that isn't help.
- Help costs no stars, but a finish keeps the help that it was made with. Its verdict and its shared text
  count the hints, and add "after seeing the recipe" for the mark. Its picture and My cakes leave those out.
  A finish that was saved without its help has its cake's saved hints, and no mark.
- Only a finish in fewer pours replaces a cake's best. Show best puts that back, and is offered unless the
  cake has the same pours with the same help. It asks first unless the cake is bare.
- **Always:** a finish has a medal if it's at the fewest with no help, and only then. No move takes a medal
  from a cake's best finish.
- The medal follows the stars in the verdict, the shared text and My cakes.

### My cakes

- Any move brings its cake to the front of the list, even a hint or opening the recipe.
- Remove takes a cake off the list, and leaves it bare, with no Best, and with an empty field if it's in
  play. Undo doesn't bring it back, but a pour lists it again.
- A cake with a medal can't be removed, and says "Kept for its medal" in place of Remove.
- **Always:** no cake is removed unless the player has said yes. My cakes stays open after either answer.
- **Always:** removing a cake changes no other cake.

### Saving

- **Always:** each move is saved, or the page says that it wasn't. Every failed save shows "Your changes
  couldn't be saved on this device.", even if that was dismissed before.
- Once there's room, the next move saves all of its tab's work, and keeps what other tabs have saved.
- If two tabs changed one cake, the saved pours stand, with the help of both, and a letter that both gave
  is one hint. The better best finish is kept: a medal first, then fewer pours, then the saved one. A
  removal is a change like any other, so the other tab's best finish outlasts it.
- If a tab has missed another's pours on a cake, its next move or removal there only shows them, and can
  then be made again. It still saves earlier work.
- If the saved text is damaged, the page keeps every cake whose own text can be read, and says "Some saved
  cakes couldn't be read." The next move copies that text to the key `glaze.unread` before it saves. A
  field whose name is damaged is skipped, with no message, and so is a saved word that doesn't fit its cake.
- Text that names a cake twice is damaged too, and the page has to guess which entry is the cake's own. It
  keeps the one with a medal, else the shorter best finish, else the one that glazes more, else the later.
- **Always:** damage to one cake's saved text never takes another cake's medal.

## Limits

**Playing**

- Stet's pages are experimental. This one has only been tried in Chromium, and phones were only emulated.
- Hint and the recipe don't ask first, so one press rules out a medal that hasn't been earned yet.
- The word list lacks some real words, such as STOMACHS, PANICKED and AMONGST, and takes some made-up ones,
  such as ATES, RANS and ANDED. The fewest may need such an odd word, and a hint may spell it.
- Only the 23 offensive words in site/src/screen.stet are screened, and only along rows, left to right.
- Only the first ten colors are chosen to differ with red-green blindness, and shared emoji repeat after
  twelve pours.
- At 568 by 320, a surprise's number cuts the size tabs short.

**Saving**

- Two tabs that save in the same instant may lose one of the two moves, with no warning. That's the
  exception to "Each move is saved, or the page says that it wasn't."
- A browser that's killed may lose its last minute of moves. Moves that couldn't be saved are lost if their
  tab is closed or reloaded before one that can.
- A save that names many cakes twice, with different games, opens slowly. With 365 such Grands, it took
  about 8 seconds on a desktop.
- A removed cake still has a short note in the saved text, which holds its help.
- A finish that an early build saved with no best has its stars and its medal, but the score and Show best
  ignore it, and Undo or Start over loses it.
- A tab that's still running a build from before Show best drops the recipe marks, and each finish's own
  hint count, when it saves.
- A game that was saved on a cake which the screen has replaced still opens, and keeps its help, but may
  lose its finish and its medal.

## What's proved

`stet prove` proves these of the rules, and of the *notes* that a tab keeps on each cake, which are its
pours, its best finish and its help. The proofs leave out what the page draws or saves, and a call that
panics or never ends.

- A pour follows the rules above, covers just the tiles that its preview lists, and takes none from an
  earlier pour.
- The fewest, a hint's number and its Undos are exact. An unfinished cake always has a hint, and following
  hints takes just the number that they gave.
- A finish earns the right stars, and the right medal for the help that's noted with it.
- Each move does what it says to its cake's notes, forgets no help, and changes no other cake. Only a
  shorter finish replaces a noted best, and no move takes its medal.
- A removal leaves its cake bare and unlisted, with its help, and changes no other cake. Of the cakes with
  a noted best, just those with a medal can't be removed.
- A removal and Start over each need a yes, and so does Show best unless the cake is bare.
- Unsaved work stays as it is unless another tab changes that cake. Joining two tabs' notes keeps the saved
  pours, all the help and any medal.
- Text that names a cake twice is never taken as whole. Of the entries that are found for a cake, one is
  kept, which has a medal if any of them does.
- Share counts its copy as done only if the browser took the text.

Every bake is checked for a complete recipe at par, and for offensive rows. Every search checks that its
cake is no larger than a Grand. The compiler checks that only a move, a removal and the Sound switch write
to the browser's storage.

## What's only tested

`stet test --scripts` runs the tests, many of them in Chromium. They cover the rest, including these:

- Every built-in word is found, the baker succeeds, and the screen finds each listed word. Cakes 1 to 365
  and 30 surprises in each size stay as they are.
- The choice of a hint's word agrees with a slow, plain search. A hint or a verdict comes within a second
  on a desktop, on the slowest glazes known.
- The canvas shows each preview and each pour in its own color, and comes back after the browser's graphics
  process restarts. The saved picture's writing is checked only by its place and width.
- The controls, the verdict, the shared text and My cakes keep the rules, and opening the recipe leaves its
  mark. A phone shows a whole move, and each Remove there is as large as a fingertip.
- Each move saves the right change to the right cake, or warns, and two tabs' notes are joined when both
  have changed. Random moves in two tabs are compared with models, also while the storage fills and empties.
- The cakes in damaged text are found, whichever byte is changed or cut, and the right entry is chosen.
- The game goes on when the browser refuses the copy, the picture or the audio. No test checks a sound's
  pitch or timing.

## The code

The code is in site/src, and `stet release` writes the site to site/dist.

| Files | What they have |
|-|-|
| tiles, flow, game, replaying, recipe | The rules of pouring, and their claims |
| puzzle, hint, medal | The fewest, the hints and the medal |
| choices, mask, search, cover | The search behind those, which works on bits |
| promises, finishing, masking | The proofs of the rules that must always hold, starting from promises.stet |
| dictionary, themes, baker, screen, calendar | The words, and how cakes are made and numbered |
| advice, rating, flavors | The messages, a result's wording and the colors |
| notebook, moves | The notes on each cake, and what a removal or each move does to them |
| rescue, ledger | Reading saved text that may be damaged, and joining it with unsaved work |
| session, saving, stored | What the player asks for, this tab's notes, and their text in the browser |
| address, flowing, sound, warning | The rest of the page's state |
| picture/ | The painting, starting from scene.stet |
| The rest | The views, starting from app.stet |

Each test file is named for its module or its subject, and helpers.tests has what they share. The slow
models and the functions that claims use are kept apart from the code that they check, however alike they
look, so that one slip can't change both.

A cake is baked from its size and number, so changing the baker, a theme or the 32,700 words in site/words
can change what a link or a saved game refers to. The tests refuse such a change, and dictionary.tests says
how to add words safely.

The page uses Stet's look, icons, dialogs, menus, tabs, toasts and tooltips. It leaves out three parts that
might have fitted. A combobox would give the words away. The shortcuts widget has nothing to do when every
letter goes into the word. And extra/undo keeps copies of a document, where here Undo just drops the last
saved word, which also works after a reload.

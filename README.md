# Pour a Word of Glaze

A word puzzle on a domed cake. Type a word, or tap or drag over its tiles, and glaze runs down every
path that spells it. Cover the cake in as few pours as you can. Each pour has its own color, so the
finished cake is a marbled record of how you did it.

There's a new cake each day in three sizes, and more whenever you like. The baker has covered each one
with words from a theme, and par is how many that took. It can sometimes be beaten. Hints spell out
the baker's next word, your cakes are kept in the browser, and a finished one can be shared or saved
as a picture.

    stet run --watch    # serves it at http://127.0.0.1:8080, with Node 22.15 or later
    stet test           # runs the tests, some of them in Chromium
    stet prove          # proves the claims
    stet release        # writes the site to site/dist

It's written in Stet, whose pages are experimental. It has only been tried in Chromium.

## The rules

- A word starts in the top row, or on, beside or below any glaze.
- For each letter, the glaze enters every neighboring tile that has it, sideways or downhill.
- A pour counts if it's a built-in word, and at least one stream spells all of it.
- The preview marks exactly the tiles that the pour will cover.
- Every cake has a known complete covering.

The brief leaves these open, and they're decided this way:

- A stream that stalls partway keeps the tiles that it reached, if another finishes the word.
- Glaze can cross older glaze, and double back along a row. A tile keeps the color that reached it
  first, and a later pour leaves a trail over it.
- A word that would cover no bare tile is refused, and a refused word costs nothing.
- Par or better earns three stars, and anything under twice par earns two. A hint is one letter.
  Hints cost no stars, but the result counts them, even after Start over.
- If a tab has missed pours that another tab made, its next move only shows them, and can then be
  made again.
- There are only twelve emoji for a shared result, so there the colors repeat after twelve pours.

## What's proved

The proofs are about the rules and what's saved. They say nothing about what the page draws, or about
a call that panics or never ends.

- Glaze enters a tile exactly when a path leads there that starts at the glaze, spells the start of
  the word with one neighbor for each letter, and never climbs.
- A word starts in the top row, or on, beside or below any glaze, and nowhere else.
- A pour counts exactly when its word is found in the list, some stream spells all of it, and it
  covers a bare tile. Otherwise it changes nothing. The search for the word is right for any sorted
  list, and the list is sorted when it's made. That those two are joined up is only tested.
- A pour covers exactly the tiles that its preview lists, and never takes one from an earlier pour.
  The count of bare tiles is right, and there are never more pours than tiles.
- The preview says that a word can go on to a tile exactly when its glaze would then enter that tile.
- A game's saved words give that very game back. Saving one more word adds just the pour that was
  previewed, Undo gives the game before the last pour, and Start over leaves no words.
- No move loses the best finish or puts a longer one in its place, takes back a hint, or changes the
  notes on another cake. A finish becomes the best unless there's a shorter one. The compiler checks
  that only `session.play` and the sound's switch write to storage. That `session.play` is given the
  right cake and the right move is only tested.
- Words are accepted as a recipe exactly when they cover the whole cake by those rules. The baker's
  work is checked against this and against its size's par on every bake, and thrown away if it fails.
  That the baker succeeds in the end is only tested: at least 20 of 50 tries have to, for each theme
  in each size.
- Nobody is ever stuck: whichever tiles are glazed, if one is bare then the hint's word counts.
- A number of pours earns the stars that the rules above give, so fewer pours never earn fewer stars.
  Only fewer pours than par beat the baker.

## What's only tested

- **The words.** Their endings are tried on samples, and each one can be typed and found.
- **A number always gives the same cake.** Cakes 1 to 365 and 30 surprises are pinned in each size,
  with their recipes, and so are all the words and themes that cakes are baked from.
- **Each pour has its own color.** Any two of the 45 are at least 0.1 apart in Oklab, which is about
  five times what can just be seen with full color vision. Color blindness isn't tested.
- **The canvas shows the preview and the glaze.** Every tile is read back from its pixels at each pour
  of a game in each size, and of a game of 44 pours, which is the longest possible.
- **The saved picture** has the cake as it's shown, a title, and each word in its color. The writing is
  checked by its place and width, and not letter by letter.
- **Everything else that the page does:** typing, tapping and dragging, Undo, hints, saving, two tabs,
  the verdicts, the shelf and sharing. The messages for a failed copy or picture are tested with a
  stand-in for the browser, so the lines that notice a real browser's refusal aren't.

No test listens to the sound. A browser has no lock on its storage, so if two tabs save within a few
milliseconds, one move may be lost.

## The code

It's in site/src.

| Files | What they have |
|-|-|
| tiles, flow, game, replaying, recipe | The rules, and their claims |
| dictionary, themes, baker, calendar | The words, and how cakes are made and numbered |
| advice, rating, flavors, notebook | The messages, the stars, the colors, and what each move saves |
| session, address, flowing, sound | The page's state |
| picture/ | The painting, starting from scene.stet |
| The rest | The views, starting from app.stet |

The 32,700 built-in words come from the lists in site/words. Those were written for this game, so
some real words are missing. A cake is baked from its size and number, so changing the baker, a theme
or the lists can change what an old link or saved game refers to. The tests refuse such a change, and
dictionary.tests says how to add words safely. Saved words that no longer fit are skipped.

The page uses Stet's look, icons, dialogs, menus, tabs, toasts and tooltips. It leaves out three parts
that might have fitted. A combobox would give the words away. The shortcuts widget has nothing to do
when every letter goes into the word. And extra/undo keeps copies of a document, where here Undo just
drops the last saved word, which also works after a reload.

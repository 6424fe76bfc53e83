# Pour a Word of Glaze

A word puzzle on a domed cake. Type a word, or tap or drag over its tiles, and glaze runs down every
path that spells it. Cover the cake in as few pours as you can. Each pour has its own color, so the
finished cake is a marbled record of how you did it.

There's a new cake each day in three sizes, and more whenever you like. The baker has covered each one
with words from a theme, and par is how many that took. It can sometimes be beaten. Hints spell out
the baker's next word, your cakes are kept in the browser, and a finished one can be shared or saved
as a picture.

    stet run --watch    # serves it at http://127.0.0.1:8080, with Node 22.15 or later
    stet test           # runs the tests, some of them in Chromium
    stet prove          # proves the claims
    stet release        # writes the site to site/dist

It's written in Stet, whose pages are experimental. It has only been tried in Chromium.

## The rules

- A word starts in the top row, or on, beside or below any glaze.
- For each letter, the glaze enters every neighboring tile that has it, sideways or downhill.
- A pour counts if it's a built-in word, and at least one stream spells all of it.
- The preview marks exactly the tiles that the pour will cover.
- Every cake has a known complete covering.

The brief leaves these open, and they're decided this way:

- A stream that stalls partway keeps the tiles that it reached, if another finishes the word.
- Glaze can cross older glaze, and double back along a row. A tile keeps the color that reached it
  first, and a later pour leaves a trail over it.
- A word that would cover no bare tile is refused, and a refused word costs nothing.
- Par or better earns three stars, and anything under twice par earns two. A hint is one letter.
  Hints cost no stars, but the result counts them, even after Start over.

## What's proved

- Glaze enters a tile exactly when a path leads there that starts at the glaze, spells the start of
  the word with one neighbor for each letter, and never climbs.
- A pour counts exactly when its word is found in the list, some stream spells all of it, and it
  covers a bare tile. Otherwise it changes nothing. Looking the word up is only tested.
- A pour covers exactly the tiles that its preview lists, and never takes one from an earlier pour.
  That the canvas shows those tiles is only tested.
- A recipe's words cover its whole cake by those rules. The baker's work is checked against this on
  every bake, and thrown away if it fails. That the baker always succeeds in the end is only tested.
- Nobody is ever stuck: whichever tiles are glazed, if one is bare then the hint's word counts.
- Noting the pours on one cake leaves the notes on the others as they were, and fewer pours never
  earn fewer stars.

## What's only tested

The word list, the baker, each pour's having its own color, and everything that the page does:
typing, tapping and dragging, Undo, hints, saving, two tabs, the shelf and sharing. The page tests
read the cake back from the canvas's pixels. No test listens to the sound, and the saved picture is
only checked to be a PNG of the right width.

## The code

It's in site/src.

| Files | What they have |
|-|-|
| tiles, flow, game, recipe | The rules, and their claims |
| dictionary, themes, baker, calendar | The words, and how cakes are made and numbered |
| advice, rating, flavors, notebook | The messages, the stars, the colors, and what's saved |
| session, address, flowing, sound | The page's state |
| picture/ | The painting, starting from scene.stet |
| The rest | The views, starting from app.stet |

The 32,700 built-in words come from the lists in site/words. Those were written for this game, so
some real words are missing. A cake is baked from its size and number, so changing the baker, a theme
or the lists can change what an old link or saved game refers to. Saved words that no longer fit are
skipped.

The page uses Stet's look, icons, dialogs, menus, tabs, toasts and tooltips. It leaves out three parts
that might have fitted. A combobox would give the words away. The shortcuts widget has nothing to do
when every letter goes into the word. And extra/undo keeps copies of a document, where here Undo just
drops the last saved word, which also works after a reload.

# Pour a Word of Glaze

A word puzzle on a domed cake. Type a word, or tap or drag over its tiles, and glaze runs down every
path that spells it. Cover the cake in as few pours as you can. Each pour has its own color, so the
finished cake is a marbled record of how you did it.

There's a new cake each day in three sizes, and more whenever you like. The baker has covered each one
with words from a theme, and par is how many that took. It can sometimes be beaten. Hints spell out
the baker's next word, your cakes are kept in the browser, and a finished one can be shared or saved
as a picture.

    stet run --watch    # serves it at http://127.0.0.1:8080, with Node 22.15 or later
    stet test           # runs the tests, some of them in Chromium
    stet prove          # proves the claims
    stet release        # writes the site to site/dist

It's written in Stet, whose pages are experimental. It has only been tried in Chromium.

## Questions for the owner

The brief doesn't settle these.

1. **Should saves outlast a crash?** A browser that's killed can lose its last minute of moves, even
   a finished cake. And two tabs that save within a few milliseconds can lose one. `storage.records`
   would mend the first, and the second between different cakes, but every player's saves would have
   to be moved there.
2. **Should a best finish open again?** After Start over it's only a number and a thumbnail. Its words
   are saved, but it can't be read or shared, and a later finish in as few pours replaces it. The
   other way is a button that puts it back on the cake.
3. **Should the colors suit color-blind players?** With simulated red-green blindness, pours 2 and 5,
   or 4 and 6, look the same. Glazed tiles still have white letters, so the game can be played. Other
   colors would repaint every saved cake.
4. **Is the word list good enough?** It lacks some real words, such as STOMACHS, PANICKED and AMONGST,
   and takes some made-up ones, such as ATES, RANS and ANDED. Adding words needs a second list, and
   removing any would take pours out of saved games.
5. **Should the baker's recipe count as a hint?** A player can read it after any finish, start over,
   and share three stars with no hints.
6. **May a shared result repeat its colors?** It has twelve emoji, so it does after twelve pours. More
   would have to differ by shape.

## The rules

- A word starts in the top row, or on, beside or below any glaze.
- For each letter, the glaze enters every neighboring tile that has it, sideways or downhill.
- A pour counts if it's a built-in word, and at least one stream spells all of it.
- The preview marks exactly the tiles that the pour will cover.
- Every cake has a known complete covering.

The brief leaves these open, and they're decided this way:

- A stream that stalls partway keeps the tiles that it reached, if another finishes the word.
- Glaze can cross older glaze, and double back along a row. A tile keeps the color that reached it
  first, and a later pour leaves a trail over it.
- A word that would cover no bare tile is refused, and a refused word costs nothing.
- Par or better earns three stars, and anything under twice par earns two. A hint is one letter.
  Hints cost no stars, but the result counts them, even after Start over.
- If a tab has missed pours that another tab made, its next move only shows them, and can then be
  made again.
- The tiles of a word that wouldn't count are only outlined, and a screen reader is told the same.
- Start over always asks first.
- Midnight leaves the cake in play, which is then called by its number. The plain address gives the
  cake of the day on which the page was loaded.

## What's proved

The proofs are about the rules and what's saved. They say nothing about what the page draws, or about
a call that panics or never ends.

- Glaze enters a tile exactly when a path leads there that starts at the glaze, spells the start of
  the word with one neighbor for each letter, and never climbs.
- A word starts in the top row, or on, beside or below any glaze, and nowhere else.
- A pour counts exactly when its word is found in the list, some stream spells all of it, and it
  covers a bare tile. Otherwise it changes nothing. The search for the word is right for any sorted
  list, and the list is sorted when it's made. That those two are joined up is only tested.
- A pour covers exactly the tiles that its preview lists, and never takes one from an earlier pour.
  The count of bare tiles is right, and there are never more pours than tiles.
- The preview says that a word can go on to a tile exactly when its glaze would then enter that tile.
- A game's saved words give that very game back. Saving one more word adds just the pour that was
  previewed, Undo gives the game before the last pour, and Start over leaves no words.
- No move loses the best finish or puts a longer one in its place, takes back a hint, or changes the
  notes on another cake. A finish becomes the best unless there's a shorter one. The compiler checks
  that only `session.play` and the sound's switch write to storage. That `session.play` saves just
  the right move on the right cake is only tested.
- A hint notes one more letter of its word, and no other move notes any. Showing those letters, and
  adding them up for the result, are only tested.
- The page makes the move Start over only after the player has said yes to a question.
- Words are accepted as a recipe exactly when they cover the whole cake by those rules. The baker's
  work is checked against this and against its size's par on every bake, and thrown away if it fails.
  That the baker succeeds in the end is only tested: at least 20 of 50 tries have to, for each theme
  in each size.
- Nobody is ever stuck: whichever tiles are glazed, if one is bare then the hint's word counts.
- A number of pours earns the stars that the rules above give, so fewer pours never earn fewer stars.
  Only fewer pours than par beat the baker.

## What's only tested

- **The words.** Their endings are tried on samples, and each one can be typed and found.
- **A number always gives the same cake.** Cakes 1 to 365 and 30 surprises are pinned in each size,
  with their recipes, and so are all the words and themes that cakes are baked from.
- **Each pour has its own color.** Any two of the 45 are at least 0.1 apart in Oklab, which is about
  five times what can just be seen with full color vision. Color blindness isn't tested.
- **The canvas shows the preview and the glaze.** Every tile is read back from its pixels at each pour
  of a game in each size, and of a game of 44 pours, which is the longest possible. On 63 phone
  screens, the stage, the shelf and the help each show a whole cake. The tiles that a screen reader
  calls marked are compared with what Enter then glazes.
- **The saved picture** has the cake as it's shown, a title, and each word in its color. The writing is
  checked by its place and width, and not letter by letter.
- **Everything else that the page does:** typing, tapping and dragging, Undo, hints, saving, two tabs,
  the change of day, the verdicts, the shelf and sharing. The messages for a failed copy or picture
  are tested with a stand-in for the browser, so the lines that notice a real browser's refusal aren't.

No test listens to the sound. If any part of the saved text can't be read, the page starts with no
cakes and doesn't say so, and the next move copies that text to the key `glaze.unread`.

## The code

It's in site/src.

| Files | What they have |
|-|-|
| tiles, flow, game, replaying, recipe | The rules, and their claims |
| dictionary, themes, baker, calendar | The words, and how cakes are made and numbered |
| advice, rating, flavors, notebook | The messages, the stars, the colors, and what each move saves |
| session, address, flowing, sound | The page's state |
| picture/ | The painting, starting from scene.stet |
| The rest | The views, starting from app.stet |

The 32,700 built-in words come from the lists in site/words. Those were written for this game, so
some real words are missing. A cake is baked from its size and number, so changing the baker, a theme
or the lists can change what an old link or saved game refers to. The tests refuse such a change, and
dictionary.tests says how to add words safely. Saved words that no longer fit are skipped.

The page uses Stet's look, icons, dialogs, menus, tabs, toasts and tooltips. It leaves out three parts
that might have fitted. A combobox would give the words away. The shortcuts widget has nothing to do
when every letter goes into the word. And extra/undo keeps copies of a document, where here Undo just
drops the last saved word, which also works after a reload.

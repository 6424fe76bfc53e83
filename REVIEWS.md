# Reviews

The bugs below have since been fixed, and so have the offensive rows. README.md says what holds today.

## 2027-01-09, at b17a606

I played the built site in Chromium, by mouse, keys and emulated touch, from 320 by 568 to 1920 by 1080.

- **The rules.** I wrote a separate flow and solver, and compared the page with them on Petite and
  Classic 1 to 120 and Grand 1 to 60: the preview of 822 random words, the fewest, the medal, the hint's
  number and Undos, and following hints to the end. They always agreed.
- **Doing things twice, or midway.** Double clicks on Next cake, Show best, Remove it and Cancel. Back
  while a question is open. Removing a cake from behind Show more, and one whose recipe is open in
  another tab. Capitals, pasted text, an input method, a drag that leaves the cake, and odd addresses.
  None went wrong.
- **Saves.** Storage that's blocked, full, damaged or in the oldest form, in one tab and in two. That
  found the one bug.

### Bug: after one failed save, a move in another tab stops this tab from saving

It needs the site's storage to have been full for a moment, so it should be rare.

1. From empty saves, pour STEM on Classic 1 in tab A.
2. Fill the site's storage. In the console, that's
   `for (let s = "", n = 1 << 22; n;) try { s = localStorage.filler = s + "x".repeat(n) } catch { n >>= 1 }`.
3. Pour DAHLIA. The page rightly says "Your changes couldn't be saved on this device." Dismiss that.
4. Make room again, with `localStorage.removeItem("filler")`.
5. Open Classic 8 in tab B, and pour PIER. That's saved.
6. In tab A, pour PLANT, BORDER and LILY, which earns the medal. Then pour WHALE on Petite 1, and reload.

**The right answer:** My cakes has Petite No. 1, Classic No. 1 with "★★★🥇 5 pours", and Classic No. 8.
There's room for every move in step 6, and tab B touched neither cake. Without step 5, the finish and
its medal do last through the reload. If a move can't be saved, the page should at least say so.

**What it did:** tab A saved nothing in step 6, and gave no new warning. Before the reload, My cakes
showed the medal and Petite No. 1, but not Classic No. 8. After it, the finish, the medal and Petite
No. 1 were gone, and Classic No. 1 had "23 tiles to go". If the message in step 3 isn't dismissed, it
stays up, and the same work is lost. The finish is also lost if the saved text was damaged beforehand.

### For the owner to decide

I don't count these as bugs, but each could hurt a player.

- **A medal can need a word that hardly anyone would try.** The fewest can't be reached without STORMER
  on Classic 273, MAGICS and ABLEST on Grand 322, or CURER and TOASTIER on Classic 24. Hints would give
  them, but a hint rules out the medal.
- **One stray click rules out a cake's medal for good.** Hint and "See the baker's recipe" don't ask
  first, and Remove doesn't clear them. At 1280 by 800 and 412 by 915, Hint appears just where Next cake
  was, and the recipe just where Show best was. A double click is safe, but a second click on Next cake
  after 0.7 seconds took a hint on Classic 2.
- **Remove does less than its ticket asks,** as README.md says. A cake with a medal can't be removed.
  And a removed cake can still show a hint: on Classic 1, take one, pour STEM and remove the cake, and
  the bare cake says "Try S___."
- **Some damage loses a best finish with no message.** Earn Classic 1's medal, and Start over. Change
  `"best"` to `"bxst"` in the saved text, and My cakes is empty. Change `lily` to `lilx` instead, and the
  cake has "30 tiles to go".
- **A medal in the oldest saves can be lost.** Store
  `{"attempts":[{"order":{"tin":"classic","number":1},"words":["stem","dahlia","plant","border","lily"]}]}`
  under `glaze`, and My cakes says "Kept for its medal". Open the recipe, Undo, and pour LILY again, and
  the medal is gone. Only builds from before 94afa6a saved a finish like that, so perhaps no player has
  one.
- **Two tabs that pour in the same millisecond lose a move,** even on different cakes. A script did that
  15 times out of 15. A person hardly could.

## 2027-01-09, again, at 3a3a027

The code is the same as in the review above, so I looked where that one didn't. I used the built site in
Chromium. Phones were only emulated.

- **Play.** 1,002 random moves on 34 surprises, in two tabs with the animation on, agreed with a separate
  model of the glaze, the best and the help. So did 249 finger drags between neighboring tiles with the
  letters that they should spell. Editing the middle of a word, and quick clicks on Undo and Hint, were fine.
- **The browser.** Eight locales and time zones, a site in a subfolder, a frozen tab, Back from another
  page, storage cleared during a game, forced colors, large text, and a restart of the graphics process.
- **Sizes.** Windows from 280 by 653 to 2560 by 1440. A shelf of 365 Grands filled in 15 seconds, and a
  removal from it was prompt. With the processor slowed six times, a hint on Grand 330315 took 0.9 seconds.
- **Content.** The rows of cakes 1 to 365 in each size, and a few hundred common words against the list.
- **Saves.** Damage that leaves the text readable.

### Bug 1: damage to one cake's number destroys another cake, with no warning

It needs one digit of the saved text to change, so it should be rare.

1. From empty saves, pour STEM, DAHLIA, PLANT, BORDER and LILY on Classic 1, which earns the medal. Then
   pour PIER on Classic 8.
2. In the console, run `localStorage.glaze = localStorage.glaze.replace('"number":8', '"number":1')`.
3. Open Classic 1, and look at My cakes.
4. Pour STEM, and reload.

**The right answer:** Classic 1 keeps its best finish and its medal, since its own text is untouched.
README.md says that "every cake whose own text can be read is kept", and that no move takes a medal from a
cake's best finish.

**What it did:** in step 3, Classic 1 was bare, with no Best and no message. My cakes listed Classic No. 1
twice, with "30 tiles to go" and with "★★★🥇 5 pours", "Kept for its medal". After step 4 it listed only
"23 tiles to go". The finish was gone from the saved text, and nothing had been copied to `glaze.unread`.
Removing the "30 tiles to go" entry in place of step 4 took the one with the medal too.

### Bug 2: in a short, narrow touch window, the cake stops the page from scrolling to Pour

That's a window under 560 pixels wide that's no taller than the cake's picture, such as half of a phone's
split screen.

1. Open Classic 1 on a touch screen of 412 by 400, or 533 by 320. The field and Pour are below the window.
2. Swipe up from the theme's name to the top of the window, at an ordinary speed.
3. Swipe up again from the lower part of the window: at the left edge, in the middle and at the right edge.

**The right answer:** the page scrolls on to the field and Pour, since a finger can't pour without them.

**What it did:** step 2 scrolled by 115 to 150 pixels, which left the cake's picture over nearly all of the
window, and Pour still below it. Step 3 scrolled nothing, even from the background beside the plate. A
reload came back to the same place. Only a very hard flick in step 2 reached Pour, and only at 412 by 400.
A lesser flick at 533 by 320 left the picture over the whole window, with nothing else to swipe on.

### Bug 3: the cake vanishes when the browser's graphics process restarts

It loses nothing, and the next letter brings the cake back.

1. In a Chromium that draws canvases on the GPU, pour STEM on Classic 1, and let it settle. I used
   `--enable-gpu --use-angle=swiftshader --enable-unsafe-swiftshader --ignore-gpu-blocklist --enable-gpu-rasterization`.
2. Restart the graphics process, with the DevTools command `Browser.crashGpuProcess`.

**The right answer:** the cake is drawn again once the browser has given the canvas back, which it did.

**What it did:** 20 seconds later, the page had its field and score, but an empty space for the cake. It
came back when I tapped where a tile had been.

### For the owner to decide

- **Some daily cakes spell offensive words along a row.** Grand 72, on March 13, has NAZI just above
  RETARD. Classic 121 has SLUT, Grand 153 has SHIT, and Grand 189 and 341 have RAPE. None of those is in
  the word list, but they're on the cake, and so in its saved picture. Changing a cake also changes what
  its link and its saves refer to, so it's easiest before its day comes.
- **At 568 by 320, a surprise's long number squeezes the sizes,** so that "Petite" and "Grand" are each
  cut short.

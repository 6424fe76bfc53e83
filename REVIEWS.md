# Reviews

## 2027-01-09, at b17a606

I played the built site in Chromium, by mouse, keys and emulated touch, from 320 by 568 to 1920 by 1080.

- **The rules.** I wrote a separate flow and solver, and compared the page with them on Petite and
  Classic 1 to 120 and Grand 1 to 60: the preview of 822 random words, the fewest, the medal, the hint's
  number and Undos, and following hints to the end. They always agreed.
- **Doing things twice, or midway.** Double clicks on Next cake, Show best, Remove it and Cancel. Back
  while a question is open. Removing a cake from behind Show more, and one whose recipe is open in
  another tab. Capitals, pasted text, an input method, a drag that leaves the cake, and odd addresses.
  None went wrong.
- **Saves.** Storage that's blocked, full, damaged or in the oldest form, in one tab and in two. That
  found the one bug.

### Bug: after one failed save, a move in another tab stops this tab from saving

It needs the site's storage to have been full for a moment, so it should be rare.

1. From empty saves, pour STEM on Classic 1 in tab A.
2. Fill the site's storage. In the console, that's
   `for (let s = "", n = 1 << 22; n;) try { s = localStorage.filler = s + "x".repeat(n) } catch { n >>= 1 }`.
3. Pour DAHLIA. The page rightly says "Your changes couldn't be saved on this device." Dismiss that.
4. Make room again, with `localStorage.removeItem("filler")`.
5. Open Classic 8 in tab B, and pour PIER. That's saved.
6. In tab A, pour PLANT, BORDER and LILY, which earns the medal. Then pour WHALE on Petite 1, and reload.

**The right answer:** My cakes has Petite No. 1, Classic No. 1 with "★★★🥇 5 pours", and Classic No. 8.
There's room for every move in step 6, and tab B touched neither cake. Without step 5, the finish and
its medal do last through the reload. If a move can't be saved, the page should at least say so.

**What it did:** tab A saved nothing in step 6, and gave no new warning. Before the reload, My cakes
showed the medal and Petite No. 1, but not Classic No. 8. After it, the finish, the medal and Petite
No. 1 were gone, and Classic No. 1 had "23 tiles to go". If the message in step 3 isn't dismissed, it
stays up, and the same work is lost. The finish is also lost if the saved text was damaged beforehand.

### For the owner to decide

I don't count these as bugs, but each could hurt a player.

- **A medal can need a word that hardly anyone would try.** The fewest can't be reached without STORMER
  on Classic 273, MAGICS and ABLEST on Grand 322, or CURER and TOASTIER on Classic 24. Hints would give
  them, but a hint rules out the medal.
- **One stray click rules out a cake's medal for good.** Hint and "See the baker's recipe" don't ask
  first, and Remove doesn't clear them. At 1280 by 800 and 412 by 915, Hint appears just where Next cake
  was, and the recipe just where Show best was. A double click is safe, but a second click on Next cake
  after 0.7 seconds took a hint on Classic 2.
- **Remove does less than its ticket asks,** as README.md says. A cake with a medal can't be removed.
  And a removed cake can still show a hint: on Classic 1, take one, pour STEM and remove the cake, and
  the bare cake says "Try S___."
- **Some damage loses a best finish with no message.** Earn Classic 1's medal, and Start over. Change
  `"best"` to `"bxst"` in the saved text, and My cakes is empty. Change `lily` to `lilx` instead, and the
  cake has "30 tiles to go".
- **A medal in the oldest saves can be lost.** Store
  `{"attempts":[{"order":{"tin":"classic","number":1},"words":["stem","dahlia","plant","border","lily"]}]}`
  under `glaze`, and My cakes says "Kept for its medal". Open the recipe, Undo, and pour LILY again, and
  the medal is gone. Only builds from before 94afa6a saved a finish like that, so perhaps no player has
  one.
- **Two tabs that pour in the same millisecond lose a move,** even on different cakes. A script did that
  15 times out of 15. A person hardly could.

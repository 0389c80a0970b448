# Reviews

## 2027-01-09, of 038ba96

I found one small bug, and no wrong answer for the batch that's on the grid.

### What I tried

All of it was on the built site, in Chromium.

- About 2,000 random edits of 79 batches, mostly by real clicks, drags and keys: repeating and removing steps, paint, rows, units, waits, tanks, pauses, Undo and Redo. After each, I compared the saved batch, the grid, the forbidden gaps, the best rhythm, the figures for units and for some pauses, a typed rhythm and the overlay's letters with a separate model. All agreed, and nothing panicked.
- About 8,000 grids of 12 steps, with 3 steps of pause and rows of 2 or 3 units. The slowest was drawn in 0.4 s. On three slow ones, testing every pause took up to about 2 s more.
- Edits and Undo while the worker was busy, links (in another browser, twice, cut short, and Back), two tabs, full storage, odd names and minutes, an edit while a name is being typed, the keyboard alone, and touch at 360 px.

### The bug

**A double click on "Repeat step" or "Remove step" also paints or clears a cell.**

- *Input:* in the polyester example, in a window 1,400 px wide, press step 1's number and double-click the middle of "Remove step".
- *Right answer:* step 1 goes, Glycol pump is painted at step 7 alone, and the best is 20.6 a day. README.md and the ticket say that every other step keeps its paint, and that one Undo brings back the batch from before.
- *What it did:* step 1 goes, and the second click paints Glycol pump at step 2. The best is 13.7 a day, and the stray cell is saved. It's easy to miss, since the whole grid has just shifted. One Undo takes back only the cell.
- Both items did this on each of steps 1, 4 and 7. "Repeat step" on step 1 *cleared* Paste mixer at step 3. A double tap on a phone paints too. Single clicks are always right.

### For the owner to decide

README.md allows each of these, but they could hurt someone.

1. **One spare tank can hold several batches at once.** On 6 steps, paint three rows at steps 3 and 6, 2 and 6, and 1 and 6. Permit 3 steps in a spare tank after step 3. The page proposes that pause, for +14%, and says that it counts on "a spare tank". Its rhythm is 1, 1, 1, 1, 1, 9, which puts three batches in that tank together. The page says that a tank never fills, but SPEC.md says that no piece of equipment serves two batches in a step. Should a tank hold one batch, or the proposal say how many it needs?
2. **Removing a step drops its pause in use, with no message.** In the polyester example, press "Try it", repeat step 2, and remove the copy, step 3. The paint is as it was, but the hourglass, tank and pause after step 2 have gone, and 24.0 a day has become 16.0. Removing step 2, which looks the same, keeps them. The ticket says that the pauses in use stay in use. Undo brings them back.
3. **A link that's opened in a second tab replaces the first tab's batch too.** It asks first, but the first tab's Undo is then cleared. Once the second tab is closed, the earlier batch is gone for good.
4. **Two names can look the same.** "Paste  mixer", with two spaces, is accepted beside "Paste mixer". The overlay shows both as "Paste mixer", and books them as separate units.
5. **A pause of more than 3 steps in all may be the only one that helps.** On 6 steps, paint one row at steps 1, 4 and 6, and another at 3 and 6. Permit 2 steps in a spare tank after each of steps 1 and 2. Taking all 4 would cut the average gap from 3.5 to 3.2. The page proposes nothing, though it does say that longer pauses weren't tested.
6. **Dragging a finger along a row paints nothing,** though the page says "Click or drag" on a phone too. Taps work.

## 2027-01-09, of 8e54701

This looks where the review above didn't. I found two small bugs, both in editing the grid, and no wrong answer for the batch that's on it. The code hasn't changed since that review, so its bug and its questions still stand.

### What I tried

All of it was on the built site, in Chromium.

- 386 random batches, with up to 3 units a row and with pauses, each under all five ways of starting. I compared these with a separate model, and all agreed:
  - the plainer rhythms, their daily figures, the full bar and "Busy"
  - the reason for each forbidden gap
  - the wheel as it's drawn, where none of about 11,000 visits changed ring
  - the graph's arrows, red gaps and bold loop, and walks by "Next start"
  - the player's line, and the cells in view as a long overlay is scrolled or scrubbed
- The longest table of pauses, with 364 rows: scrolling it, sorting it, and "Use" on its last row.
- Batches and links that were made by three earlier builds (64f2069, 0da51c8 and c1e136a). Each opened with the same rhythm and proposal, and an old tab that was left open didn't overwrite the newer batch.
- Storage that's denied, a worker that won't load, "Copy link" over plain HTTP, Ctrl+Z in fields and after a button has gone, Escape in a drag, picking a state while zoomed in, scrolling and pinching over the grid, and double clicks on most of the other buttons.

### The bugs

**1. A double click on a row's × removes the next row too.**

- *Input:* in the polyester example, double-click the × beside Glycol pump.
- *Right answer:* Glycol pump goes, and the best is 20.6 a day. Nobody asked to remove another row.
- *What it did:* Transfer pump goes too, with no message, and that's saved. The best is 24.0 a day, which the plant can't reach with its one Transfer pump. It takes two Undos to get both back.
- A double tap at 390 px does the same. It's like the bug above, but on another control.

**2. A single click on a blank grid can paint two cells.**

- *Input:* use a window of 1,400 by 900 px or 1,920 by 950 px, with scroll bars that take up room, as on Windows. Start from "Blank grid". Click Unit 1 at step 3, within 5 px of the cell's right edge, holding the button for a tenth of a second and keeping the mouse still.
- *Right answer:* step 3 alone is painted, no gap is forbidden, and the best is 48.0 a day, as after a click in the middle of the cell.
- *What it did:* steps 3 and 4 are painted and saved. It says "A gap of 1 is forbidden", and the best is 24.0 a day.
- It happens only to the first paint, as the page grows and gets its scroll bar. Steps 1 and 7 did it too. In a window of 960 by 1,300 px, the last 10 px of step 7 did.

### For the owner to decide

1. **In high-contrast mode, forbidden gaps look like allowed ones.** With forced colors on (emulated in Chromium), the polyester example shows only the picked gap, 7, in red. Gaps 1 and 6 look just like 2 to 5, so someone could take them for safe. The picture of the clash and the bars are blank too. Should the page support that mode?
2. **A saved batch that can't be read has no way back on the page.** With one from a later version, as after a rollback, the page says that it couldn't be read. The first edit then replaces it without asking, and the notice goes. The browser's storage keeps a copy, but nothing says so or opens it.

# Reviews

## 2027-01-09, of b9c2588

**One bug, in the layout.** No wrong answer or lost game was found.

### The bug

**My machines doesn't fit a phone that's held sideways.**

- **Input:** with nothing saved, in a touch window of 802 by 293, which is about what a phone on its
  side has left under the browser's bars. Win Gentle No. 1 with Subtract reverse, Rotate. Go to Next
  machine, feed 1234, and open My machines.
- **Right answer:** a line can be read whole, with its machine, coins, stars and main loop. The ticket
  and README.md both say that the list fits a phone. How to play is 253 pixels high in that window.
- **What it did:** the lines show through a slit 25 pixels high, under headings that stay put, and
  Gentle No. 1's line needs 54. Its name, coins and stars are cut through the middle, and its loop
  stops at "3636 →". A finger can scroll the slit and choose a line, but the whole of that line never
  shows. The dialog itself doesn't scroll, and leaves a third of the window's height unused.
- **Other sizes:** at 740 by 280, 56 pixels of a 98-pixel line show. At 480 by 235, which is a full HD
  window zoomed to 400%, the dialog says "1 solved · 3 stars" over an 11-pixel strip with no line to
  read. At 320 by 180 the list has no height at all. A line does fit at 750 by 342 and at 863 by 360.

### What was tried

This review went where the one below didn't, with the built site in Chromium.

- The map of each of the 7,133 different Gentle, Tricky and Fiendish secrets was laid out natively. No
  dot is out of the frame, no discs overlap, every turn goes inward, and every number's label has a
  place near its dot. Saved as wins, all 7,133 count as solved in the browser, after 48 s of checking.
- Pointing and tapping on four maps at zooms from 1 to 12, against the nearest dot that's drawn. The
  way home and each stop of the slider were compared with a separate model. Also dragging the map,
  tapping its letters on a phone, pausing the flow, and leaving while it plays.
- Sorting and paging the notebook, then feeding and peeking. Known turns growing past 150, read to the
  end beside the model. Tab through 200 lines of My machines.
- Moving a step by the keys, and Escape, Remove, Clear or another machine while it's held.
- About 290 double clicks and double taps on tiles, Remove, Clear, numbers, looks, a report's Feed and
  the dialogs' buttons, in random games. No second press spent a coin.
- Storage blocked, a frozen tab and one brought back by Back after another had played, and games under
  the earlier name `progress` with two tabs open.
- A recipe with a loop of 7,236 numbers against 500 clues, where a tile takes 0.4 s. Short windows, and
  a large default font.

The four questions below are still open, and this review adds none.

## 2027-01-09, of d1709fb

**No bug found.**

### What was tried

The built site was served from a subfolder, and played in Chromium by mouse, finger and keys.

- Whole games on 14 machines, with the moves split between two tabs, beside a separate model of the
  rules: clues, peeks, looks, known turns, wrong guesses, coins and the map's legend. The main loops
  of all 99 golden machines in My machines were compared with that model too.
- My machines with 300 lines scrolled to the end, at widths from 320 to 1280, with no worker, and with
  another tab playing or clearing the storage while it was open. Also coming back to it with Back.
- Double clicks on Peek, Look, Guess, Remove and a line of the list. Five peeks at once from two tabs.
  Dragging a step while another tab adds one. Back, and another tab's win, while asked about giving up.
- Odd typed numbers and addresses, full storage, and saved text that's cut short, empty or untrue.
- The label of 0541 on Fiendish No. 81, and whether a loop's panel covers a followed number's label.
- The largest inputs. With all 10,000 numbers fed, a tile takes up to 0.7 s. A feed takes 14 ms with no
  history, 25 ms with 2,000 saved games and 73 ms with 9,999.

### For the owner to decide

README.md names each of these, so none is counted as a bug. Each was seen.

1. **Should an unsolved machine's line give its main loop?** The ticket asks for one on every line.
   Feed 0907 to Fiendish No. 2, and its line says "Sealed until it's solved or given up". Showing the
   loop would be a free clue, but an unfinished machine can now be recognized only by its number.
2. **Should a player be able to get damaged games back?** With just the last character of the saved
   text missing, every game goes. The page warns of it, and My machines says "Nothing has been played
   yet". The old text is set aside at the next move, but the page can't restore it.
3. **Is it all right that a tab from before looks erases them, without a word?** On Gentle No. 1, feed
   1234, look at it and win, for 21 coins and two stars. Pick a step on any machine in a tab that still
   runs 00196d6. The look is gone, and the win reads 1 spent and three stars.
4. **Should machines that share a secret each count in the totals?** Subtract reverse, Rotate wins
   Gentle Nos. 1, 26 and 51 with nothing fed, which My machines counts as 3 solved and 9 stars.

# Reviews

## 2027-01-09, of d1709fb

**No bug found.**

### What was tried

The built site was served from a subfolder, and played in Chromium by mouse, finger and keys.

- Whole games on 14 machines, with the moves split between two tabs, beside a separate model of the
  rules: clues, peeks, looks, known turns, wrong guesses, coins and the map's legend. The main loops
  of all 99 golden machines in My machines were compared with that model too.
- My machines with 300 lines scrolled to the end, at widths from 320 to 1280, with no worker, and with
  another tab playing or clearing the storage while it was open. Also coming back to it with Back.
- Double clicks on Peek, Look, Guess, Remove and a line of the list. Five peeks at once from two tabs.
  Dragging a step while another tab adds one. Back, and another tab's win, while asked about giving up.
- Odd typed numbers and addresses, full storage, and saved text that's cut short, empty or untrue.
- The label of 0541 on Fiendish No. 81, and whether a loop's panel covers a followed number's label.
- The largest inputs. With all 10,000 numbers fed, a tile takes up to 0.7 s. A feed takes 14 ms with no
  history, 25 ms with 2,000 saved games and 73 ms with 9,999.

### For the owner to decide

README.md names each of these, so none is counted as a bug. Each was seen.

1. **Should an unsolved machine's line give its main loop?** The ticket asks for one on every line.
   Feed 0907 to Fiendish No. 2, and its line says "Sealed until it's solved or given up". Showing the
   loop would be a free clue, but an unfinished machine can now be recognized only by its number.
2. **Should a player be able to get damaged games back?** With just the last character of the saved
   text missing, every game goes. The page warns of it, and My machines says "Nothing has been played
   yet". The old text is set aside at the next move, but the page can't restore it.
3. **Is it all right that a tab from before looks erases them, without a word?** On Gentle No. 1, feed
   1234, look at it and win, for 21 coins and two stars. Pick a step on any machine in a tab that still
   runs 00196d6. The look is gone, and the win reads 1 spent and three stars.
4. **Should machines that share a secret each count in the totals?** Subtract reverse, Rotate wins
   Gentle Nos. 1, 26 and 51 with nothing fed, which My machines counts as 3 solved and 9 stars.

# Where the Digits Settle

A puzzle for number lovers. A machine repeats a secret recipe on four-digit numbers. Feed it some,
see which loop each falls into and how many turns that takes, and work the recipe out. Solving it
unfolds a map of all ten thousand numbers flowing home.

It's a web page in HTML and SVG, written in Stet. Stet's pages are experimental, and this one has
been tried only in Chromium. Running it needs Node 22.15 or later, and its tests need Chromium too.

    stet run --watch    # serves it at http://127.0.0.1:8080
    stet test           # runs the tests
    stet prove          # proves the claims
    stet release        # writes the site to site/dist

## How to play

1. **Feed** the machine a number, for 1 coin.
2. **Build a recipe** from the steps on offer. The bench shows it working on any number, and the
   notebook marks the clues that it fits. That's free.
3. **Peek** at a number's first turn, for 10 coins. There are three peeks.
4. **Guess.** A wrong guess costs 5 coins.

Coins never run out, but spending fewer earns more stars. The warm-up is Kaprekar's recipe, which
leads to 6174, and the three levels after it hide two, three and four steps. On the map, point at a
dot or type a number to follow it home, zoom in, or let all the numbers flow at once.

Games are saved in the browser. The address names the machine, so a link challenges a friend.

## The rules, and how they're kept

Proved, for every input:

- **Every value has four digits.** Each step gives a number from 0000 to 9999, which is written with
  four characters, and wrapping keeps a sum's last four digits. That each of the sixteen steps does
  what its words say is only tested.
- **A clue is true.** Its loop is a real loop of the secret, and the number is in it after that many
  turns and no sooner. The same holds for all ten thousand numbers in the data behind the map.
- **A clue holds no more than it should.** Its loop starts at the smallest number, wherever it was
  entered, and it has the first turn only if that was peeked at. The notebook also fills in a first
  turn that can be read off the loop, which is only tested.
- **A game never has more than three peeks.** A peek costs 10 coins, a new number 1, and a wrong
  guess 5. A number that was fed before, or a guess that was already ruled out, costs nothing. Which
  numbers can be peeked at is only tested.
- **A guess wins exactly when one turn of it agrees with the secret on all 10,000 numbers,** however
  it's written. After a wrong one, the number that the machine names is one that it gets wrong.
- **No machine hides a recipe that sends everything to one place immediately,** and every secret can
  be built from the steps on offer. Each recipe is checked for this as its machine is made.
- **The game gives out the secret** only once it's solved or given up.

The proofs are about calls that return, so they don't show that inventing a machine ends.

Only tested:

- All that the page draws and does, including that it shows no more than the clues, and that the map
  waits for a right guess. Page tests read back the notebook, the bench, the ring, the map and its
  figures, and try reloading, two tabs, Back, a phone's screen and random clicks.
- Whether a recipe fits a clue, the stars, and the figures beside the map.
- That machines make good puzzles: every step matters, there are at most eight loops of at most nine
  numbers, and the slowest number takes from 3 to 40 turns.
- The map's layout: discs don't overlap, and each turn takes a number inward.

## Choices that the brief left open

- A subtraction below zero wraps too, so 0000 − 1 is 9999.
- A recipe uses each step at most once. A guess can be longer or shorter than the secret.
- A guess that sends everything to one place is discarded as well, and costs nothing.
- Two recipes can settle every number alike and still differ in a single turn. So that nobody is left
  stuck, a wrong guess is told how many numbers it gets right, and given one to try.
- Giving up shows the recipe and forfeits the stars. Guessing it then still unfolds the map.
- There are only 25 gentle machines, so No. 26 has the secret of No. 1. The harder levels draw
  theirs from the serial number, and may now and then repeat one.
- The secret is worked out in the browser, so it isn't safe from the developer tools.

## The code

All of it is in site/src, and a file's tests and styles are beside it.

| Part | Files |
|-|-|
| The rules, with the claims | digits, steps, recipe, fate, flow, machine, pairs, clue, game, miss |
| The map's geometry | geometry, packing, atlas, strokes, tide |
| The state | address, session |
| Working a machine out | workshop, cabinet, gears, loops, notebook, bench, guessing |
| The solved machine | solved, map, tracing, playback |
| The frame | app, masthead, score, help |

The page uses Stet's look, icons, dialog, tooltips, data_table, sortable and zoomable. It leaves out
widgets/tabs, since the levels are links to addresses, and widgets/toasts, since the report on a
wrong guess has to stay in view.

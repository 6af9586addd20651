# Where the Digits Settle

A puzzle for number lovers. A machine repeats a secret recipe on four-digit numbers. Feed it some,
see which loop each falls into and how many turns that takes, and work the recipe out. Solving it
unfolds a map of all ten thousand numbers flowing home.

It's a web page in HTML and SVG, written in Stet. Stet's pages are experimental, and this one has
been tried only in Chromium. Running it needs Node 22.15 or later, and its tests need Chromium too.
The script in test/ also needs Python 3.10 or later.

    stet run --watch    # serves it at http://127.0.0.1:8080
    stet test           # runs the tests, and with --scripts the one in test/
    stet prove          # proves the claims
    stet release        # writes the site to site/dist

    stet run --release slow/every_machine.stet    # invents every machine, in about five minutes
    stet run --release slow/every_label.stet      # places every map's labels, in about three

## How to play

1. **Feed** the machine a number, for 1 coin.
2. **Build a recipe** from the steps on offer. The bench shows it working on any number and checks
   it against every known turn, and the notebook marks the clues that it fits. That's free.
3. **Peek** at a number's first turn, for 10 coins. There are three peeks.
4. **Look** at what a number has become after any step of its first turn but the last, for 20 coins
   and one of the peeks. The number has to have been fed, or be in a loop that's been found. A look
   shows the machine's route, and another route can win, so it isn't one of the clues.
5. **Guess.** A wrong guess costs 5 coins.

Coins never run out, but spending fewer earns more stars. The warm-up is Kaprekar's recipe, which
leads to 6174, and the three levels after it hide two, three and four steps. On the map, point at a
dot, steer to one with W, A, S and D, or type a number to follow it home. Point at a loop's letter, or
tap it, to see its numbers. You can also zoom in, or let all the numbers flow at once.

Games are saved in the browser. The address names the machine, so a link challenges a friend.

**My machines** lists those on which you've spent a coin, guessed or given up, by level and then by
number, under the count of machines solved and their stars. A line has the coins spent and the stars,
just as the machine's own page does, and choosing it opens that machine. Once the machine is solved or
given up, the line also has its main loop, where the most numbers settle. In a tie, that's the loop
with the smallest number. Opening the list costs nothing, and changes no game. In a short window, the
heading and the totals scroll away with the lines.

## The rules, and how they're kept

A *turn* is one pass through a recipe. A *clue* is what the notebook says of a number that was fed: its
loop, how many turns it took to get there, and its first turn if that was peeked at.

The proofs are about the rules themselves. It's only tested that the page checks each game that it
loads, hands each rule the right game and machine, and draws what the rule answers.

Proved, for every input:

- **Every value has four digits, and each step does what its words say.** Each of the sixteen steps
  gives a number from 0000 to 9999, which is written with its leading zeros, and wrapping keeps a sum's
  last four digits. The words were put into a claim by hand, and a test notices if they change.
- **A clue is true.** Its loop is a real loop of the secret, and the number is in it after that many
  turns and no sooner. The same holds for all ten thousand numbers in the data behind the map, which
  lists each loop once. Following a number to its loop always ends.
- **A clue holds no more than it should.** Its loop always starts from the smallest number, so it
  doesn't show where it was entered. It has the first turn only if that was peeked at. A first turn that
  the notebook works out from the loop is the true one.
- **A recipe fits a clue** exactly when a machine with that recipe could have given it.
- **A look is true, and gives only the one value.** A game shows just the looks that were paid for, in
  the order bought. Your recipe is compared with a look by its own value after that many steps, and is
  called too short only if it has fewer.
- **The bench's known turns are true, and all there.** They come from the loops that you've found and
  the notebook's first turns, and are listed once each, in rising order. Which of them your recipe gets
  right, and how many, is exact.
- **A recipe that would win is never marked wrong,** whatever has been looked at. It fits every clue,
  gets every known turn right, and is neither ruled out nor discarded.
- **A game never has more than three peeks and looks in all.** Until it's solved, a peek can be spent
  on just those numbers that were fed and whose own clue doesn't show their first turn. Until it's
  solved or given up, a look can be bought at just those that were fed or are in a found loop, after
  any step but the last.
- **A look costs 20 coins, a peek 10, a new number 1, and a wrong guess 5.** A number that was fed
  before, a look that was bought before, or a guess that does the same as an earlier wrong one, costs
  nothing. Spending no more than the level's par earns three stars, up to twice par earns two, and more
  earns one. Giving up earns none.
- **A guess wins exactly when one turn of it agrees with the secret on all 10,000 numbers,** however
  it's written.
- **What you're told about your latest wrong guess is true.** The count of numbers that it gets right
  is exact, and the number that you're given is one that it gets wrong. Feeding that number shows the
  difference, unless all 10,000 numbers settle alike. Only then are you told that it takes a peek.
- **No machine hides a recipe that sends everything to one place immediately,** and every secret can
  be built from the steps on offer. Each recipe is checked for this as its machine is made. A secret
  has as many steps as its level says, and the tiles are always in the same order, whatever the secret.
- **Tricky and Fiendish machines make good puzzles.** Every step matters: leaving out one or more,
  with the rest in order, changes the turn of some number. There are at most eight loops of at most
  nine numbers, the slowest number takes from 3 to 40 turns, and at least 1,000 numbers don't end at
  0000.
- **A game reveals its secret only once it's solved or given up,** and what it reveals is the real one.
  The page gives up only after a yes in a dialog. That the yes was about this machine is only tested.
- **Checking a saved game drops three things, and keeps all the rest:** a win whose recipe is wrong (a
  false win), a wrong guess that's really right, and a look that couldn't have been bought.
- **My machines finds every machine that has a played game saved, and no other,** by level and then by
  number. A line's coins, stars and whether it's solved come from that game once it's been checked, and
  never from an older state of it. The totals add the lines up exactly. Two parts are only tested: which
  saved game belongs to which machine, and that the lines are put together in that order with none lost.
- **A main loop is where the most numbers settle,** or the one with the smallest number in a tie, and
  its count is exact. A line has one just when its machine was given up or really won.

The compiler also keeps the secret from the views. By the limits in package.stet, only game.stet can
read a machine's secret, and only session.stet can invent a machine. By a claim in app.stet, just six
of game.stet's functions read it, and their claims say what they give out. That doesn't stop new code
in machine.stet, or code that asks a made-up game, so the pages themselves are compared too (below).

It isn't proved that inventing a machine always ends. slow/every_machine.stet tries that for every
serial number.

Only tested:

- All that the page draws and does, including that the map waits for a right guess. Page tests read
  back the notebook, the bench, the ring, the map and its figures, and try reloading, Back, a phone's
  screen and random clicks. They also play whole games in two tabs beside a plain model.
- That at 390 by 800 the tiles, three looks' marks and both counts fit on one screen, and that a
  loop's letter on the map shows its numbers to a mouse, a finger or the keys.
- That until a machine is solved or given up, the page shows nothing of its secret beyond what the
  player has been told. test/twin_pages.py plays three pairs of machines that answer its moves alike,
  through clues, a peek, a look, a wrong guess, My machines and the other dialogs, and compares every
  word and attribute.
- That opening My machines saves nothing, and that an open list follows other tabs. It stays open in a
  third tab through the games that are played beside the model.
- That any line of My machines can be brought wholly into view in a window of at least 480 by 235, and
  each part of it down to 320 by 180, with nothing to scroll sideways.
- That from 320 pixels wide upward, all of a notebook's line shows at once and can still be sorted.
- That after Enter or Space on any button of the bench, the focus is in view near it, and that if it
  has moved, the same key again does nothing. That a tap leaves the focus out of every field.
- That a link keeps its machine. site/src/golden/machines.txt has 99 secrets with their spare tiles,
  from all four levels, and slow/every_machine.stet has checksums of all the numbered ones.
- That the spare tiles are a fair draw, which is tried on 3,000 gentle machines.
- That doing what a wrong guess's report offers does show the difference.
- That the warm-up and all 25 gentle machines make good puzzles.
- Each level's par and number of tiles, and the figures beside the map.
- Saving, and that neither a damaged game nor another page on the same site loses the others.
- That a replaced machine's old game starts afresh, and the line that says so.
- The line about a game that can't be read, which is tried on five kinds of damage.
- The map's layout: discs don't overlap, no control covers them, each turn takes a number inward, and
  a followed number's label is large enough, near its dot, in the frame and clear of every loop's
  middle. slow/every_label.stet finds a place for every number's label on every map.

## Choices that the brief left open

- A subtraction below zero wraps too, so 0000 − 1 is 9999.
- A recipe uses each step at most once. A guess can be longer or shorter than the secret.
- Only a recipe that sends all 10,000 numbers to one place is discarded, so a machine may send 9,000
  to one place in a turn. A guess that sends everything to one place is discarded as well, and costs
  nothing.
- Two recipes can settle every number alike and still differ in a single turn. So that nobody is left
  stuck, a wrong guess is told how many numbers it gets right, and given one to try. If only a peek
  could show that number going wrong and none is left, the report says so and doesn't offer to feed it.
- A look is bought on the bench, for the number in Try it on. The same one is never sold twice, and
  none is sold after giving up, though peeks still are.
- An empty recipe is too short to tell beside a look. A recipe that fits every clue by another route
  is told that it may still win, unless it's been ruled out or sends everything to one place.
- The counts and the looks come straight after the tiles, and the known turns come last on the bench.
  More than 150 of those scroll in a box of their own.
- A tab that's still running a version from before looks doesn't know them, so its next save drops
  them from every game, with their cost.
- Giving up forfeits the stars and puts the secret on the bench, and its dialog says that this replaces
  the player's recipe. Guessing the secret still unfolds the map. The bench says so until then, and
  gives its usual advice as well once the recipe has been edited.
- My machines keeps a main loop sealed until its machine is solved or given up. The loop and its count
  would be a free clue, and until then the page shows nothing of a secret beyond what the player has
  been told. A machine that's been given up has its loop, and is Unsolved until it's guessed.
- Machines that share a secret each count in the totals. Winning Gentle Nos. 1, 26 and 51 with the same
  recipe is three solved, each with its own stars.
- The list goes by each game as its own page would show it. So it leaves out one that starts afresh,
  and one whose only move was a false win.
- For that, each game is checked against its machine, in workers and only while the list is open. A
  line says Checking until its turn comes, and the totals wait for them all. That's about a second for
  each hundred games on four cores, and until a reload, only a game that changes is checked again. If
  no worker can be loaded, the page does the checking itself, which has been tried only by hand.
- On the map, a followed number's label moves round its dot to keep clear of a loop's middle, so that
  both can be read. It grows with the map, and from 320 pixels wide upward its type is at least 11
  pixels. On a phone, where small loops crowd a corner, it can be up to 32 pixels from its dot.
- When a button that's pressed by the keys is removed or disabled, the ring goes to a place close by
  that does nothing if it's pressed, and Tab goes on from there. After a look that's the offer of
  looks, after Remove the next step or else the one above, after Clear the bench's heading, and after a
  wrong guess or its Feed the report. Giving up, Dismiss and Next machine do likewise. A click or a tap
  doesn't scroll to those places, so a double one can't land on another button.
- The solved screen doesn't show the notebook, though it stays saved, and a solved machine can't be
  played again.
- Nobody else has to trust a score. Editing the saved text can change the coins and the peeks, and the
  developer tools show the secret.
- There are only 25 gentle machines, so No. 26 has the secret of No. 1. The harder levels draw
  theirs from the serial number, so they repeat too. Tricky has 638 different secrets, and first
  repeats one at No. 58. Fiendish has 6,470.
- A shorter recipe that isn't a part of the secret may still win, which is a fair find. Tricky
  No. 358 is Reverse, Add start, Subtract reverse, and Add reverse, Subtract reverse wins it.
- 101 Tricky and 160 Fiendish machines, listed in replaced.stet, had another secret in earlier
  versions. Every other link opens the machine that it always did, with its saved game.
- Clues, coins and wins from one secret are never shown against another. So a game that an earlier
  version saved for one of the 261 starts afresh, even if it was solved or given up, and new games
  for them are saved under other names. A player who had such a game is told that the machine was
  replaced, until they feed it or pick a step, which deletes the old game. Giving up leaves that line
  there, but the solved screen doesn't have it.
- All that's saved is under names that begin with `where-the-digits-settle/`. While nothing there can
  be read, the page uses what earlier versions saved as `progress` and `bookmarks`. It never writes
  to those.
- A saved game that can't be read, or has more than three peeks and looks in all or a number fed
  twice, starts afresh, and the others are kept. If the saved text as a whole can't be read, they all
  start afresh, or from what an earlier version saved. Either way the old text is set aside in the
  browser's storage, and the page offers no way to restore it.
- Any other saved look that couldn't have been bought is dropped with its cost, even one at 10000 or
  after step 0, and a repeated one counts once. An entry that isn't a whole number and a place is no
  look at all, so its game can't be read.
- A line on every machine's page then says that a game, or the whole text, couldn't be read. It stays
  through moves and reloads until it's dismissed, and doesn't return for the same damage. Damage that
  comes after the next save is new, even if it looks the same. Under `progress`, which another page
  may use, only text that names a machine counts. A field that the page doesn't know is skipped
  without a word, since a later version could have saved it.
- A saved game with a false win goes on unsolved, and keeps its notebook and what it has spent. A saved
  recipe keeps only the steps on offer, once each.

## The code

All of it is in site/src, and a file's tests and styles are beside it. The lemmas are in
site/src/proofs.

| Part | Files |
|-|-|
| The rules, with the claims | digits, steps, recipe, fate, flow, machine, pairs, replaced, clue, look, game, miss, history |
| The map's geometry | geometry, packing, atlas, strokes, tide |
| The state | address, session, damage |
| Working a machine out | workshop, cabinet, gears, loops, notebook, bench, looking, known, guessing |
| The solved machine | solved, map, tracing, playback |
| The frame | app, masthead, score, help, my_machines, landing |

The page uses Stet's look, icons, dialog, tooltips, floating, data_table, sortable and zoomable. It
leaves out widgets/tabs, since the levels are links to addresses, and widgets/toasts, since the report
on a wrong guess has to stay in view, and the line about a damaged game has to outlast a reload and go
from every tab at once. A loop's numbers on the map are in a floating panel and not a tooltip, since a
press hides a tooltip and a tap has to show them. The looks are three sentences at most, so they're a
plain list and not a data_table.

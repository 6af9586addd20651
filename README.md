# Where the Digits Settle

This is a puzzle for number lovers. A machine repeats a secret recipe on four-digit numbers. You feed
it some, see which loop each falls into and how many turns that takes, and work the recipe out.
Solving it unfolds a map of all ten thousand numbers flowing home.

## Running it

It's a web page in HTML and SVG, written in Stet. Stet's pages are experimental, and this one has
been tried only in Chromium. Running it needs Node 22.15 or later. Its tests need Chromium too, and
the script in test/ needs Python 3.10 or later.

    stet run --watch    # serves it at http://127.0.0.1:8080
    stet test           # runs the tests, and with --scripts the one in test/
    stet prove          # proves the claims
    stet release        # writes the site to site/dist

    stet run --release slow/every_machine.stet    # invents every machine
    stet run --release slow/every_label.stet      # places every map's labels

The last two take a few minutes each.

## A first game

A *turn* is one pass through a recipe. The machine keeps turning until a number comes round again, in
a *loop*. You build your own recipe on the *bench*, from a tile for each step on offer.

1. Choose **Gentle**, which opens No. 1 on a first visit. Its secret has two steps.
2. Type 1234 and press **Feed it**. The machine says "1234 reaches loop A in 3 turns", and the notebook
   keeps that as a *clue*. The loop is 0919 → 7291 → 3645 → 1828 → 5473 → 7281 → 4545.
3. Each number in a loop is one turn from the next, so the bench now lists seven *known turns*. Choose
   **7291 → 3645**, which puts 7291 in Try it on. Each step's tile shows what it would make of that.
4. Halve shows 3645, so pick **Halve**. The bench says "1 of 7 known turns right", so that was luck.
   Press **Clear**.
5. Subtract reverse shows 5364, which has the right digits. Pick **Subtract reverse**, and Rotate now
   shows 3645. Pick **Rotate**. The bench says "7 of 7 known turns right" and "Fits 1 of 1 clue".
6. Press **Guess this recipe**. The page says "You worked it out", with 1 spent and three stars.
7. The map unfolds, and follows 1234 → 9136 → 8172 → 4545 home. Its legend has six loops, and 1,719
   numbers settle in loop A.

On a harder machine you can also pay to *peek* at a number's first turn, or to *look* partway through
it.

## The rules

The rules that are listed under **Proved** hold for every input. The others are at most tested.

### Numbers and machines

The warm-up is Kaprekar's recipe, which leads to 6174. Gentle, Tricky and Fiendish machines hide two,
three and four steps. The address names the machine, so a link challenges a friend. Secrets repeat.
Gentle has 25, so No. 26 has that of No. 1. Tricky has 638 and first repeats one at No. 58, and
Fiendish has 6,470.

**Proved:**

- Each of the sixteen steps does what its words say, and gives a number from 0000 to 9999, which is
  written with its leading zeros. Sums wrap round both ways, so 0000 − 1 is 9999.
- A secret has as many steps as its level says, and can be built from the tiles, using each at most
  once. The tiles are always in the same order, whatever the secret.
- No secret sends all 10,000 numbers to one place in a turn, though one may send 9,000. Each recipe is
  checked for this as its machine is made.
- Tricky and Fiendish machines make good puzzles. Leaving out one or more steps, with the rest in
  order, changes the turn of some number. There are at most eight loops of at most nine numbers, the
  slowest number takes from 3 to 40 turns, and at least 1,000 numbers don't end at 0000.

### Coins and stars

Coins never run out, and trying a recipe on the bench is free. Nobody else has to trust a score, so
editing the saved text can change the coins and the peeks, and the developer tools show the secret.

**Proved:**

- A new number costs 1 coin, a wrong guess 5, a peek 10 and a look 20. A number that was fed before
  costs nothing, and nor does a guess that does the same as an earlier wrong one.
- Spending no more than the level's par earns three stars, up to twice par earns two, and more earns
  one.

### Clues and known turns

The notebook marks the clues that your recipe fits. On the bench, the counts and the looks come
straight after the tiles. The known turns come last, and more than 150 scroll in a box of their own.

**Proved:**

- A clue is true. Its loop is a real loop of the secret, and the number is in it after that many turns
  and no sooner. Following a number to its loop always ends.
- A clue's loop starts from the smallest number, so it doesn't show where it was entered. The clue has
  the first turn only if that was peeked at, and one that the notebook works out from the loop is true.
- A recipe fits a clue exactly when a machine with that recipe could have given it.
- The known turns are true, and are just those of the found loops and the notebook's first turns, once
  each and in rising order. Which of them your recipe gets right, and how many, is exact.

### Peeks and looks

A look shows what a number has become after one of the steps of its first turn. You buy it on the
bench, for the number in Try it on. It isn't a clue, since a recipe can win by another route. One that
fits every clue by another route is told that it may still win, unless it's been ruled out or
discarded.

**Proved:**

- A game never has more than three peeks and looks in all.
- Until the machine is solved, a peek can be spent on just those numbers that were fed and whose own
  clue doesn't show their first turn.
- Until it's solved or given up, a look can be bought at just those numbers that were fed or are in a
  found loop, after any step but the last. The same look is never sold twice.
- A look is true, and gives only the one value. A game shows just those that were paid for, in the
  order bought.
- Your recipe is compared with a look by its own value after that many steps. It's too short to tell
  only if it has fewer, as an empty one does.

### Guessing

A guess uses each step at most once, and can be longer or shorter than the secret. For example, Tricky
No. 358 is Reverse, Add start, Subtract reverse, and Add reverse, Subtract reverse wins it.

Two recipes can settle every number alike and still differ in a single turn. So that nobody is left
stuck, a wrong guess gets a report, with a number to try. If only a peek could show that number going
wrong and none is left, the report says so and doesn't offer to feed it.

**Proved:**

- A guess wins exactly when one turn of it agrees with the secret on all 10,000 numbers. One that sends
  them all to one place is discarded, and costs nothing.
- A recipe that would win is never marked wrong, whatever has been looked at. It fits every clue, gets
  every known turn right, and is neither ruled out nor discarded.
- The report on your latest wrong guess counts the numbers that it gets right exactly, and gives you
  one that it gets wrong. Feeding that number shows the difference, unless all 10,000 settle alike.
  Only then are you told that it takes a peek.

### Giving up

Giving up puts the secret on the bench, and its dialog says that this replaces your recipe. Guessing
the secret still unfolds the map. The bench says so until then, and gives its usual advice as well
once the recipe has been edited.

**Proved:**

- A game reveals its secret only once it's solved or given up, and what it reveals is the real one.
- Giving up earns no stars.
- The page gives up only after a yes in a dialog. That the yes was about this machine is only tested.

### The map

The map waits for a right guess. It then takes the place of the notebook, which stays saved, and the
machine can't be played again. Point at a dot, steer to one with W, A, S and D, or type a number to
follow it home. A loop's letter shows its numbers to a mouse, a finger or the keys. You can also zoom
in, or let all the numbers flow at once.

The loops' discs don't overlap, no control covers them, and each turn takes a number inward. A followed
number's label moves round its dot to stay in the frame and clear of every loop's middle. It grows
with the map, and in a window at least 320 wide its type is at least 11 pixels. On a phone, where small
loops crowd a corner, it can be up to 32 pixels from its dot.

**Proved:** The data behind the map has the true loop and count of turns for all ten thousand numbers,
and lists each loop once.

### My machines

My machines has a line for each machine on which you've spent a coin, guessed or given up, and choosing
a line opens its machine. The totals count the solved machines and their stars, even where they share a
secret. A machine that's been given up is Unsolved until it's guessed. Opening the list costs and saves
nothing, and an open list follows other tabs.

The list goes by each game as its own page would show it, so it leaves out one that starts afresh, or
whose only move was a false win. For that, workers check each game against its machine while the list
is open. A line says Checking until its turn comes, and the totals wait for them all. That takes about
a second for each hundred games on four cores, and until a reload, only a game that changes is checked
again. If no worker can be loaded, the page does the checking itself, which has been tried only by hand.

**Proved:**

- The list finds every machine that has a played game saved, and no other, by level and then by number.
  Which saved game belongs to which machine is only tested, and so is putting the lines together in
  that order with none lost.
- A line's coins, stars and whether it's solved come from the checked game, and never from an older
  state of it. The totals add the lines up exactly.
- A line has a *main loop* just when its machine was given up or really won, since it would otherwise
  be a free clue. That's the loop where the most numbers settle, or in a tie the one with the smallest
  number, and its count is exact.

### Saving and damage

Games are saved in the browser, under names that begin with `where-the-digits-settle/`, so another page
on the same site can't lose them. While nothing there can be read, the page uses what earlier versions
saved as `progress` and `bookmarks`, and it never writes to those. A saved recipe keeps only the steps
on offer, once each. A field that the page doesn't know is skipped without a word, since a later version
could have saved it. So a tab that still runs a version from before looks drops them from every game at
its next save, with their cost.

A saved game can't be read if it's malformed, has more than three peeks and looks in all, has a number
fed twice, or has a look that isn't a whole number and a place. It starts afresh, and the others are
kept. If the whole text can't be read, they all start afresh, or from what an earlier version saved.
Either way the old text is set aside in the browser's storage, and the page offers no way to restore it.

A line on every machine's page then says that a game, or the whole text, couldn't be read. It stays
through moves and reloads until it's dismissed, and doesn't return for the same damage. Damage that
comes after the next save is new, even if it looks the same. Under `progress`, which another page may
use, only text that names a machine counts as damage.

101 Tricky and 160 Fiendish machines, listed in replaced.stet, had another secret in earlier versions.
Clues, coins and wins from one secret are never shown against another, so an old game on one of these
starts afresh, even if it was solved or given up, and the new game is saved under another name. A player
who had one is told that the machine was replaced, until they feed it or pick a step, which deletes the
old game. Giving up leaves that line there, but the solved screen doesn't have it.

**Proved:** Checking a saved game drops three things, with their cost, and keeps all the rest. They are
a win whose recipe is wrong (a *false win*), a wrong guess that's really right, and a look that couldn't
have been bought, even one at 10000 or after step 0. A repeated look counts once.

### Small screens and the keys

At 390 by 800, the tiles, three looks' marks and both counts fit on one screen. From 320 pixels wide
upward, all of a notebook's line shows at once and can still be sorted. Any line of My machines can be
brought wholly into view in a window of at least 480 by 235, and each part of it down to 320 by 180, with
nothing to scroll sideways. In a short window, its heading and totals scroll away with the lines.

After Enter or Space on any button of the bench, the focus is in view near it. If the button has been
removed or disabled, the ring goes to a place close by where the same key does nothing, and Tab goes on
from there. After a look that's the offer of looks, after Remove the next step or else the one above,
after Clear the bench's heading, and after a wrong guess or its Feed the report. Giving up, Dismiss and
Next machine do likewise. A click or a tap doesn't scroll to those places, so a double one can't land on
another button, and a tap leaves the focus out of every field.

## What is only tested

The proofs are about the rules themselves. It's only tested that the page checks each game that it
loads, hands each rule the right game and machine, and draws what the rule answers. Page tests read back
what it shows, try reloading, Back, phones, random clicks and five kinds of damage, and play the game
above. They also play whole games in two tabs beside a plain model, with My machines open in a third.

These are only tested too:

- Until a machine is solved or given up, the page shows nothing of its secret beyond what the player
  has been told. The compiler helps, since only six functions in game.stet may read a secret, and only
  session.stet may invent a machine. That doesn't stop new code in machine.stet, or code that asks a
  made-up game. So test/twin_pages.py plays three pairs of machines that answer its moves alike, and
  compares every word and attribute.
- Inventing a machine always ends, and a link keeps its machine. slow/every_machine.stet tries every
  number against checksums, and site/src/golden/machines.txt has 99 secrets with their spare tiles.
- The spare tiles are a fair draw, which is tried on 3,000 gentle machines.
- The warm-up and all 25 gentle machines make good puzzles, and each level has its own par and number
  of tiles.
- The steps' words haven't changed since they were put into a claim by hand.
- Doing what a wrong guess's report offers does show the difference.
- The figures beside the map are right, and every label finds a place, which slow/every_label.stet
  tries on every map.

## The code

All of it is in site/src, and a file's tests and styles are beside it. The lemmas are in
site/src/proofs.

| Part | Files |
|-|-|
| Numbers and recipes | digits, steps, recipe, fate, flow |
| The machines | machine, pairs, replaced, catalog |
| The rules of a game | game, clue, known_turns, look, miss, history |
| The saved text | progress, damage |
| The page's state | address, session, saves, warning, checking |
| The map's geometry | geometry, packing, atlas, label, strokes, tide |
| Working a machine out | workshop, cabinet, notebook, bench, looking, known, guessing |
| The solved machine | solved, map, tracing, playback |
| The frame | app, masthead, score, notes, help, my_machines |
| What the views share | gears, loops, opener, landing, long_tables |
| Tests with no file of their own | whole_games, and the helpers in player, screens and saved_text |

The page uses Stet's look, icons, dialog, tooltips, floating, data_table, sortable and zoomable. It
leaves out widgets/tabs, since the levels are links to addresses. It leaves out widgets/toasts, since
the report on a wrong guess has to stay in view, and the line about damage has to outlast a reload and
go from every tab at once. A loop's numbers on the map are in a floating panel, since a tap would hide
a tooltip. The looks are three sentences at most, so they're a plain list and not a data_table.

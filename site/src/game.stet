// One player's attempt at one machine: what they've asked, what it cost, and how it ended.
import json { Json }
import ./clue { Clue, is_in_notebook, is_true_of, shows_first_turn }
import ./digits { Number }
import ./fate { fate_of }
import ./known_turns { count_right, known_turns }
import ./look { Look, Spot }
import ./machine { Machine }
import ./miss { Miss, examine, is_true_report }
import ./recipe { Recipe, are_same, collapses, turn, turned }
import ./steps { Step }

part proofs/game

pub const feed_cost = 1
pub const miss_cost = 5
pub const peek_cost = 10
pub const look_cost = 20
pub const most_peeks = 3

// `looked` is in the order bought. `misses` are the wrong guesses, and `answer` is the one that
// won.
pub type Game {
  pub readonly fed: List<Number> = [],
  pub readonly peeked: List<Number> = [],
  pub readonly looked: List<Spot> = [],
  pub readonly misses: List<Recipe> = [],
  pub readonly answer: Recipe? = none,
  pub readonly has_given_up: Bool = false,
}
  claim @peeked.size + @looked.size <= 3
  // allow(slow-guard): each of these numbers was fed by hand, so there are few.
  claim every number in @fed { @fed.count(other => other == number) == 1 }

pub Game is Json

// The claims use these two, so that they don't lean on the code's own tests.
pub spec fn agree(one: [Step], other: [Step]) -> Bool {
  every number in 0..10_000 { turned(one, number) == turned(other, number) }
}

pub spec fn is_constant(recipe: [Step]) -> Bool {
  every number in 0..10_000 { turned(recipe, number) == turned(recipe, 0) }
}

// The win, if there is one, is a real one, and so is each miss.
spec fn is_honest(game: Game, machine: Machine) -> Bool {
  (if game.answer is some(answer) { agree(answer, machine.secret()) })
    and every miss in game.misses { not agree(miss, machine.secret()) }
}

// The spot is between two steps, and its number was fed or is in the loop of one that was.
spec fn is_in_reach(fed: [Number], machine: Machine, spot: Spot) -> Bool {
  0 <= spot.number <= 9999 and 1 <= spot.place < machine.secret().size and any number in fed {
    number == spot.number or fate_of(machine.secret(), number).cycle.has(spot.number)
  }
}

// Each look could have been bought.
spec fn has_fair_looks(game: Game, machine: Machine) -> Bool {
  game.looked.all_distinct(spot => spot)
    and every spot in game.looked { is_in_reach(game.fed, machine, spot) }
}

pub fn Game.new() -> Game {
  claim result.spent() == 0 and result.answer is none and not result.has_given_up

  Game {}
}

// A saved game could say anything, so its guesses and looks are judged again. A guess that it
// misreports is dropped, as is a look that couldn't have been bought, and the rest is kept.
pub fn Game.checked(self, machine: Machine) -> Game {
  claim is_honest(result, machine) and has_fair_looks(result, machine)
  claim if is_honest(self, machine) and has_fair_looks(self, machine) { identical(result, self) }
  claim identical(result, Game {
    ..self,
    looked: result.looked,
    misses: result.misses,
    answer: result.answer,
  })

  claim every spot: Spot {
    result.looked.has(spot) == (@looked.has(spot) and is_in_reach(@fed, machine, spot))
  }

  claim if @looked.all_distinct(spot => spot) {
    result.looked == @looked.filter(spot => is_in_reach(@fed, machine, spot))
  }

  claim result.misses == @misses.filter(miss => not agree(miss, machine.secret()))
  claim result.answer is none or result.answer == @answer
  claim if @answer is some(answer) and agree(answer, machine.secret()) { result.answer == answer }

  var kept = List<Spot>()
  for spot in @looked {
    if @reaches(machine, spot) and not kept.has(spot) { kept.push(spot) }
  }

  var game = Game { ..copy self, looked: kept }
  game.misses = @misses.filter(miss => not are_same(miss, machine.secret()))
  if @answer is some(answer) and not are_same(answer, machine.secret()) { game.answer = none }
  game
}

pub fn Game.is_solved(self) -> Bool { @answer is not none }

// Whether the player has spent a coin, guessed or given up.
pub fn Game.is_played(self) -> Bool {
  claim result == not identical(self, Game {})

  @spent() > 0 or @is_solved() or @has_given_up
}

// A look uses a peek too.
pub fn Game.peeks_left(self) -> Int {
  claim result == 3 - @peeked.size - @looked.size

  most_peeks - @peeked.size - @looked.size
}

pub fn Game.spent(self) -> Int {
  claim result == @fed.size + 10 * @peeked.size + 20 * @looked.size + 5 * @misses.size

  @fed.size * feed_cost
    + @peeked.size * peek_cost
    + @looked.size * look_cost
    + @misses.size * miss_cost
}

// Three stars within par, two within twice that, and one for getting there at all.
pub fn Game.stars(self, par: Int) -> Int {
  claim 0 <= result <= 3
  claim (result >= 1) == not @has_given_up
  claim (result >= 2) == (not @has_given_up and @spent() <= 2 * par)
  claim (result == 3) == (not @has_given_up and @spent() <= par)

  if @has_given_up { return 0 }
  if @spent() <= par { 3 } else if @spent() <= 2 * par { 2 } else { 1 }
}

// Asking about a number again is free.
pub fn Game.feed(edit self, number: Number) {
  spec is_new = not old @fed.has(number) and not old @is_solved()
  claim identical(self, Game { ..old self, fed: @fed })
  claim if is_new { @fed == old @fed + [number] } else { @fed == old @fed }
  claim @spent() == old @spent() + (if is_new { 1 } else { 0 })

  if not @is_solved() and not @fed.has(number) { @fed.push(number) }
}

// A peek is at a number that's been fed, and is never wasted on a turn that's already known.
pub fn Game.can_peek(self, clue: Clue) -> Bool {
  claim result
    == (@answer is none
      and @peeked.size + @looked.size < 3
      and @fed.has(clue.number)
      and not @peeked.has(clue.number)
      and not shows_first_turn(clue))

  not @is_solved()
    and @peeks_left() > 0
    and @fed.has(clue.number)
    and not @peeked.has(clue.number)
    and clue.first_turn() is none
}

pub fn Game.peek(edit self, clue: Clue) {
  claim if old @can_peek(clue) {
    @peeked == old @peeked + [clue.number] and @spent() == old @spent() + 10
  } else {
    identical(self, old self)
  }

  claim identical(self, Game { ..old self, peeked: @peeked })

  if @can_peek(clue) { @peeked.push(clue.number) }
}

fn Game.reaches(self, machine: Machine, spot: Spot) -> Bool {
  claim result == is_in_reach(@fed, machine, spot)

  number = Number.of(spot.number) else return false
  if not (1 <= spot.place < machine.step_count()) { return false }

  // The clues take time to work out, and a number that was fed is sure to be among them.
  @fed.has(number) or is_in_notebook(@clues(machine), number)
}

pub fn Game.can_look(self, machine: Machine, spot: Spot) -> Bool {
  claim result
    == (@answer is none
      and not @has_given_up
      and @peeked.size + @looked.size < 3
      and not @looked.has(spot)
      and is_in_reach(@fed, machine, spot))

  not @is_solved()
    and not @has_given_up
    and @peeks_left() > 0
    and not @looked.has(spot)
    and @reaches(machine, spot)
}

pub fn Game.look(edit self, machine: Machine, spot: Spot) {
  claim if old @can_look(machine, spot) {
    @looked == old @looked + [spot] and @spent() == old @spent() + 20
  } else {
    identical(self, old self)
  }

  claim identical(self, Game { ..old self, looked: @looked })

  // Nobody pays twice for a look, or for one that the next check of the game would drop.
  claim if old @looked.has(spot) { @spent() == old @spent() }
  claim if has_fair_looks(old self, machine) { has_fair_looks(self, machine) }

  if @can_look(machine, spot) { @looked.push(spot) }
}

// Whether a recipe does the same as one that's already been found wrong.
pub fn Game.has_ruled_out(self, recipe: [Step]) -> Bool {
  claim result == any miss in @misses { agree(miss, recipe) }

  @misses.any(miss => are_same(miss, recipe))
}

// A wrong guess is paid for once. One that collapses is discarded, and costs nothing.
pub fn Game.guess(edit self, machine: Machine, recipe: [Step]) {
  spec is_right = agree(recipe, machine.secret())
  spec is_repeat = any miss in old @misses { agree(miss, recipe) }
  spec is_free = is_right or old @is_solved() or is_constant(recipe) or is_repeat
  claim @is_solved() == (old @is_solved() or is_right)
  claim identical(self, Game { ..old self, misses: @misses, answer: @answer })
  claim if old @is_solved() { identical(self, old self) } else if is_right { @answer == recipe }
  claim if is_free { @misses == old @misses } else { @misses == old @misses + [recipe] }
  claim @spent() == old @spent() + (if is_free { 0 } else { 5 })
  claim if is_honest(old self, machine) { is_honest(self, machine) }

  if @is_solved() or collapses(recipe) { return }
  if are_same(recipe, machine.secret()) {
    @answer = recipe
  } else if not @has_ruled_out(recipe) {
    @misses.push(recipe)
  }
}

pub fn Game.give_up(edit self) {
  claim @has_given_up == (old @has_given_up or not old @is_solved())
  claim identical(self, Game { ..old self, has_given_up: @has_given_up })

  if not @is_solved() { @has_given_up = true }
}

// The views learn about the secret only through this, `looks`, `last_miss` and `revealed`.
pub fn Game.clues(self, machine: Machine) -> List<Clue> {
  claim result.size == @fed.size
  claim every i, clue in result {
    clue.number == @fed[i] and is_true_of(clue, machine.secret())
  }

  claim every clue in result { clue.fate == fate_of(machine.secret(), clue.number) }

  // A single turn shows if it's been paid for, and never otherwise.
  claim every clue in result {
    if @peeked.has(clue.number) {
      clue.peeked == turned(machine.secret(), clue.number)
    } else {
      clue.peeked is none
    }
  }

  var clues = List<Clue>()
  for number in @fed {
    peeked = if @peeked.has(number) { some(turn(machine.secret(), number)) } else { none }
    clues.push(Clue { number, fate: fate_of(machine.secret(), number), peeked })
  }

  clues
}

// Each look that was paid for, with its one value. A saved game has to be checked first.
pub fn Game.looks(self, machine: Machine) -> List<Look> {
  require @looked.all(spot => @reaches(machine, spot))

  claim result.size == @looked.size
  claim every i, look in result {
    look.number == @looked[i].number
      and look.place == @looked[i].place
      and 1 <= look.place < machine.secret().size
      and look.value == turned(machine.secret()[..look.place], look.number)
  }

  @looked.map(spot => {
    (number, place) = (Number(spot.number), Size(spot.place))
    Look { number, place, value: turn(machine.secret()[..place], number) }
  })
}

// The report on the latest wrong guess.
pub fn Game.last_miss(self, machine: Machine) -> Miss? {
  claim match @misses.last() {
    none => result is none
    some(guess) => if result is some(miss) {
      is_true_report(machine.secret(), guess, miss)
    } else {
      agree(guess, machine.secret())
    }
  }

  examine(machine.secret(), try @misses.last())
}

// Whether the notebook shows, or can still be made to show, that a miss's number goes wrong.
pub fn Game.can_expose(self, miss: Miss) -> Bool {
  not miss.needs_peek or @peeks_left() > 0 or @peeked.has(miss.lead)
}

pub fn Game.revealed(self, machine: Machine) -> Recipe? {
  claim (result is none) == (@answer is none and not @has_given_up)
  claim if result is some(recipe) { recipe == machine.secret() }

  if @is_solved() or @has_given_up { machine.secret() } else { none }
}

// Whole games in two tabs, beside a plain model of the rules, while a third has My machines open.
// The machine is Gentle No. 2, which sorts up and subtracts the reverse, and whose par is 15.
import random
import test_tabs { BrowserTab, css, open_tab }
import ./player { click_each, feed, listed, open_list, wait_for_list }

with test_tabs

// The first turns come from a program in Python. 2737 is in a loop, so its turn is free.
table Sample | typed: Str | first_turn: Str | sorted: Str {
  first      | "0001"     | "9001"          | "0001"
  second     | "1234"     | "6913"          | "1234"
  third      | "5092"     | "0739"          | "0259"
  fourth     | "9870"     | "0919"          | "0789"
  looping    | "2737"     | "4645"          | "2377"
}

// Recipes with the same `effect` do the same to every number.
table Attempt    | tiles: Str                             | effect: Str {
  flip           | "Take from 9999"                       | "flip"
  add            | "Add reverse"                          | "add"
  flip_then_swap | "Take from 9999,Swap halves"           | "flip and swap"
  swap_then_flip | "Swap halves,Take from 9999"           | "flip and swap"
  backward       | "Subtract reverse,Sort up"             | "backward"
  right          | "Swap halves,Sort up,Subtract reverse" | "secret"
}

const secret = "Sort up,Subtract reverse"
const main_loop = "1738 → 2647 → 4825 → 3916, where 6,004 settle"

type Move =
  | feed(Sample)
  | peek(Sample)
  | look(Sample)
  | guess(Attempt)
  | clear
  | give_up
  | reload
  | change_tabs

data Model {
  fed: List<Sample> = [],
  peeked: List<Sample> = [],
  looked: List<Sample> = [],
  wrong: List<Text> = [],
  bench: Text = "",
  has_given_up: Bool = false,
  is_solved: Bool = false,
}

fn make_move(tab: BrowserTab, edit model: Model, move: Move) {
  match move {
    :feed(sample) => {
      feed(tab, sample.typed)
      if not model.fed.has(sample) { model.fed.push(sample) }
    }
    :peek(sample) => {
      is_hidden = model.fed.has(sample) and sample != :looping and not model.peeked.has(sample)
      is_offered = is_hidden and model.peeked.size + model.looked.size < 3
      expect tab.is_visible("Peek at {sample.typed}") == is_offered
      if is_offered {
        tab.click("Peek at {sample.typed}")
        model.peeked.push(sample)
      }
    }
    :look(sample) => {
      is_new = model.fed.has(sample) and not model.looked.has(sample)
      is_offered = is_new and model.peeked.size + model.looked.size < 3 and not model.has_given_up
      tab.type("Try it on", sample.typed)
      button = "Look at {sample.typed} after step 1"
      expect (tab.is_visible(button) and tab.is_enabled(button)) == is_offered
      if is_offered {
        tab.click(button)
        model.looked.push(sample)
      }
    }
    :guess(attempt) => {
      if not tab.is_disabled("Clear") { tab.click("Clear") }
      click_each(tab, attempt.tiles.split(',').list())
      model.bench = attempt.tiles
      expect tab.is_disabled("Guess this recipe") == model.wrong.has(attempt.effect)
      if model.wrong.has(attempt.effect) { return }
      tab.click("Guess this recipe")
      if attempt == :right { model.is_solved = true } else { model.wrong.push(attempt.effect) }
    }
    :clear => {
      if not tab.is_disabled("Clear") { tab.click("Clear") }
      model.bench = ""
    }
    :give_up => {
      expect tab.is_visible("Give up") == not model.has_given_up
      if model.has_given_up { return }
      tab.click("Give up")

      // The bench keeps what the player put there, unless they've agreed to lose it.
      if tab.has_text(css("dialog"), "replace your recipe") { model.bench = secret }
      tab.click("Break them")
      model.has_given_up = true
    }
    :reload => tab.reload()
    :change_tabs => {}
  }
}

fn Model.score(self) -> (Int, Int) {
  spent = @fed.size + 10 * @peeked.size + 20 * @looked.size + 5 * @wrong.size
  stars = if @has_given_up { 0 } else if spent > 30 { 1 } else if spent > 15 { 2 } else { 3 }
  (spent, stars)
}

fn Model.list(self) -> List<Text> {
  (spent, stars) = @score()
  line = "Gentle No. 2 | {spent} spent"
  if @is_solved {
    return [
      "1 solved · {stars.with_noun("star", "stars")}",
      "{line} | {stars} of 3 stars | {main_loop}",
    ]
  }

  if spent == 0 and not @has_given_up { return [] }
  shown = if @has_given_up { main_loop } else { "Sealed until it's solved or given up" }
  ["0 solved · 0 stars", "{line} | Unsolved | {shown}"]
}

fn compare(tab: BrowserTab, model: Model) {
  (spent, stars) = model.score()
  expect tab.texts(css(".spent")) == ["{spent} spent"] and tab.count(css(".earned")) == stars
  expect tab.attribute(css(".stars"), "aria-label") == "{stars} of 3 stars"
  expect tab.count(css(".basins")) == (if model.is_solved { 1 } else { 0 })

  is_open = model.is_solved or model.has_given_up
  expect tab.texts(css(".works li")).join(",") == (if is_open { secret } else { "sealed,sealed" })
  if model.is_solved {
    expect tab.is_visible(if model.has_given_up { "Seals broken" } else { "You worked it out" })
    return
  }

  expect tab.texts(css(".step b")).join(",") == model.bench
  expect tab.has_text(css(".bench"), "revealed recipe unfolds the map") == model.has_given_up
  expect tab.texts(css(".seen"))
    == model.looked.map(sample => "{sample.typed} after step 1 is {sample.sorted}")

  newest_first = model.fed.reversed()
  known = newest_first.filter(sample => sample == :looping or model.peeked.has(sample))
  expect tab.texts(css(".fed")) == newest_first.map(sample => "{sample.typed}")
  expect tab.texts(css(".first-turn .digits")) == known.map(sample => "→ {sample.first_turn}")
}

fn play_through(moves: [Move]) {
  tabs = [open_tab("/?level=gentle&no=2"), open_tab("/?level=gentle&no=2")]
  onlooker = open_tab("/")
  open_list(onlooker)
  var model = Model {}, current = 0
  for move in moves {
    if move == :change_tabs { current = 1 - current }
    make_move(tabs[current], edit model, move)
    for tab in tabs { compare(tab, model) }
    wait_for_list(onlooker)
    expect listed(onlooker) == model.list()
    if model.is_solved { return }
  }
}

// A game takes seconds to play, so a few long ones are drawn, and not hundreds of generated ones.
test "games of random moves agree with the model" {
  set_time_limit(120s)
  seed = each(1..=6)
  has_looks = seed > 4
  var rng = random.new(seed), moves = List<Move>()
  for _ in 0..24 {
    sample = Sample.all[rng.below(Sample.all.size)]
    moves.push(match rng.below(16) {
      0..=4 => :feed(sample)
      5..=8 => :peek(sample)
      9..=11 => :guess(Attempt.all[rng.below(Attempt.all.size)])
      12 => :give_up
      13 => :reload
      else => :change_tabs
    })

    if has_looks and rng.below(4) == 0 { moves.push(:look(sample)) }
  }

  play_through(moves)
}

test "a long game agrees with the model, at par, at twice par and beyond" {
  set_time_limit(120s)
  play_through([
    :feed(:first), :feed(:second), :feed(:third), :feed(:fourth), :feed(:looping), :peek(:looping),
    :peek(:first), :change_tabs, :guess(:flip_then_swap), :guess(:swap_then_flip), :peek(:second),
    :reload, :guess(:flip), :change_tabs, :peek(:third), :peek(:fourth), :guess(:add),
    :guess(:backward), :give_up, :give_up, :guess(:flip), :clear, :reload, :guess(:right),
  ])
}

test "a coin over par costs a star, and a win at twice par keeps two" {
  set_time_limit(120s)
  play_through([
    :guess(:flip), :guess(:add), :guess(:backward), :feed(:first), :peek(:first), :feed(:second),
    :feed(:third), :feed(:fourth), :feed(:looping), :guess(:right),
  ])
}

test "looks and peeks from two tabs share the three, and giving up ends only the looks" {
  set_time_limit(120s)
  play_through([
    :look(:third), :feed(:third), :feed(:fourth), :feed(:looping), :look(:looping), :change_tabs,
    :look(:looping), :peek(:third), each(Move.reload, Move.give_up), :look(:third), :change_tabs,
    :peek(:fourth), :look(:fourth), :guess(:right),
  ])
}

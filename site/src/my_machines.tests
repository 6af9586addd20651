import json
import test_tabs { BrowserTab, css, open_tab, wait }
import ./player { click_each, feed, listed, open_list, solve_warm_up, wait_for_list }
import ./saved_text { Save, game_save, games_key, text_of }
import ./screens { Screen, desk, is_within }

with test_tabs

const guess = "Guess this recipe"

fn says_nothing_played(tab: BrowserTab) -> Bool {
  tab.has_text(css("dialog"), "Nothing has been played") and listed(tab) == []
}

test "opening a machine and picking a step isn't playing it" {
  tab = open_tab("/?level=tricky&no=1")
  tab.click("Halve")
  open_list(tab)
  expect says_nothing_played(tab)
}

test "a solved warm-up has its coins, its stars and its main loop" {
  tab = open_tab("/")
  feed(tab, "3524")
  solve_warm_up(tab)
  open_list(tab)
  expect listed(tab)
    == ["1 solved · 3 stars", "Warm-up | 1 spent | 3 of 3 stars | 6174, where 9,990 settle"]
}

test "lines go by level and number, and choosing one opens its machine" {
  set_time_limit(120s)
  tab = open_tab("/?level=tricky&no=10")
  click_each(tab, ["Double", "Add start", "Digit gaps", guess])

  tab.visit("/?level=tricky&no=9")
  feed(tab, "1234")
  click_each(tab, ["Peek at 1234", "Look at 1234 after step 1"])
  click_each(tab, ["Halve", "Add digit sum", "Take from 9999", guess])

  tab.visit("/?level=gentle&no=1")
  feed(tab, "1234")
  tab.type("Try it on", "7291")
  click_each(tab, ["Look at 7291 after step 1", "Subtract reverse", "Rotate", guess])

  open_list(tab)
  expect listed(tab) == [
    "3 solved · 7 stars",
    "Gentle No. 1 | 21 spent | 2 of 3 stars | 0928 → 6382 → 5463 → 8181 → 3636 → 2737 → 3655, where 3,290 settle",
    "Tricky No. 9 | 31 spent | 2 of 3 stars | 6655 → 6657, where 5,026 settle",
    "Tricky No. 10 | 0 spent | 3 of 3 stars | 0022 → 0606 → 7777, where 5,366 settle",
  ]

  tab.click("Tricky No. 9")
  expect tab.count(css("dialog")) == 0 and tab.address() == "/?level=tricky&no=9"
  expect tab.count(css(".basins")) == 1 and tab.texts(css(".spent")) == ["31 spent"]
}

test "of two loops that tie, the line has the one with the smallest number" {
  tab = open_tab("/?level=tricky&no=132")
  click_each(tab, ["Add digit sum", "Take from 9999", "Add start", guess])
  open_list(tab)
  expect listed(tab)[1..]
    == ["Tricky No. 132 | 0 spent | 3 of 3 stars | 9966 → 9969, where 2,222 settle"]
}

test "a main loop is sealed until giving up, and the guess after that solves it with no stars" {
  set_time_limit(120s)
  tab = open_tab("/?level=fiendish&no=2")
  feed(tab, "0907")
  open_list(tab)
  expect listed(tab) == [
    "0 solved · 0 stars",
    "Fiendish No. 2 | 1 spent | Unsolved | Sealed until it's solved or given up",
  ]

  // Choosing the machine that's already open closes the list too.
  click_each(tab, ["Fiendish No. 2", "Give up", "Break them"])
  open_list(tab)
  expect listed(tab)
    == ["0 solved · 0 stars", "Fiendish No. 2 | 1 spent | Unsolved | 0000, where 7,217 settle"]

  click_each(tab, ["Close", guess])
  open_list(tab)
  expect listed(tab)
    == ["1 solved · 0 stars", "Fiendish No. 2 | 1 spent | 0 of 3 stars | 0000, where 7,217 settle"]
}

test "games that start afresh aren't listed, and the list leaves the saved text as it was" {
  text = text_of([
    game_save("tricky-82", `{"fed":[1],"answer":["take_reverse","add_start","take_start"]}`),
    game_save("tricky-1", `{"fed":[1,2,3,4],"peeked":[1,2,3,4]}`),
    game_save("gentle-3", `{"fed":[1234],"answer":["gaps","flip"]}`),
  ])

  key = each(games_key, "progress")
  tab = desk.open("/", saved: text, key: key)
  keys = tab.stored_keys(:local)
  open_list(tab)
  expect listed(tab)
    == ["1 solved · 3 stars", "Gentle No. 3 | 1 spent | 3 of 3 stars | 9999, where 10,000 settle"]

  tab.press("escape")
  expect tab.count(css("dialog")) == 0
  expect tab.stored(:local, key) == text and tab.stored_keys(:local) == keys
}

test "an open list gains another tab's win, and fits a phone" {
  set_time_limit(120s)
  tab = open_tab("/")
  tab.resize(390, 800)
  open_list(tab)
  expect says_nothing_played(tab)

  click_each(open_tab("/?level=tricky&no=82"), ["Halve", "Add start", "Add reverse", guess])
  wait_for_list(tab)
  expect listed(tab) == [
    "1 solved · 3 stars",
    "Tricky No. 82 | 0 spent | 3 of 3 stars | 2211 → 9449 → 7887, where 6,148 settle",
  ]
  expect not tab.overflows_horizontally(css("html, dialog, .lines"))
  box = tab.bounding_box(css("dialog"))
  expect 0.0 <= box.x and box.x + box.width <= 390.0
}

test "a line agrees with its machine's page about a saved game that isn't all true" {
  game = each(
    `{"fed":[1234],"peeked":[1234],"answer":["rotate"]}`,
    `{"fed":[1],"misses":[["take_reverse","rotate"],["rotate"]]}`,
    `{"fed":[1],"looked":[{"number":2,"place":1}],"answer":["take_reverse","rotate"]}`,
  )

  tab = desk.open("/?level=gentle&no=1", saved: text_of([game_save("gentle-1", game)]))
  (spent, is_solved) = (tab.texts(css(".spent"))[0], tab.is_visible("You worked it out"))
  stars = if is_solved { tab.name_of(css(".stars")) } else { "Unsolved" }
  open_list(tab)
  expect listed(tab)[1].starts_with("Gentle No. 1 | {spent} | {stars} | ")
  expect tab.has_text(css("dialog"), "3,290") == is_solved
}

test "an open list loses a line that's no longer saved, or whose only move was a false win" {
  tab = desk.open("/", saved: text_of(many_wins(1)))
  open_list(tab)
  expect listed(tab).size == 2
  tab.store(:local, games_key, each(`{}`, `{"gentle-1":{"game":{"answer":["rotate"]}}}`))
  wait_for_list(tab)
  expect says_nothing_played(tab)
}

// Gentle machines repeat every 25, so these all have the secret of No. 1.
fn many_wins(count: Size) -> List<Save> {
  won = `{"fed":[1],"answer":["take_reverse","rotate"]}`
  List.filled_by(count, i => game_save("gentle-{1 + 25 * i}", won))
}

test "a long list is all counted, and scrolls to its last line" {
  set_time_limit(120s)
  tab = desk.open("/", saved: text_of(many_wins(160)))
  tab.resize(each(390, 1280), 800)
  open_list(tab)
  expect tab.texts(css(".totals")) == ["160 solved · 480 stars"]
    and tab.count(css(".row-link")) < 50
  expect not tab.overflows_horizontally(css("html, dialog, .lines"))

  for _ in 0..3 { tab.scroll_by(css(".lines"), 0.0, 100_000.0) }
  tab.click("Gentle No. 3976")
  expect tab.address() == "/?level=gentle&no=3976" and tab.is_visible("You worked it out")
}

test "games are checked only while the list is open, and only once" {
  tab = desk.open("/", saved: text_of(many_wins(2)))
  feed(tab, "1")
  wait(1s)
  tab.click("My machines")
  expect tab.count(css("td"), showing: "Checking…") == 3 and tab.is_visible("Checking your games…")

  wait_for_list(tab)
  tab.click("Close")
  feed(tab, "2")
  wait(1s)
  tab.click("My machines")
  expect tab.count(css("td"), showing: "Checking…") == 1
  expect tab.texts(css("dialog .spent")) == ["1 spent", "1 spent"]
  wait_for_list(tab)
  expect tab.texts(css("dialog .spent")) == ["2 spent", "1 spent", "1 spent"]
}

// Turns the wheel until the target is in the middle of the window, or as near as it will go.
fn scroll_to(tab: BrowserTab, screen: Screen, target: Str) {
  for _ in 0..2 {
    box = tab.bounding_box(target)
    tab.scroll_by(css(".lines"), 0.0, box.y + (box.height - F64(screen.height)) / 2.0)
  }
}

fn can_show(tab: BrowserTab, screen: Screen, target: Str) -> Bool {
  scroll_to(tab, screen, target)
  box = tab.bounding_box(target)
  is_within(box, screen.box()) and is_within(box, tab.bounding_box(css("dialog")))
}

// A part of the list can also be cut off by the list's own edge, or be under its headings.
fn can_show_in_list(tab: BrowserTab, screen: Screen, target: Str) -> Bool {
  if not can_show(tab, screen, target) { return false }
  (box, headings) = (tab.bounding_box(target), css(".lines th"))
  is_covered = tab.is_visible(headings)
    and tab.bounding_boxes(headings).any(heading => heading.y + heading.height > box.y + 0.5)
  is_within(box, tab.bounding_box(css(".lines"))) and not is_covered
}

fn line_of(name: Str) -> Text { css(".lines tbody tr", showing: name) }

test "a phone held sideways shows each line whole" {
  set_time_limit(120s)
  (width, height) = each((802, 293), (740, 280), (568, 260))
  screen = Screen { width, height }
  tab = screen.open("/?level=gentle&no=1")
  click_each(tab, ["Subtract reverse", "Rotate", guess, "Next machine"])
  feed(tab, "1234")
  open_list(tab)
  expect listed(tab)[1..] == [
    "Gentle No. 1 | 0 spent | 3 of 3 stars | 0928 → 6382 → 5463 → 8181 → 3636 → 2737 → 3655, where 3,290 settle",
    "Gentle No. 2 | 1 spent | Unsolved | Sealed until it's solved or given up",
  ]
  expect can_show_in_list(tab, screen, line_of("Gentle No. 1"))
  expect can_show_in_list(tab, screen, line_of("Gentle No. 2"))
}

test "a window zoomed to 400% shows a line whole, and a smaller one shows each part" {
  set_time_limit(120s)
  zoomed = Screen { width: 480, height: 235, is_touch: false }
  tab = zoomed.open("/?level=tricky&no=59")
  click_each(tab, ["Digit gaps", "Double", "Subtract reverse", guess])
  open_list(tab)
  expect listed(tab) == [
    "1 solved · 3 stars",
    "Tricky No. 59 | 0 spent | 3 of 3 stars | 0090 → 1089 → 7273 → 2287 → 0909 → 0999 → 9910 → 3277 → 5005, where 8,374 settle",
  ]
  expect can_show_in_list(tab, zoomed, line_of("Tricky No. 59"))

  least = Screen { ..zoomed, width: 320, height: 180 }
  tab.resize(least.width, least.height)
  for part in [".row-link", ".lines .spent", ".lines .stars", ".lines .cycle", ".settled"] {
    expect can_show_in_list(tab, least, css(part))
  }

  expect can_show(tab, least, css(".totals")) and can_show(tab, least, "Close")
}

test "a phone held sideways scrolls to the last of 200 lines, which opens its machine" {
  set_time_limit(120s)
  saves = List.filled_by(200, i => game_save("gentle-{i + 1}", `{"fed":[1234]}`))
  screen = Screen { width: 802, height: 293 }
  tab = screen.open("/", saved: text_of(saves))
  open_list(tab)
  for _ in 0..3 { tab.scroll_by(css("dialog"), 0.0, 100_000.0) }
  expect can_show_in_list(tab, screen, line_of("Gentle No. 200"))

  tab.tap("Gentle No. 200")
  expect tab.count(css("dialog")) == 0 and tab.address() == "/?level=gentle&no=200"
}

test "the longest line can be read in a window of any shape, and whole from 480 by 235 upward" {
  set_time_limit(120s)
  (width, is_touch) = each((320, true), (480, false), (740, true), (780, false), (1280, false))

  // This machine's main loop has nine numbers, which is the most that any has.
  game = json.fill(`{"fed":?,"has_given_up":true}`, List.filled_by(100, number => number))
  saved = text_of([game_save("fiendish-9989", game)] + many_wins(6))
  tab = Screen { width, height: 800, is_touch }.open("/", saved: saved)
  open_list(tab)
  row = ".lines tbody tr:has([href$='9989'])"
  expect tab.texts(css("{row} .cycle"))[0].split_text("→").list().size == 9

  for height in [180, 235, 300, 400, 480, 481] {
    screen = Screen { width, height, is_touch }
    tab.resize(width, height)
    parts: List<Str> = if width >= 480 and height >= 235 {
      [""]
    } else {
      [".row-link", ".spent", "[data-label=Stars]", ".cycle", ".settled"]
    }

    for part in parts { expect can_show_in_list(tab, screen, css("{row} {part}")) }
    expect not tab.overflows_horizontally(css("html, dialog, .lines, .lines td"))
    expect can_show(tab, screen, css(".totals")) and can_show(tab, screen, "Close")
  }
}

test "a win that couldn't be saved is listed until a reload" {
  tab = open_tab("/?level=gentle&no=1")
  tab.set_storage_full(true)
  feed(tab, "1234")
  click_each(tab, ["Subtract reverse", "Rotate", guess])
  open_list(tab)
  expect listed(tab) == [
    "1 solved · 3 stars",
    "Gentle No. 1 | 1 spent | 3 of 3 stars | 0928 → 6382 → 5463 → 8181 → 3636 → 2737 → 3655, where 3,290 settle",
  ]

  tab.reload()
  expect tab.texts(css(".works li")) == ["sealed", "sealed"]
  expect tab.texts(css(".spent")) == ["0 spent"]
}

test "a main loop is written alike in the legend, on the map and in the list" {
  set_time_limit(120s)
  cycle: Text = "0090 → 1089 → 7273 → 2287 → 0909 → 0999 → 9910 → 3277 → 5005"
  tab = open_tab("/?level=tricky&no=59")
  click_each(tab, ["Digit gaps", "Double", "Subtract reverse", guess])
  expect tab.texts(css(".legend .letter")) == ["A", "B"]
  expect tab.texts(css(".legend .cycle")) == ["0000", cycle]
  expect tab.texts(css(".legend small"))
    == ["1,626 numbers · not in your notebook", "8,374 numbers · not in your notebook"]

  tab.hover(css(".home text", text: "B"))
  expect tab.texts(css(".members")) == [cycle]
  open_list(tab)
  expect tab.texts(css("dialog .cycle")) == [cycle]
}

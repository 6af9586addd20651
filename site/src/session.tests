import test_tabs { BrowserTab, css, open_blank_tab, open_tab }
import ./player { click_each }
import ./saved_text { Save, game_save, games_key, solved_gentle, text_of }
import ./screens { desk }

with test_tabs

// An attribute's values, on this element and all that are inside it.
fn attributes(tab: BrowserTab, element: Str, name: Str) -> List<Text> {
  var found = List<Text>()
  if tab.count(css("{element}[{name}]")) == 1 {
    found.push(tab.attribute(css(element), name) else "")
  }

  if tab.count(css("{element} [{name}]")) == 0 { return found }
  for position in 1..=tab.count(css("{element} > *")) {
    found.append(attributes(tab, "{element} > :nth-child({position})", name))
  }

  found
}

// The text, how it's styled, and what could be read by hovering or with a screen reader.
// test/twin_pages.py compares every other attribute too.
fn all_that_shows(tab: BrowserTab) -> List<Text> {
  names = ["class", "style", "title", "aria-label", "data-tip"]
  hints = names.flat_map(name => attributes(tab, "main", name))
  tab.texts(css("main")) + tab.texts(css(".score")) + hints
}

test "two machines whose clues agree look just the same, until a peek" {
  set_time_limit(120s)

  // These have the same tray and other secrets, and a program in Python found numbers that they
  // settle alike by different turns.
  (one, other) = (open_tab("/?level=gentle&no=63"), open_tab("/?level=gentle&no=97"))
  expect all_that_shows(one) == all_that_shows(other)

  for tab in [one, other] {
    for typed in ["1018", "1003"] { player.feed(tab, typed) }
    click_each(tab, ["Add start", "Subtract reverse"])
  }

  expect all_that_shows(one) == all_that_shows(other)
  expect all_that_shows(one).has("Peek at 1003")

  for tab in [one, other] { tab.click("Peek at 1003") }
  expect all_that_shows(one) != all_that_shows(other)
  expect one.texts(css(".peeked")) == ["→ 0120"] and other.texts(css(".peeked")) == ["→ 0160"]
}

test "a saved win is believed only if its recipe is right" {
  text = `{"tricky-1":{"game":{"fed":[1234],"peeked":[1234],"answer":["double"]}}}`
  tab = desk.open("/?level=tricky&no=1", saved: text)
  expect tab.count(css(".solved")) == 0
  expect tab.texts(css(".works li")) == ["sealed", "sealed", "sealed"]

  // The notebook is kept, and the game can still be played and won.
  player.feed(tab, "1")
  expect tab.texts(css(".fed")) == ["0001", "1234"] and tab.texts(css(".spent")) == ["12 spent"]
  click_each(tab, ["Halve", "Rotate", "Add reverse", "Guess this recipe"])
  tab.reload()
  expect tab.is_visible("You worked it out") and tab.count(css(".twin")) == 0
}

test "a false win from another tab isn't believed either" {
  tab = open_tab("/?level=tricky&no=1")
  tab.store(:local, games_key, `{"tricky-1":{"game":{"fed":[7],"answer":["double"]}}}`)
  expect tab.texts(css(".fed")) == ["0007"] and tab.count(css(".solved")) == 0
}

test "a right recipe that was saved as a wrong guess can still win" {
  text = `{"warm_up-1":{"game":{"misses":[["take_reverse"],["sort_down","take_reverse"]]}}}`
  tab = desk.open("/", saved: text)
  expect tab.texts(css(".spent")) == ["5 spent"] and tab.is_visible("Feed 5864")
  player.solve_warm_up(tab)
  expect tab.is_visible("You worked it out")
}

test "a saved recipe keeps only the steps on offer, once each" {
  text = `{"warm_up-1":{"draft":["sort_down","double","sort_down","take_reverse"]}}`
  tab = desk.open("/", saved: text)
  expect tab.texts(css(".step b")) == ["Sort down", "Subtract reverse"]
  tab.click("Guess this recipe")
  expect tab.is_visible("You worked it out") and tab.count(css(".twin")) == 0
}

test "a move is made on top of another tab's, even before this one has heard of it" {
  tab = open_tab("/")
  player.feed(tab, "4")
  text = text_of([game_save("warm_up-1", `{"fed":[4,1,2,3],"peeked":[1,2,3]}`), solved_gentle])
  tab.store(:local, games_key, text, is_heard: false)
  tab.click("Peek at 0004")
  expect tab.texts(css(".first-turn")) == ["→ 2997", "→ 1998", "→ 0999", "hidden"]
  expect tab.texts(css(".spent")) == ["34 spent"]
  tab.click("Gentle")
  expect tab.is_visible("You worked it out")
}

test "a game can be played to its end when nothing can be saved" {
  tab = open_tab("/")
  tab.set_storage_full(true)
  player.feed(tab, "3524")
  click_each(tab, ["Give up", "Break them"])
  expect tab.texts(css(".step b")) == ["Sort down", "Subtract reverse"]
  tab.click("Guess this recipe")
  expect tab.is_visible("Seals broken") and tab.texts(css(".spent")) == ["1 spent"]
}

test "a game outlasts the saves of another page on the same site" {
  tab = open_tab("/?level=tricky&no=7")
  player.feed(tab, "3524")
  tab.store(:local, "progress", `{"chapter":3}`)
  tab.store(:local, "bookmarks", `["page 12"]`)
  tab.visit("/")
  expect tab.address() == "/?level=tricky&no=7" and tab.texts(css(".fed")) == ["3524"]
}

// All of a site's pages share its storage, and this one may be served from any folder.
test "the page saves only under its own name" {
  set_time_limit(120s)
  tab = open_tab("/")
  player.feed(tab, "3524")
  click_each(tab, ["Peek at 3524", "Add reverse", "Guess this recipe", "Give up", "Break them"])
  click_each(tab, ["Guess this recipe", "Next machine"])
  tab.run_random_steps(20)

  // Stet keeps a few things of its own there.
  keys = tab.stored_keys(:local).filter(key => not key.starts_with("stet"))
  expect not keys.is_empty()
  expect keys.filter(key => not key.starts_with("where-the-digits-settle/")) == []
}

test "the games and the place that an earlier version saved are brought across" {
  text = text_of([
    Save { name: "warm_up-1", progress: "7" },
    Save { name: "tricky-7", progress: `{"game":{"fed":[12]},"draft":[]}` },
    solved_gentle,
  ])

  place = `{"level":"tricky","serials":{"tricky":7}}`
  tab = open_blank_tab()
  tab.store(:local, "progress", text)
  tab.store(:local, "bookmarks", place)
  tab.visit("/")
  expect tab.address() == "/?level=tricky&no=7" and tab.texts(css(".fed")) == ["0012"]
  player.feed(tab, "34")
  expect tab.stored(:local, "progress") == text and tab.stored(:local, "bookmarks") == place

  for key in ["progress", "bookmarks"] { tab.store(:local, key, none) }
  tab.visit("/")
  expect tab.texts(css(".fed")) == ["0034", "0012"]
  tab.click("Gentle")
  expect tab.is_visible("You worked it out")
}

test "a notebook that's emptied from elsewhere is redrawn without a fault" {
  tab = open_tab("/")
  for typed in ["3524", "7777"] { player.feed(tab, typed) }
  tab.store(:local, games_key, `{"warm_up-1":{"game":{"fed":[7777]}}}`)
  expect tab.texts(css(".verdict")) == ["7777 reaches loop A in 1 turn"]
  tab.store(:local, games_key, none)
  expect tab.is_visible("Waiting for a number") and tab.count(css(".fed")) == 0
}

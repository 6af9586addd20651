import test_tabs { BrowserTab, css, open_tab }
import ./player { click_each }
import ./saved_text { games_key }
import ./screens { desk }

with test_tabs

// An attribute's values, on this element and all that are inside it.
fn attributes(tab: BrowserTab, element: Str, name: Str) -> List<Text> {
  var found = List<Text>()
  if tab.count(css("{element}[{name}]")) == 1 {
    found.push(tab.attribute(css(element), name) else "")
  }

  if tab.count(css("{element} [{name}]")) == 0 { return found }
  for position in 1..=tab.count(css("{element} > *")) {
    found.append(attributes(tab, "{element} > :nth-child({position})", name))
  }

  found
}

// The text, how it's styled, and what could be read by hovering or with a screen reader.
// test/twin_pages.py compares every other attribute too.
fn all_that_shows(tab: BrowserTab) -> List<Text> {
  names = ["class", "style", "title", "aria-label", "data-tip"]
  hints = names.flat_map(name => attributes(tab, "main", name))
  tab.texts(css("main")) + tab.texts(css(".score")) + hints
}

test "two machines whose clues agree look just the same, until a peek" {
  set_time_limit(120s)

  // These have the same tray and other secrets, and a program in Python found numbers that they
  // settle alike by different turns.
  (one, other) = (open_tab("/?level=gentle&no=63"), open_tab("/?level=gentle&no=97"))
  expect all_that_shows(one) == all_that_shows(other)

  for tab in [one, other] {
    for typed in ["1018", "1003"] { player.feed(tab, typed) }
    click_each(tab, ["Add start", "Subtract reverse"])
  }

  expect all_that_shows(one) == all_that_shows(other)
  expect all_that_shows(one).has("Peek at 1003")

  for tab in [one, other] { tab.click("Peek at 1003") }
  expect all_that_shows(one) != all_that_shows(other)
  expect one.texts(css(".peeked")) == ["→ 0120"] and other.texts(css(".peeked")) == ["→ 0160"]
}

test "a saved win is believed only if its recipe is right" {
  text = `{"tricky-1":{"game":{"fed":[1234],"peeked":[1234],"answer":["double"]}}}`
  tab = desk.open("/?level=tricky&no=1", saved: text)
  expect tab.count(css(".solved")) == 0
  expect tab.texts(css(".works li")) == ["sealed", "sealed", "sealed"]

  // The notebook is kept, and the game can still be played and won.
  player.feed(tab, "1")
  expect tab.texts(css(".fed")) == ["0001", "1234"] and tab.texts(css(".spent")) == ["12 spent"]
  click_each(tab, ["Halve", "Rotate", "Add reverse", "Guess this recipe"])
  tab.reload()
  expect tab.is_visible("You worked it out") and tab.count(css(".twin")) == 0
}

test "a false win from another tab isn't believed either" {
  tab = open_tab("/?level=tricky&no=1")
  tab.store(:local, games_key, `{"tricky-1":{"game":{"fed":[7],"answer":["double"]}}}`)
  expect tab.texts(css(".fed")) == ["0007"] and tab.count(css(".solved")) == 0
}

test "a right recipe that was saved as a wrong guess can still win" {
  text = `{"warm_up-1":{"game":{"misses":[["take_reverse"],["sort_down","take_reverse"]]}}}`
  tab = desk.open("/", saved: text)
  expect tab.texts(css(".spent")) == ["5 spent"] and tab.is_visible("Feed 5864")
  player.solve_warm_up(tab)
  expect tab.is_visible("You worked it out")
}

test "a saved recipe keeps only the steps on offer, once each" {
  text = `{"warm_up-1":{"draft":["sort_down","double","sort_down","take_reverse"]}}`
  tab = desk.open("/", saved: text)
  expect tab.texts(css(".step b")) == ["Sort down", "Subtract reverse"]
  tab.click("Guess this recipe")
  expect tab.is_visible("You worked it out") and tab.count(css(".twin")) == 0
}

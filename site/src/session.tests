import test_tabs { BrowserTab, css, open_tab }
import ./player { pick }

with test_tabs

// An attribute's values, on this element and all that are inside it.
fn attributes(tab: BrowserTab, element: Str, name: Str) -> List<Text> {
  var found = List<Text>()
  if tab.count(css("{element}[{name}]")) == 1 {
    found.push(tab.attribute(css(element), name) else "")
  }

  if tab.count(css("{element} [{name}]")) == 0 { return found }
  for position in 1..=tab.count(css("{element} > *")) {
    found.append(attributes(tab, "{element} > :nth-child({position})", name))
  }

  found
}

// The text, and what could be read by hovering or with a screen reader.
fn all_that_shows(tab: BrowserTab) -> List<Text> {
  hints = ["title", "aria-label", "data-tip"].flat_map(name => attributes(tab, "main", name))
  tab.texts(css("main")) + tab.texts(css(".score")) + hints
}

test "two machines whose clues agree look just the same, until a peek" {
  // These have the same tray and other secrets, and a program in Python found numbers that they
  // settle alike by different turns.
  (one, other) = (open_tab("/?level=gentle&no=63"), open_tab("/?level=gentle&no=97"))
  expect all_that_shows(one) == all_that_shows(other)

  for tab in [one, other] {
    for typed in ["1018", "1003"] { player.feed(tab, typed) }
    pick(tab, ["Add start", "Subtract reverse"])
  }

  expect all_that_shows(one) == all_that_shows(other)
  expect all_that_shows(one).has("Peek at 1003")

  for tab in [one, other] { tab.click("Peek at 1003") }
  expect all_that_shows(one) != all_that_shows(other)
  expect one.texts(css(".peeked")) == ["→ 0120"] and other.texts(css(".peeked")) == ["→ 0160"]
}

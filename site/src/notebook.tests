import json
import test_tabs { BrowserTab, css, open_tab }
import ./player { click_each, feed }
import ./screens { Screen }

with test_tabs

test "the notebook lists each number once, newest first" {
  tab = open_tab("/")
  expect tab.count(css(".notebook .blank")) == 1
  for typed in ["3524", "7777", "1", "3524", "6174"] { feed(tab, typed) }
  expect tab.count(css(".notebook .blank")) == 0
  expect tab.texts(css(".fed")) == ["6174", "0001", "7777", "3524"]
  expect tab.texts(css(".turns")) == ["0", "5", "1", "3"]
  expect tab.texts(css("td .letter")) == ["A", "A", "B", "A"]
  expect tab.texts(css(".first-turn")) == ["→ 6174", "Peek", "→ 0000", "Peek"]
  expect tab.texts(css(".found .member")) == ["6174", "0000"]

  tab.click("Turns")
  expect tab.texts(css(".fed")) == ["6174", "7777", "3524", "0001"]
}

test "sorting the notebook by number or by loop costs nothing" {
  tab = open_tab("/")
  for typed in ["3524", "7777", "0001", "6174"] { feed(tab, typed) }
  tab.click("Fed")
  expect tab.texts(css(".fed")) == ["0001", "3524", "6174", "7777"]
  tab.click("Fed")
  expect tab.texts(css(".fed")) == ["7777", "6174", "3524", "0001"]
  tab.click("Loop")
  expect tab.texts(css("td .letter")) == ["A", "A", "A", "B"]
  expect tab.texts(css(".fed")).last() == "7777" and tab.texts(css(".spent")) == ["4 spent"]
}

test "a peek shows one turn, and there are only three" {
  tab = open_tab("/")
  for typed in ["3524", "1", "2", "3"] { feed(tab, typed) }
  expect tab.texts(css(".peeks")) == ["3 peeks left, at 10 coins each"]
  tab.click("Peek at 3524")
  expect tab.texts(css(".first-turn")) == ["Peek", "Peek", "Peek", "→ 3087"]
  tab.click("Peek at 0001")
  tab.click("Peek at 0003")
  expect tab.texts(css(".first-turn")) == ["→ 2997", "hidden", "→ 0999", "→ 3087"]
  expect tab.texts(css(".peeks")) == ["0 peeks left, at 10 coins each"]
}

fn long_notebook() -> BrowserTab {
  tab = open_tab("/")
  for number in 1..=27 { feed(tab, "{number}") }
  tab
}

test "a long notebook is split into pages, and loses nothing" {
  tab = long_notebook()
  expect tab.count(css(".fed")) == 25
  tab.click("Next page")
  expect tab.texts(css(".fed")) == ["0002", "0001"]
}

test "choosing longer pages doesn't take the choice away" {
  tab = long_notebook()
  tab.type("Rows per page", "50")
  expect tab.count(css(".fed")) == 27 and tab.is_visible("Rows per page")
}

test "each page size leads to each other one, and every row stays within reach" {
  set_time_limit(120s)
  tab = long_notebook()
  sizes = [10, 25, 50, 100]
  for first in sizes {
    for second in sizes {
      for size in [first, second] { tab.type("Rows per page", "{size}") }
      expect tab.count(css(".fed")) == min(second, 27)
      expect second >= 27 or tab.is_enabled("Next page")
    }
  }
}

test "a narrow phone shows all of each line at once, and still sorts them" {
  set_time_limit(120s)
  tab = Screen { width: 320, height: 700 }.open("/?level=gentle&no=8")
  for typed in ["1234", "0907"] { feed(tab, typed) }
  click_each(tab, ["Peek at 1234", "Multiply halves", "Double"])
  expect tab.texts(css(".entries td"))
    == ["0907", "8", "A", "Peek", "3 turns", "1234", "5", "A", "→ 3087", "Gives 0816"]
  expect not tab.overflows_horizontally(css("html, .entries, .entries td"))

  tab.tap("Turns")
  expect tab.texts(css(".fed")) == ["1234", "0907"] and tab.texts(css(".spent")) == ["12 spent"]
}

test "from 320 wide upward, every kind of line shows whole, with nothing to scroll sideways" {
  set_time_limit(120s)
  is_touch = each(true, false)

  // With no peeks left, a first turn is hidden. So many lines bring a scroll bar and the pages.
  (peek_count, offer) = each((1, "Peek"), (3, "hidden"))
  saved = json.fill(
    `{"gentle-8":{"game":{"fed":?,"peeked":?},"draft":["multiply_halves","double"]}}`,
    List.filled_by(300, i => 2299 - i) + [907, 1234],
    [1234, 2001, 2002][..peek_count],
  )

  tab = Screen { width: 320, height: 700, is_touch }.open("/?level=gentle&no=8", saved: saved)
  for shown in [offer, "→ 3087", "Fits", "3 turns", "Gives 0816", "Other loop"] {
    expect tab.texts(css(".entries td")).has(shown)
  }

  for width in List.filled_by(12, i => 320 + 8 * i) + List.filled_by(20, i => 420 + 40 * i) {
    tab.resize(width, 700)
    expect not tab.overflows_horizontally(css("html, .notebook, .notebook > *, .entries td"))
    table = tab.bounding_box(css(".entries"))
    for box in tab.bounding_boxes(css(".entries :is(button, span)")) {
      expect table.x <= box.x and box.x + box.width <= table.x + table.width
    }
  }
}

// What a player does and sees, for the page tests to share.
import test_tabs { BrowserTab, becomes_true, css }

pub fn feed(tab: BrowserTab, typed: Str) {
  tab.type("A number to feed", typed)
  tab.click("Feed it")
}

pub fn click_each(tab: BrowserTab, labels: [Str]) {
  for label in labels { tab.click(label) }
}

pub fn solve_warm_up(tab: BrowserTab) {
  click_each(tab, ["Sort down", "Subtract reverse"])
  tab.click("Guess this recipe")
}

pub fn wait_for_list(tab: BrowserTab) {
  expect becomes_true(10s, () => not tab.has_text(css("dialog"), "Checking"))
}

pub fn open_list(tab: BrowserTab) {
  tab.click("My machines")
  wait_for_list(tab)
}

// The totals of My machines and then each line, with its stars as a screen reader hears them.
pub fn listed(tab: BrowserTab) -> List<Text> {
  var found = tab.texts(css(".totals"))
  for i, name in tab.texts(css(".row-link")) {
    row = ".lines tbody tr:nth-child({i + 1} of :has(.row-link))"
    cells = tab.texts(css("{row} td"))
    stars = if tab.count(css("{row} .stars")) == 0 {
      cells[2]
    } else {
      tab.name_of(css("{row} .stars"))
    }

    found.push("{name} | {cells[1]} | {stars} | {cells[3]}")
  }

  found
}

// The dots on the map's paths that match `siblings`, or on the one that's `inside` each of those.
pub fn count_dots(tab: BrowserTab, siblings: Str, inside: Str = "") -> Int {
  var dots = 0
  for position in 1..=tab.count(css(siblings)) {
    path = tab.attribute(css(":nth-child({position} of {siblings}) {inside}"), "d") else ""
    dots += path.bytes.count(byte => byte == 'M')
  }

  dots
}

// What a player does, for the page tests to share.
import test_tabs { BrowserTab, becomes_true, css, open_blank_tab }

pub const games_key = "where-the-digits-settle/progress"

// Opens a machine with this text in storage, which an old version or a person could have written.
pub fn open_saved(address: Str, text: Str, key: Str = games_key) -> BrowserTab {
  tab = open_blank_tab()
  tab.store(:local, key, text)
  tab.visit(address)
  tab
}

pub const solved_gentle = `"gentle-1":{"game":{"fed":[1234],"answer":["take_reverse","rotate"]}}`

pub fn feed(tab: BrowserTab, typed: Str) {
  tab.type("A number to feed", typed)
  tab.click("Feed it")
}

pub fn pick(tab: BrowserTab, steps: [Str]) {
  for step in steps { tab.click(step) }
}

pub fn solve_warm_up(tab: BrowserTab) {
  pick(tab, ["Sort down", "Subtract reverse"])
  tab.click("Guess this recipe")
}

pub fn wait_for_list(tab: BrowserTab) {
  expect becomes_true(10s, () => not tab.has_text(css("dialog"), "Checking"))
}

pub fn open_list(tab: BrowserTab) {
  tab.click("My machines")
  wait_for_list(tab)
}

// The totals of My machines and then each line, with its stars as a screen reader hears them.
pub fn listed(tab: BrowserTab) -> List<Text> {
  var found = tab.texts(css(".totals"))
  for i, name in tab.texts(css(".row-link")) {
    row = ".lines tbody tr:nth-child({i + 1} of :has(.row-link))"
    cells = tab.texts(css("{row} td"))
    stars = if tab.count(css("{row} .stars")) == 0 {
      cells[2]
    } else {
      tab.name_of(css("{row} .stars"))
    }

    found.push("{name} | {cells[1]} | {stars} | {cells[3]}")
  }

  found
}

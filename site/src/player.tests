// What a player does, for the page tests to share.
import test_tabs { BrowserTab, open_blank_tab }

pub const games_key = "where-the-digits-settle/progress"

// Opens a machine with this text in storage, which an old version or a person could have written.
pub fn open_saved(address: Str, text: Str, key: Str = games_key) -> BrowserTab {
  tab = open_blank_tab()
  tab.store(:local, key, text)
  tab.visit(address)
  tab
}

pub const solved_gentle = `"gentle-1":{"game":{"fed":[1234],"answer":["take_reverse","rotate"]}}`

pub fn feed(tab: BrowserTab, typed: Str) {
  tab.type("A number to feed", typed)
  tab.click("Feed it")
}

pub fn pick(tab: BrowserTab, steps: [Str]) {
  for step in steps { tab.click(step) }
}

pub fn solve_warm_up(tab: BrowserTab) {
  pick(tab, ["Sort down", "Subtract reverse"])
  tab.click("Guess this recipe")
}

// What a player does, for the page tests to share.
import test_tabs { BrowserTab }

pub const games_key = "where-the-digits-settle/progress"

pub fn feed(tab: BrowserTab, typed: Str) {
  tab.type("A number to feed", typed)
  tab.click("Feed it")
}

pub fn pick(tab: BrowserTab, steps: [Str]) {
  for step in steps { tab.click(step) }
}

pub fn solve_warm_up(tab: BrowserTab) {
  pick(tab, ["Sort down", "Subtract reverse"])
  tab.click("Guess this recipe")
}

import test_tabs { BrowserTab, css, open_tab }
import ./player { feed, games_key, open_saved, solved_gentle }

with test_tabs

const fed_twice = `"warm_up-1":{"game":{"fed":[1,1]}}`
const cut_short = `{"gentle-1":{"ga`

fn warns(tab: BrowserTab) -> Bool { tab.has_text(css("body"), "couldn't be read") }

test "a game that can't be read is reported on another machine, until that's dismissed" {
  tab = open_saved("/?level=gentle&no=1", "\{{solved_gentle},{fed_twice}}")
  expect tab.is_visible("You worked it out")
  expect tab.has_text(css("body"), "A saved game couldn't be read")

  tab.click("Dismiss")
  expect not warns(tab)
  tab.reload()
  expect not warns(tab) and tab.is_visible("You worked it out")
  tab.click("Warm-up")
  expect not warns(tab) and tab.texts(css(".spent")) == ["0 spent"]
}

test "text that can't be read at all is reported, and play goes on" {
  tab = open_saved("/", cut_short)
  expect tab.has_text(css("body"), "Your saved games couldn't be read")
  feed(tab, "3524")
  expect tab.texts(css(".fed")) == ["3524"] and warns(tab)
}

test "nothing is reported on a first visit, or when all the games can be read" {
  tab = open_tab("/")
  expect not warns(tab)
  feed(tab, "3524")
  tab.reload()
  expect not warns(tab)
}

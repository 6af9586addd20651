import test_tabs { BrowserTab, css, open_tab, wait }
import ./player { count_dots, solve_warm_up }

with test_tabs

fn solved_tab() -> BrowserTab {
  tab = open_tab("/")
  tab.set_frame_rate(10)
  solve_warm_up(tab)
  tab
}

fn says(tab: BrowserTab) -> Text { tab.texts(css(".home-count")).join("") }

test "the slider counts the numbers that are home" {
  tab = solved_tab()
  expect says(tab) == "After 0 turns, 2 of 10,000 are home" and tab.count(css(".tide")) == 0
  tab.type("Turns taken", "3")
  expect says(tab) == "After 3 turns, 3,370 of 10,000 are home"
  tab.type("Turns taken", "7")
  expect says(tab) == "After 7 turns, 10,000 of 10,000 are home"
  expect tab.count(css(".tide path")) == 2
}

test "after one turn, the drops stand on the 55 numbers that are left" {
  tab = solved_tab()
  tab.type("Turns taken", "1")
  expect count_dots(tab, ".tide path") == 55
}

test "the flow plays, pauses, and ends on the whole map again" {
  tab = solved_tab()
  tab.click("Let them flow")
  wait(500ms)
  expect tab.count(css(".tide")) == 1
  tab.click("Pause")
  expect tab.count(css(".tide")) == 0

  tab.click("Let them flow")
  wait(2.8s)
  tab.click("Pause")
  wait(3s)
  expect says(tab) == "After 2 turns, 970 of 10,000 are home"

  tab.click("Let them flow")
  wait(6.2s)
  expect says(tab) == "After 7 turns, 10,000 of 10,000 are home"
  wait(2s)
  expect tab.count(css(".tide")) == 0 and tab.is_visible("Let them flow")
}

test "moving the slider stops the flow, and playing from the end starts it over" {
  tab = solved_tab()
  tab.click("Let them flow")
  wait(500ms)
  tab.type("Turns taken", "7")
  wait(3s)
  expect says(tab) == "After 7 turns, 10,000 of 10,000 are home"
  tab.click("Let them flow")
  wait(1.5s)
  expect says(tab) == "After 1 turn, 394 of 10,000 are home"
}

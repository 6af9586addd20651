import test_tabs { css, open_tab }
import ./player { click_each, feed, listed, open_list, solve_warm_up }

with test_tabs

test "a link names a machine, whose loop is drawn in the order it runs" {
  // This machine subtracts the reverse and rotates. The loop comes from a program in Python.
  tab = open_tab("/?level=gentle&no=1")
  feed(tab, "1234")
  expect tab.texts(css(".verdict")) == ["1234 reaches loop A in 3 turns"]
  cycle: List<Text> = ["0919", "7291", "3645", "1828", "5473", "7281", "4545"]
  expect tab.texts(css(".porthole .member")) == cycle
  expect tab.texts(css(".found .member")) == cycle

  // The arrows point clockwise, so the second of the seven is 51.4° to the right of the top.
  expect tab.attribute(css(".ring .member", text: cycle[1]), "transform") == "translate(70.4 -56.1)"
}

test "each level has its own number of gears and tiles, and its own par" {
  tab = open_tab("/")
  for (level, gears, tiles, par) in [
    ("Gentle", 2, 6, 15), ("Tricky", 3, 8, 25), ("Fiendish", 4, 10, 40), ("Warm-up", 2, 4, 10),
  ] {
    tab.click(level)
    expect tab.count(css(".gear")) == gears and tab.count(css(".tile")) == tiles
    expect tab.is_visible("The secret recipe has {gears} steps")
    expect tab.is_visible("Pick {gears} of the steps above, in the order they run.")
    expect tab.texts(css(".par")) == ["par {par}"]
  }
}

test "the page deals the same machine as golden/machines.txt, with its tiles in the usual order" {
  tab = open_tab("/?level=fiendish&no=9999")
  expect tab.texts(css(".tile span")) == [
    "Reverse", "Swap halves", "Sort up", "Take from 9999", "Add reverse", "Subtract reverse",
    "Subtract start", "Add digit sum", "Double", "Halve",
  ]

  click_each(tab, ["Give up", "Break them"])
  expect tab.texts(css(".works li")) == ["Double", "Take from 9999", "Sort up", "Swap halves"]
}

test "the serial numbers wrap round, in both directions" {
  tab = open_tab("/?level=gentle&no=1")
  tab.click("Previous machine")
  expect tab.address() == "/?level=gentle&no=9999"
  tab.click("Following machine")
  expect tab.address() == "/?level=gentle&no=1"
}

test "each machine keeps its own game, and each level its place" {
  tab = open_tab("/")
  feed(tab, "3524")
  click_each(tab, ["Sort down"])
  tab.click("Gentle")
  tab.click("Following machine")
  expect tab.texts(css(".spent")) == ["0 spent"] and tab.count(css(".step")) == 0
  feed(tab, "1")
  feed(tab, "2")

  tab.click("Warm-up")
  expect tab.texts(css(".fed")) == ["3524"] and tab.texts(css(".step b")) == ["Sort down"]
  tab.click("Gentle")
  expect tab.texts(css(".serial")) == ["No. 2"] and tab.texts(css(".fed")) == ["0002", "0001"]
  tab.click("Previous machine")
  expect tab.texts(css(".serial")) == ["No. 1"] and tab.count(css(".fed")) == 0
  tab.back()
  expect tab.texts(css(".serial")) == ["No. 2"]
}

test "coming back resumes the game, and refunds no peek" {
  tab = open_tab("/?level=tricky&no=7")
  feed(tab, "3524")
  tab.click("Peek at 3524")
  tab.visit("/")
  expect tab.address() == "/?level=tricky&no=7"
  expect tab.texts(css(".spent")) == ["11 spent"] and tab.count(css(".peeked")) == 1
}

test "an address that makes no sense leads to a real machine" {
  (asked, given) = each(
    ("/?level=cruel&no=3", "/?level=warm_up&no=1"),
    ("/?level=tricky&no=0", "/?level=tricky&no=1"),
    ("/?level=gentle&no=10000", "/?level=gentle&no=1"),
  )
  expect open_tab(asked).address() == given
}

test "two tabs share one allowance of peeks, and don't move each other" {
  (one, other) = (open_tab("/"), open_tab("/"))
  for typed in ["1", "2", "3", "4"] { feed(one, typed) }
  one.click("Peek at 0001")
  other.click("Peek at 0002")
  one.click("Peek at 0003")
  expect other.texts(css(".first-turn")) == ["hidden", "→ 2997", "→ 1998", "→ 0999"]

  other.click("Fiendish")
  expect one.texts(css(".spent")) == ["34 spent"]
}

test "going Back while asked about giving up spoils neither machine" {
  tab = open_tab("/")
  tab.click("Gentle")
  tab.click("Give up")
  tab.back()
  expect not tab.is_visible("Break them")
  expect tab.texts(css(".works li")) == ["sealed", "sealed"]
  tab.forward()
  expect tab.texts(css(".works li")) == ["sealed", "sealed"]
}

test "there's one warm-up, which leads on to the gentle machine that was open last" {
  tab = open_tab("/?level=gentle&no=7")
  tab.click("Warm-up")
  solve_warm_up(tab)
  tab.click("Next machine")
  expect tab.address() == "/?level=gentle&no=7" and tab.texts(css(".serial")) == ["No. 7"]

  tab.visit("/?level=warm_up&no=5")
  expect tab.address() == "/?level=warm_up&no=1" and tab.is_visible("You worked it out")
}

test "a level's last machine leads on to its first, and is listed once it's won" {
  tab = open_tab("/?level=fiendish&no=9999")
  click_each(tab, ["Double", "Take from 9999", "Sort up", "Swap halves", "Guess this recipe"])
  tab.click("Next machine")
  expect tab.address() == "/?level=fiendish&no=1"
  open_list(tab)
  expect listed(tab)[1..] == [
    "Fiendish No. 9999 | 0 spent | 3 of 3 stars | 2901 → 7914 → 4711 → 7705 → 8945, where 6,312 settle",
  ]
}

test "what was typed or refused on one machine isn't carried to another" {
  tab = open_tab("/?level=gentle&no=1")
  feed(tab, "1234")
  tab.type("Try it on", "1093")
  feed(tab, "12a")
  refusal = "Type up to four digits, such as 3524."
  expect tab.is_visible(refusal)

  for (link, verdict) in [
    ("Following machine", "Waiting for a number"),
    ("Previous machine", "1234 reaches loop A in 3 turns"),
  ] {
    tab.click(link)
    expect tab.value("Try it on") == "3524" and tab.value("A number to feed") == ""
    expect not tab.is_visible(refusal) and tab.texts(css(".verdict")) == ["{verdict}"]
  }
}

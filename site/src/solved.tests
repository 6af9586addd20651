import test_tabs { css, open_tab }
import ./player { click_each, count_dots, feed, solve_warm_up }

with test_tabs

test "solving unfolds a map with a dot for every number" {
  tab = open_tab("/")
  feed(tab, "3524")
  expect tab.count(css(".basins")) == 0
  solve_warm_up(tab)
  expect tab.is_visible("You worked it out") and tab.count(css(".twin")) == 0
  expect tab.texts(css(".works li")) == ["Sort down", "Subtract reverse"]
  expect tab.texts(css(".home.loop-0")) == ["6174"] and tab.texts(css(".home.loop-1")) == ["0000"]

  expect count_dots(tab, ".band.loop-0", inside: ".dots") == 9990
  expect count_dots(tab, ".band.loop-1", inside: ".dots") == 10
  tab.reload()
  expect tab.count(css(".basins")) == 1
  tab.click("Next machine")
  expect tab.address() == "/?level=gentle&no=1" and tab.count(css(".basins")) == 0
}

test "the legend counts each basin, and keeps the letters that the player saw" {
  // The loops and their sizes come from a program in Python.
  tab = open_tab("/?level=gentle&no=2")
  feed(tab, "2737")
  click_each(tab, ["Sort up", "Subtract reverse", "Guess this recipe"])
  expect tab.texts(css(".cycle"))
    == ["1558 → 3007 → 2737 → 4645 → 7912", "0000", "0469 → 0829", "1738 → 2647 → 4825 → 3916"]
  expect tab.texts(css(".legend small")) == [
    "2,486 numbers",
    "10 numbers · not in your notebook",
    "1,500 numbers · not in your notebook",
    "6,004 numbers · not in your notebook",
  ]

  expect [0, 1, 2, 3].map(index => count_dots(tab, ".band.loop-{index}", inside: ".dots"))
    == [2486, 10, 1500, 6004]
  expect (tab.attribute(css(".loop-2 .share"), "style") else "").contains("width: 15%")

  // On the map, a loop has the same letter, and once all are home, a drop on each of its numbers.
  expect [0, 1, 2, 3].flat_map(index => tab.texts(css(".home.loop-{index}")))
    == ["A", "0000", "C", "D"]
  tab.type("Turns taken", tab.attribute("Turns taken", "max") else "")
  expect [0, 1, 2, 3].map(index => count_dots(tab, ".tide path.loop-{index}")) == [5, 1, 2, 4]

  tab.click("Next machine")
  expect tab.address() == "/?level=gentle&no=3"
}

test "a recipe that's written differently wins, and is shown beside the secret" {
  // Sorting undoes the swap.
  tab = open_tab("/?level=gentle&no=2")
  click_each(tab, ["Swap halves", "Sort up", "Subtract reverse", "Guess this recipe"])
  expect tab.texts(css(".works li")) == ["Sort up", "Subtract reverse"]
  expect tab.has_text(css(".twin"), "Yours was Swap halves, Sort up, Subtract reverse, which")
}

test "no loop is hidden behind a zoom button on a phone" {
  tab = open_tab("/?level=gentle&no=8")
  tab.resize(360, 740)
  click_each(tab, ["Sort down", "Subtract start", "Guess this recipe"])
  for home in tab.bounding_boxes(css(".home")) {
    for button in tab.bounding_boxes(css(".sky button")) { expect not home.overlaps(button) }
  }
}

// A disc may reach any corner, so this holds for every machine.
test "no control lies over any part of the map, on any screen" {
  set_time_limit(120s)
  tab = open_tab("/")
  solve_warm_up(tab)
  for (across, down) in [
    (320, 568), (360, 740), (740, 360), (800, 1100), (1280, 900), (1920, 1080),
  ] {
    tab.resize(across, down)
    map = tab.bounding_box(css(".basins"))
    for control in tab.bounding_boxes(css("button, a, input")) { expect not control.overlaps(map) }
  }
}

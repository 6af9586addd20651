import test_tabs { BrowserTab, css, open_tab }
import ./player { feed, pick, solve_warm_up }

with test_tabs

// Counts the dots that the map draws in one loop's color.
fn dots_of(tab: BrowserTab, color: Str) -> Int {
  var dots = 0
  for position in 1..=tab.count(css(".band")) {
    band = "g.band:nth-of-type({position}).{color}"
    if tab.count(css(band)) == 0 { continue }
    dots += (tab.attribute(css("{band} .dots"), "d") else "").bytes.count(byte => byte == 'M')
  }

  dots
}

fn drops_of(tab: BrowserTab, color: Str) -> Int {
  var drops = 0
  for position in 1..=tab.count(css(".tide path")) {
    path = css(".tide path:nth-of-type({position}).{color}")
    if tab.count(path) == 0 { continue }
    drops += (tab.attribute(path, "d") else "").bytes.count(byte => byte == 'M')
  }

  drops
}

test "solving unfolds a map with a dot for every number" {
  tab = open_tab("/")
  feed(tab, "3524")
  expect tab.count(css(".basins")) == 0
  solve_warm_up(tab)
  expect tab.is_visible("You worked it out") and tab.count(css(".twin")) == 0
  expect tab.texts(css(".works li")) == ["Sort down", "Subtract reverse"]
  expect tab.texts(css(".home.loop-0")) == ["6174"] and tab.texts(css(".home.loop-1")) == ["0000"]

  expect dots_of(tab, "loop-0") == 9990 and dots_of(tab, "loop-1") == 10
  tab.reload()
  expect tab.count(css(".basins")) == 1
  tab.click("Next machine")
  expect tab.address() == "/?level=gentle&no=1" and tab.count(css(".basins")) == 0
}

test "the legend counts each basin, and keeps the letters that the player saw" {
  // The loops and their sizes come from a program in Python.
  tab = open_tab("/?level=gentle&no=2")
  feed(tab, "2737")
  pick(tab, ["Sort up", "Subtract reverse", "Guess this recipe"])
  expect tab.texts(css(".cycle"))
    == ["1558 → 3007 → 2737 → 4645 → 7912", "0000", "0469 → 0829", "1738 → 2647 → 4825 → 3916"]
  expect tab.texts(css(".legend small")) == [
    "2,486 numbers",
    "10 numbers · not in your notebook",
    "1,500 numbers · not in your notebook",
    "6,004 numbers · not in your notebook",
  ]

  expect [0, 1, 2, 3].map(index => dots_of(tab, "loop-{index}")) == [2486, 10, 1500, 6004]
  expect (tab.attribute(css(".loop-2 .share"), "style") else "").contains("width: 15%")

  // On the map, a loop has the same letter, and once all are home, a drop on each of its numbers.
  expect [0, 1, 2, 3].flat_map(index => tab.texts(css(".home.loop-{index}")))
    == ["A", "0000", "C", "D"]
  tab.type("Turns taken", tab.attribute("Turns taken", "max") else "")
  expect [0, 1, 2, 3].map(index => drops_of(tab, "loop-{index}")) == [5, 1, 2, 4]

  tab.click("Next machine")
  expect tab.address() == "/?level=gentle&no=3"
}

test "a recipe that's written differently wins, and is shown beside the secret" {
  // Sorting undoes the swap.
  tab = open_tab("/?level=gentle&no=2")
  pick(tab, ["Swap halves", "Sort up", "Subtract reverse", "Guess this recipe"])
  expect tab.texts(css(".works li")) == ["Sort up", "Subtract reverse"]
  expect tab.has_text(css(".twin"), "Yours was Swap halves, Sort up, Subtract reverse, which")
}

test "no loop is hidden behind a zoom button on a phone" {
  tab = open_tab("/?level=gentle&no=8")
  tab.resize(360, 740)
  pick(tab, ["Sort down", "Subtract start", "Guess this recipe"])
  for home in tab.bounding_boxes(css(".home")) {
    for button in tab.bounding_boxes(css(".sky button")) { expect not home.overlaps(button) }
  }
}

// A disc may reach any corner, so this holds for every machine.
test "no control lies over any part of the map, on any screen" {
  set_time_limit(120s)
  tab = open_tab("/")
  solve_warm_up(tab)
  for (across, down) in [
    (320, 568), (360, 740), (740, 360), (800, 1100), (1280, 900), (1920, 1080),
  ] {
    tab.resize(across, down)
    map = tab.bounding_box(css(".basins"))
    for control in tab.bounding_boxes(css("button, a, input")) { expect not control.overlaps(map) }
  }
}

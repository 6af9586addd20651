import test_tabs { css, open_tab }
import ./player { feed, pick, solve_warm_up }

with test_tabs

test "solving unfolds a map with a dot for every number" {
  tab = open_tab("/")
  feed(tab, "3524")
  expect tab.count(css(".basins")) == 0
  solve_warm_up(tab)
  expect tab.is_visible("You worked it out") and tab.count(css(".twin")) == 0
  expect tab.texts(css(".works li")) == ["Sort down", "Subtract reverse"]
  expect tab.texts(css(".home.loop-0")) == ["6174"] and tab.texts(css(".home.loop-1")) == ["0000"]

  var dots = 0
  for band in 1..=tab.count(css(".band")) {
    path = tab.attribute(css("g.band:nth-of-type({band}) .dots"), "d") else ""
    dots += path.bytes.count(byte => byte == 'M')
  }

  expect dots == 10_000
  tab.reload()
  expect tab.count(css(".basins")) == 1
  tab.click("Next machine")
  expect tab.address() == "/?level=gentle&no=1" and tab.count(css(".basins")) == 0
}

test "the legend counts each basin, and keeps the letters that the player saw" {
  // The loops and their sizes come from a program in Python.
  tab = open_tab("/?level=gentle&no=2")
  feed(tab, "2737")
  pick(tab, ["Sort up", "Subtract reverse", "Guess this recipe"])
  expect tab.texts(css(".cycle"))
    == ["1558 → 3007 → 2737 → 4645 → 7912", "0000", "0469 → 0829", "1738 → 2647 → 4825 → 3916"]
  expect tab.texts(css(".legend small")) == [
    "2,486 numbers",
    "10 numbers · not in your notebook",
    "1,500 numbers · not in your notebook",
    "6,004 numbers · not in your notebook",
  ]
}

test "a recipe that's written differently wins, and is shown beside the secret" {
  // Sorting undoes the swap.
  tab = open_tab("/?level=gentle&no=2")
  pick(tab, ["Swap halves", "Sort up", "Subtract reverse", "Guess this recipe"])
  expect tab.texts(css(".works li")) == ["Sort up", "Subtract reverse"]
  expect tab.has_text(css(".twin"), "Yours was Swap halves, Sort up, Subtract reverse, which")
}

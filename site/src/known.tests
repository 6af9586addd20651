import json
import test_tabs { BrowserTab, css, open_tab, wait }
import ./player { click_each, feed }
import ./recipe { kaprekar }
import ./saved_text { game_save, text_of }
import ./screens { desk }

with test_tabs

test "each known turn is listed once, in rising order, and is marked for free" {
  tab = open_tab("/?level=gentle&no=1")
  tab.click("Halve")
  expect tab.count(css(".known, .turn-count")) == 0
  feed(tab, "1234")
  looped: List<Text> = [
    "0919 → 7291", "1828 → 5473", "3645 → 1828", "4545 → 0919", "5473 → 7281", "7281 → 4545",
    "7291 → 3645",
  ]

  expect tab.texts(css(".known-turn")) == looped
  expect tab.texts(css(".yours")) == [
    "0459 Wrong", "0914 Wrong", "1822 Wrong", "2272 Wrong", "2736 Wrong", "3640 Wrong",
    "3645 Right",
  ]

  expect tab.texts(css(".yours.good")) == ["3645 Right"] and tab.count(css(".yours.bad")) == 6
  expect tab.texts(css(".turn-count")) == ["1 of 7 known turns right"]
  expect tab.texts(css(".spent")) == ["1 spent"]

  // Neither a look nor feeding one of the loop's numbers adds a turn.
  tab.click("Look at 1234 after step 1")
  feed(tab, "7291")
  expect tab.texts(css(".known-turn")) == looped

  tab.click("Peek at 1234")
  expect tab.texts(css(".known-turn")) == looped[..1] + ["1234 → 9136"] + looped[1..]
  expect tab.texts(css(".turn-count")) == ["1 of 8 known turns right"]
}

test "an empty recipe gets no marks or count, and choosing a turn tries its number" {
  tab = open_tab("/?level=gentle&no=1")
  feed(tab, "1234")
  expect tab.count(css(".known-turn")) == 7 and tab.count(css(".yours, .turn-count")) == 0
  tab.click("0919 → 7291")
  expect tab.value("Try it on") == "0919"
}

// The smallest numbers that the warm-up takes to 6174 in one turn, which the notebook fills in.
fn one_turn_away(count: Size) -> List<Number> {
  numbers = List<Number>.filled_by(digits.number_count, number => number)
  numbers.filter(number => turn(kaprekar, number) == 6174)[..count]
}

fn open_fed(numbers: [Number]) -> BrowserTab {
  game = json.fill(`{"fed":?}`, numbers.reversed())
  desk.open("/", saved: text_of([game_save("warm_up-1", game)]))
}

test "more turns than a page of the notebook holds are all listed at once" {
  fed = one_turn_away(120)
  expect open_fed(fed).texts(css(".known-turn"))
    == (fed + [6174]).map(number => "{show(number)} → 6174")
}

test "a very long list is all counted, and scrolls to its end" {
  fed = one_turn_away(300)
  tab = open_fed(fed)
  click_each(tab, ["Sort down", "Subtract reverse"])
  expect fed.has(6174) and tab.texts(css(".turn-count")) == ["300 of 300 known turns right"]
  tab.scroll_by(css(".known"), 0.0, 100_000.0)
  wait(1s)
  expect tab.texts(css(".known-turn")).last() == "{show(fed[299])} → 6174"
}

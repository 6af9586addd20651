import test_tabs { BrowserTab, css }
import ./player { feed, pick }
import ./screens { Screen, is_within }

with test_tabs

const desk = Screen { width: 1280, height: 800, is_touch: false }
const tricky = "/?level=tricky&no=1"

fn is_in_view_on_bench(tab: BrowserTab, screen: Screen) -> Bool {
  focused = css(".bench :focus")
  tab.is_visible(focused) and is_within(tab.bounding_box(focused), screen.box())
}

test "a look keeps the focus on the bench, and Enter again buys nothing" {
  tab = desk.open(tricky)
  feed(tab, "1234")
  tab.type("Try it on", "1234")
  pick(tab, ["Halve", "Rotate"])
  tab.press_in("Look at 1234 after step 1", "enter")
  expect tab.texts(css(".seen")) == ["1234 after step 1 is 0617"]
  expect tab.texts(css(".spent")) == ["21 spent"] and is_in_view_on_bench(tab, desk)

  tab.press("enter")
  expect tab.texts(css(".spent")) == ["21 spent"] and tab.has_text(css(".peeks"), "2 peeks left")
}

test "a wrong guess keeps the focus on the bench, and Space again spends and opens nothing" {
  tab = desk.open(tricky)
  feed(tab, "1234")
  pick(tab, ["Halve", "Rotate"])
  tab.press_in("Guess this recipe", "space")
  expect tab.has_text(css(".report"), "agrees with the machine on 2 of the 10,000 numbers")
  expect tab.texts(css(".spent")) == ["6 spent"] and is_in_view_on_bench(tab, desk)

  tab.press("space")
  expect tab.texts(css(".spent")) == ["6 spent"] and tab.count(css("dialog")) == 0
}

test "Remove and Clear keep the focus on the bench" {
  tab = desk.open(tricky)
  pick(tab, ["Halve", "Rotate", "Add reverse"])
  tab.press_in("Remove Add reverse", "enter")
  expect tab.texts(css(".step b")) == ["Halve", "Rotate"] and is_in_view_on_bench(tab, desk)
  tab.press_in("Clear", "enter")
  expect tab.count(css(".step")) == 0 and is_in_view_on_bench(tab, desk)

  pick(tab, ["Halve"])
  tab.press_in("Remove Halve", "enter")
  expect tab.count(css(".step")) == 0 and is_in_view_on_bench(tab, desk)
  expect tab.texts(css(".spent")) == ["0 spent"]
}

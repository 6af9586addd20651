import test_tabs { BoundingBox, BrowserTab, css, wait }
import ./player { click_each }
import ./screens { Screen, desk, is_within, phone }

with test_tabs

const solved_game = `{"fiendish-81":{"game":{"fed":[0,115,118,119,128,541],`
  + `"answer":["multiply_halves","gaps","swap_halves","add_digits"]}}}`

const lettered: List<(Str, Text)> = [
  ("C", "1163 → 6381 → 3251"),
  ("D", "1325 → 3543 → 5463 → 2122 → 4254 → 2616 → 5661 → 5325 → 3431"),
  ("E", "0387 → 5136 → 3595 → 3207 → 2428 → 5275"),
]

fn open_map(screen: Screen) -> BrowserTab {
  screen.open("/?level=fiendish&no=81", saved: solved_game)
}

fn home(label: Str) -> Text { css(".home text", text: label) }

test "pointing at a loop's letter shows its numbers, from the smallest" {
  set_time_limit(120s)
  tab = open_map(desk)
  for (name, numbers) in lettered {
    for elsewhere in [home("0000"), css(".key")] {
      tab.hover(home(name))
      expect tab.texts(css(".members")) == [numbers]
      tab.hover(elsewhere)
      expect tab.count(css(".members")) == 0
    }
  }
}

test "tapping a letter shows its numbers beside it, within a phone's screen, until the next tap" {
  set_time_limit(120s)
  tab = open_map(phone)
  for (name, numbers) in lettered {
    tab.tap(home(name))
    wait(1s)
    expect tab.texts(css(".members")) == [numbers]
    (label, tapped) = (tab.bounding_box(css(".members")), tab.bounding_box(home(name)))
    expect 0.0 <= label.x <= tapped.x <= label.x + label.width <= 390.0
    expect 0.0 <= label.y and label.y + label.height <= 800.0
    expect label.y - 30.0 < tapped.y < label.y + label.height + 30.0
    expect not tab.overflows_horizontally(css("html, .members"))
  }

  tab.tap(each(home("0000"), css(".key")))
  expect tab.count(css(".members")) == 0
}

test "a finger needn't land on the letter exactly" {
  tab = open_map(phone)
  (map, target) = (tab.bounding_box(css(".layers")), tab.bounding_box(home("D")))
  tab.finger_down(css(".layers"), target.x - map.x - 10.0, target.y - map.y + target.height / 2.0)
  tab.finger_up()
  expect tab.texts(css(".members")) == [lettered[1].1]
}

test "the keyboard's sight shows a loop's numbers as it crosses the letter" {
  set_time_limit(120s)
  tab = open_map(desk)

  // A loop's first number is on the right of its letter.
  tab.type("Follow a number", "1163")
  tab.press_in("The map of all ten thousand numbers", "a")
  expect tab.texts(css(".members")) == [lettered[0].1]
  key = each("d", "escape")
  for _ in 0..2 { tab.press(key) }
  expect tab.count(css(".members")) == 0
}

// The size of the label's type in pixels. A page test can't read that, but each of the four digits
// is at most 0.61 of it wide, in any of the page's fonts.
fn label_font_pixels(tab: BrowserTab) -> F64 {
  tab.bounding_box(css(".route text")).width / 4.0 / 0.61
}

fn expect_readable_label(tab: BrowserTab, number: Str) {
  tab.type("Follow a number", number)
  expect tab.texts(css(".route text")) == [number] and label_font_pixels(tab) >= 11.0
  label = tab.bounding_box(css(".route text"))
  expect is_within(label, tab.bounding_box(css(".layers")))
  expect tab.bounding_boxes(css(".home")).all(middle => not middle.overlaps(label))
}

test "a label can be read beside a loop's middle, on a desk and on a phone" {
  set_time_limit(120s)
  tab = open_map(each(desk, phone))
  for number in ["0541", "4254", "1163", "0000"] { expect_readable_label(tab, number) }
}

test "a followed number's label can be read on a phone, without zooming" {
  set_time_limit(120s)
  screen = each(phone, Screen { width: 320, height: 700 })
  tab = screen.open("/?level=fiendish&no=81")
  click_each(tab, [
    "Multiply halves", "Digit gaps", "Swap halves", "Add digit sum", "Guess this recipe",
  ])
  for number in ["0541", "4254"] { expect_readable_label(tab, number) }
}

test "in any window from 320 wide, a label is readable, grows with the map, and is near its dot" {
  set_time_limit(120s)
  tab = open_map(Screen { width: 320, height: 700, is_touch: false })

  // The map is narrow again at 961, where the readings move to its side.
  tab.resize(each(320, 480, 640, 961, 1280), 700)
  for number in ["0541", "4254", "1163", "0000", "9999"] {
    expect_readable_label(tab, number)
    (label, dot) = (tab.bounding_box(css(".route text")), tab.bounding_box(css(".route .start")))
    expect label.width >= 0.045 * tab.bounding_box(css(".layers")).width
    near = BoundingBox {
      x: dot.x - 25.0,
      y: dot.y - 25.0,
      width: 50.0 + dot.width,
      height: 50.0 + dot.height,
    }

    expect label.overlaps(near) and not label.overlaps(dot)
  }
}

test "a label keeps its size as a phone is turned, and grows once the map is zoomed well in" {
  set_time_limit(120s)
  tab = open_map(phone)
  for (across, down) in [(568, 320), (320, 568)] {
    tab.resize(across, down)
    expect 11.0 <= label_font_pixels(tab) <= 12.0
  }

  for _ in 0..2 { tab.click("Zoom in") }
  wait(1s)
  expect 21.5 <= label_font_pixels(tab) <= 22.5
}

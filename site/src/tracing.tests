import test_tabs { BrowserTab, css, open_tab }
import ./atlas { chart, width }
import ./flow { survey }
import ./geometry { Point }
import ./player { feed, solve_warm_up }
import ./recipe { kaprekar }

with test_tabs

fn place_of(number: Number) -> Point { chart(survey(kaprekar)).sites[number].point }

test "the last number fed is followed home, and then any that's typed" {
  tab = open_tab("/")
  feed(tab, "2111")
  solve_warm_up(tab)
  expect tab.texts(css(".way li")) == ["2111", "0999", "8991", "8082", "8532", "6174"]
  expect tab.texts(css(".taken")) == ["It takes 5 turns to reach loop A."]

  tab.type("Follow a number", "7777")
  expect tab.texts(css(".way li")) == ["7777", "0000"]
  expect tab.texts(css(".taken")) == ["It takes 1 turn to reach loop B."]
  line = tab.attribute(css(".route .line"), "d") else ""
  expect line.starts_with("M{place_of(7777).svg()}") and line.ends_with(place_of(0).svg())

  tab.type("Follow a number", "6174")
  expect tab.texts(css(".way li")) == ["6174"] and tab.count(css(".route")) == 1
  tab.type("Follow a number", "")
  expect tab.count(css(".route")) == 0 and tab.count(css(".way")) == 0
}

fn point_at_dot(tab: BrowserTab, number: Number) {
  scale = tab.bounding_box(css(".layers")).width / width
  place = place_of(number)
  tab.point_at(css(".layers"), place.x * scale, place.y * scale)
}

test "pointing at a dot follows it for a moment, and a click keeps it" {
  tab = open_tab("/")
  solve_warm_up(tab)
  point_at_dot(tab, 7777)
  expect tab.texts(css(".route text")) == ["7777"]
  tab.hover(css("h1"))
  expect tab.texts(css(".route text")) == ["3524"]

  point_at_dot(tab, 7777)
  tab.pointer_down()
  tab.pointer_up()
  tab.hover(css("h1"))
  expect tab.texts(css(".route text")) == ["7777"] and tab.value("Follow a number") == "7777"

  point_at_dot(tab, 7777)
  tab.type("Follow a number", "12")
  expect tab.texts(css(".route text")) == ["0012"]
}

test "the pointer still finds the right dot when the map is zoomed in" {
  tab = open_tab("/")
  solve_warm_up(tab)
  tab.click("Zoom in")
  point_at_dot(tab, 6174)
  expect tab.texts(css(".route text")) == ["6174"]
}

const map_label = "The map of all ten thousand numbers"

test "the keys can find out which number a dot is" {
  set_time_limit(120s)
  tab = open_tab("/")
  solve_warm_up(tab)
  tab.type("Follow a number", "6174")
  for _ in 0..20 { tab.press_in(map_label, "a") }
  dot = chart(survey(kaprekar)).number_near(place_of(6174).toward(0.75, 200.0))
  expect tab.value("Follow a number") == show(dot else panic("there's no dot there"))
}

// Presses the keys that lead from one point toward another, and returns the point that they reach.
fn steer(tab: BrowserTab, from: Point, to: Point, stride: F64) -> Point {
  across = ((to.x - from.x) / stride).round().to_int_clamped(-100, 100)
  down = ((to.y - from.y) / stride).round().to_int_clamped(-100, 100)
  for _ in 0..across.abs() {
    tab.press(if across < 0 { "a" } else { "d" })
  }

  for _ in 0..down.abs() {
    tab.press(if down < 0 { "w" } else { "s" })
  }

  Point { x: from.x + stride * F64(across), y: from.y + stride * F64(down) }
}

test "the keys reach a dot on each side of the map and in each basin, as closely as a mouse" {
  set_time_limit(120s)
  points = chart(survey(kaprekar)).sites.map(site => site.point)
  (rightward, downward) = (points.sorted_by(point => point.x), points.sorted_by(point => point.y))
  target = [rightward[0], rightward[9999], downward[0], downward[9999], points[7777]][each(0..5)]

  // Each key takes a while here, so this starts only a few strides away.
  start =
    points.find_where(point => 25.0 < point.distance_to(target) < 50.0) else panic("no dot is near")
  tab = open_tab("/")
  solve_warm_up(tab)
  tab.type("Follow a number", "{start}")
  tab.focus(map_label)
  near = steer(tab, points[start], target, 10.0)
  for _ in 0..4 { tab.press("+") }
  _ = steer(tab, near, target, 10.0 / 12.0)

  picked = read(tab.value("Follow a number")) else panic("no number is followed")
  expect points[picked].distance_to(target) < 1.2
  expect tab.bounding_box(css(".route .start")).overlaps(tab.bounding_box(map_label))
}

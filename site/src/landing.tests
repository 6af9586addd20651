import test_tabs { BrowserTab, css, wait }
import ./player { click_each, feed }
import ./saved_text { games_key, solved_gentle, text_of }
import ./screens { Screen, desk, is_within, phone }

with test_tabs

const tricky = "/?level=tricky&no=1"

fn is_in_view_on_bench(tab: BrowserTab, screen: Screen) -> Bool {
  focused = css(".bench :focus")
  tab.is_visible(focused) and is_within(tab.bounding_box(focused), screen.box())
}

test "a look keeps the focus on the bench, and Enter again buys nothing" {
  tab = desk.open(tricky)
  feed(tab, "1234")
  tab.type("Try it on", "1234")
  click_each(tab, ["Halve", "Rotate"])
  tab.press_in("Look at 1234 after step 1", "enter")
  expect tab.texts(css(".seen")) == ["1234 after step 1 is 0617"]
  expect tab.texts(css(".spent")) == ["21 spent"] and is_in_view_on_bench(tab, desk)

  tab.press("enter")
  expect tab.texts(css(".spent")) == ["21 spent"] and tab.has_text(css(".peeks"), "2 peeks left")
}

test "a wrong guess keeps the focus on the bench, and Space again spends and opens nothing" {
  tab = desk.open(tricky)
  feed(tab, "1234")
  click_each(tab, ["Halve", "Rotate"])
  tab.press_in("Guess this recipe", "space")
  expect tab.has_text(css(".report"), "agrees with the machine on 2 of the 10,000 numbers")
  expect tab.texts(css(".spent")) == ["6 spent"] and is_in_view_on_bench(tab, desk)

  tab.press("space")
  expect tab.texts(css(".spent")) == ["6 spent"] and tab.count(css("dialog")) == 0
}

test "Remove and Clear keep the focus on the bench" {
  tab = desk.open(tricky)
  click_each(tab, ["Halve", "Rotate", "Add reverse"])
  tab.press_in("Remove Add reverse", "enter")
  expect tab.texts(css(".step b")) == ["Halve", "Rotate"] and is_in_view_on_bench(tab, desk)
  tab.press_in("Clear", "enter")
  expect tab.count(css(".step")) == 0 and is_in_view_on_bench(tab, desk)

  click_each(tab, ["Halve"])
  tab.press_in("Remove Halve", "enter")
  expect tab.count(css(".step")) == 0 and is_in_view_on_bench(tab, desk)
  expect tab.texts(css(".spent")) == ["0 spent"]
}

// This puts every kind of button on the bench, with a report that offers a number to feed.
const busy_game = `{"tricky-1":{"game":{"fed":[3524],"looked":[{"number":3524,"place":2}],`
  + `"misses":[["rotate"]]},"draft":["rotate","halve","add_reverse"]}}`

// The buttons that Tab stops at, so that one that's added later is tried too.
fn bench_buttons(tab: BrowserTab) -> List<Text> {
  var names = List<Text>()
  tab.focus("Clear")
  while tab.is_visible(css(".bench :focus")) {
    if tab.is_visible(css("button:focus")) { names.push(tab.name_of(css(":focus"))) }
    tab.press("tab")
  }

  names
}

test "whichever button on the bench is pressed, the ring shows near it, and a slip does no harm" {
  set_time_limit(120s)
  (screen, key, is_at_top) = each(
    (desk, "space", true),
    (Screen { width: 320, height: 700 }, "enter", true),
    (Screen { width: 802, height: 293 }, "space", true),
    (Screen { width: 480, height: 235 }, "enter", false),
  )

  tab = screen.open(tricky, saved: busy_game)
  names = bench_buttons(tab)
  expect ["Look at 3524 after step 1", "Remove Halve", "Guess this recipe", "Give up"].all(
    name => names.has(name)
  )
  for name in names {
    tab.store(:local, games_key, busy_game)
    tab.type("Try it on", "3524")
    tab.focus(name)

    // At the window's edge, the least shift takes a place out of view.
    box = tab.bounding_box(name)
    to_edge = if is_at_top { box.y } else { box.y + box.height - F64(screen.height) }
    tab.scroll_by(name, 0.0, to_edge)
    pressed = tab.bounding_box(name)
    tab.press(key)
    if tab.is_visible("Break them") { tab.press_in("Break them", key) }
    ring = tab.bounding_box(css(".bench :focus-visible:not(input)"))
    expect ring.overlaps(screen.box())
    expect pressed.y - 200.0 < ring.y + ring.height and ring.y < pressed.y + 200.0

    // A button that keeps the focus may well do something again, as a tile does.
    if tab.is_visible(name) and tab.is_focused(name) {
      tab.press("escape")
      continue
    }

    expect is_within(ring, screen.box())
    saved = tab.stored(:local, games_key)
    tab.press(key)
    wait(1s)
    expect tab.stored(:local, games_key) == saved and tab.count(css("dialog")) == 0
    expect tab.bounding_box(css(":focus")) == ring
  }
}

test "Dismiss and Next machine leave the ring in view too" {
  (saved, name) =
    each((`{"gentle-2":{"game":5}}`, "Dismiss"), (text_of([solved_gentle]), "Next machine"))
  tab = desk.open("/?level=gentle&no=1", saved: saved)
  tab.press_in(name, "enter")
  expect not tab.is_visible(name) and tab.is_visible(css(":focus-visible"))
  expect is_within(tab.bounding_box(css(":focus")), desk.box())
}

test "a tap brings up no keyboard" {
  set_time_limit(120s)
  tab = phone.open(tricky, saved: busy_game)
  for name in ["Look at 3524 after step 1", "Guess this recipe", "Remove Halve", "Clear"] {
    tab.tap(name)
    expect tab.count(css("input:focus, :focus-visible")) == 0
  }

  expect tab.texts(css(".spent")) == ["51 spent"] and tab.count(css(".step")) == 0
}

test "Tab goes on from where the focus was put" {
  tab = desk.open(tricky, saved: busy_game)
  (name, next) = each(("Remove Halve", "Remove Add reverse"), ("Clear", "Rotate"))
  tab.press_in(name, "enter")
  tab.press("tab")
  expect tab.is_focused(next)
}

import test_tabs { css, open_tab }
import ./player { click_each, feed }
import ./screens { phone }

with test_tabs

test "the bench shows the sample after each step, and what each tile would do next" {
  tab = open_tab("/")
  expect tab.texts(css(".tile span"))
    == ["Sort down", "Add reverse", "Subtract reverse", "Subtract start"]
  tab.type("Try it on", "1093")
  expect tab.texts(css(".tile small")) == ["9310", "4994", "7192", "0000"]

  click_each(tab, ["Sort down", "Subtract start"])
  expect tab.texts(css(".step .value")) == ["9310", "8217"]
  expect tab.texts(css(".tile small")) == ["5345", "1089"]
}

test "steps can be taken out, reordered and cleared" {
  tab = open_tab("/")
  click_each(tab, ["Add reverse", "Subtract reverse", "Sort down", "Subtract start", "Add reverse"])
  tab.click("Remove Subtract start")
  expect tab.texts(css(".step b")) == ["Subtract reverse", "Sort down"]

  tab.drag(css(".step b", text: "Sort down"), css(".step b", text: "Subtract reverse"))
  expect tab.texts(css(".step b")) == ["Sort down", "Subtract reverse"]
  expect tab.texts(css(".step .value")) == ["5432", "3087"]

  tab.click("Clear")
  expect tab.count(css(".step")) == 0 and tab.is_disabled("Clear")
}

test "a sample that isn't a number shows no working" {
  tab = open_tab("/")
  click_each(tab, ["Sort down"])
  expect tab.texts(css(".comparison p")) == ["Repeated, yours reaches 5432 in 1 turn."]
  tab.type("Try it on", "x")
  expect tab.texts(css(".step .value")) == [""] and tab.count(css(".comparison")) == 0
}

test "a loop that isn't in the notebook is told by its size and its smallest number" {
  // The figures come from a program in Python.
  tab = open_tab("/")
  click_each(tab, ["Add reverse"])
  expect tab.texts(css(".comparison p"))
    == ["Repeated, yours reaches a loop of 98 that includes 0109 in 1 turn."]
}

test "the bench compares with the machine only where its turn is known" {
  tab = open_tab("/")
  feed(tab, "1")
  click_each(tab, ["Sort down"])
  expect tab.value("Try it on") == "0001"
  expect tab.texts(css(".comparison p")) == ["Repeated, yours reaches 1000 in 1 turn."]

  tab.click("Try 6174 on your recipe")
  expect tab.texts(css(".comparison .bad")) == ["But the machine turns 6174 into 6174."]

  click_each(tab, ["Subtract reverse"])
  tab.click("Peek at 0001")
  expect tab.texts(css(".comparison p"))
    == ["The machine also turns 0001 into 0999.", "Repeated, yours reaches loop A in 5 turns."]
}

test "the notebook says which clues the recipe fits" {
  tab = open_tab("/")
  for typed in ["3524", "0", "7777"] { feed(tab, typed) }
  click_each(tab, ["Sort down"])
  expect tab.texts(css(".fit")) == ["Other loop", "Fits", "Other loop"]
  click_each(tab, ["Subtract reverse"])
  expect tab.texts(css(".fit")) == ["Fits", "Fits", "Fits"]
}

test "both counts stay on the bench when the advice is about something else" {
  tab = open_tab("/")
  for typed in ["3524", "0", "1"] { feed(tab, typed) }
  expect tab.count(css(".counts")) == 0
  for targets in ["Sort down,Guess this recipe", "Clear,Subtract start"] {
    click_each(tab, targets.split(',').list())
    expect not tab.has_text(css(".advice"), "clue")
    expect tab.texts(css(".counts p")) == ["1 of 2 known turns right", "Fits 1 of 3 clues"]
  }
}

test "a phone shows the tiles, the looks' marks and both counts together" {
  set_time_limit(120s)
  tab = phone.open("/?level=fiendish&no=81")
  for typed in ["0000", "0115", "0118", "0119", "0128", "0541"] { feed(tab, typed) }
  for place in 1..=3 { tab.click("Look at 0541 after step {place}") }
  click_each(tab, ["Digit gaps", "Swap halves", "Subtract start", "Add start"])
  expect tab.count(css(".known-turn")) == 21

  boxes = tab.bounding_boxes(css(".tile, .mark, .counts p"))
  top = boxes.map(box => box.y).min() else panic("nothing shows")
  expect boxes.size == 10 + 3 + 2 and boxes.all(box => box.y + box.height <= top + 800.0)
  expect not tab.overflows_horizontally(css("html, .bench, .looks, .known"))

  // The known turns come after all of those, so no number of them can part the rest.
  list = tab.bounding_box(css(".known"))
  expect boxes.all(box => box.y < list.y)
}

import test_tabs { css, open_tab }
import ./player { click_each, feed }

with test_tabs

test "the right recipe solves the machine" {
  tab = open_tab("/")
  expect tab.is_disabled("Guess this recipe")
  feed(tab, "3524")
  feed(tab, "0")
  click_each(tab, ["Sort down"])
  expect tab.texts(css(".advice")) == ["It fits 1 of your 2 clues."]
  click_each(tab, ["Subtract reverse"])
  expect tab.texts(css(".advice")) == ["It fits every clue so far."]
  expect tab.count(css(".solved")) == 0

  tab.click("Guess this recipe")
  expect tab.count(css(".solved")) == 1
  expect tab.texts(css(".spent")) == ["2 spent"] and tab.count(css(".earned")) == 3
}

test "a wrong guess is paid for once, and gives a number to try" {
  tab = open_tab("/")
  click_each(tab, ["Subtract reverse"])
  tab.double_click("Guess this recipe")
  expect tab.texts(css(".spent")) == ["5 spent"] and tab.count(css(".solved")) == 0
  expect tab.is_disabled("Guess this recipe") and tab.is_visible("You've ruled this one out.")

  // The count and the number come from a separate program in Python.
  expect tab.has_text(css(".report"), "agrees with the machine on 715 of the 10,000")
  tab.click("Feed 5864")
  expect tab.texts(css(".fed")) == ["5864"] and tab.texts(css(".fit")) == ["Other loop"]
  expect tab.texts(css(".spent")) == ["6 spent"] and not tab.is_visible("Feed 5864")
}

test "the report is about the latest wrong guess" {
  // The counts and the numbers come from a separate program in Python.
  tab = open_tab("/")
  click_each(tab, ["Subtract reverse", "Guess this recipe"])
  expect tab.texts(css(".report p")) == [report("715", "5864")]
  click_each(tab, ["Clear", "Sort down", "Add reverse", "Guess this recipe"])
  expect tab.texts(css(".report p")) == [report("1", "6180")]

  // Building the first one again isn't guessing it again.
  click_each(tab, ["Clear", "Subtract reverse"])
  tab.reload()
  expect tab.is_disabled("Guess this recipe") and tab.texts(css(".spent")) == ["10 spent"]
  expect tab.texts(css(".report p")) == [report("1", "6180")]
}

fn report(count: Str, lead: Str) -> Text {
  "Your last guess was wrong. One turn of it agrees with the machine on {count} of the 10,000 "
    + "numbers. They part ways at {lead}."
}

test "a recipe that collapses can't be guessed" {
  tab = open_tab("/")
  click_each(tab, ["Subtract start"])
  expect tab.is_visible("This sends everything straight to 0000. No machine hides such a recipe.")
  expect tab.is_disabled("Guess this recipe")
}

test "a peek costs ten coins, and going over par costs a star" {
  tab = open_tab("/")
  feed(tab, "3524")
  expect tab.count(css(".earned")) == 3
  tab.click("Peek at 3524")
  expect tab.texts(css(".spent")) == ["11 spent"] and tab.count(css(".earned")) == 2
}

test "giving up asks first, then shows the recipe and forfeits the stars" {
  tab = open_tab("/")
  tab.click("Give up")
  tab.click("Keep trying")
  expect tab.texts(css(".works li")) == ["sealed", "sealed"]

  tab.click("Give up")
  tab.click("Break them")
  expect tab.texts(css(".works li")) == ["Sort down", "Subtract reverse"]
  expect tab.texts(css(".step b")) == ["Sort down", "Subtract reverse"]
  tab.click("Guess this recipe")
  expect tab.count(css(".solved")) == 1 and tab.count(css(".earned")) == 0
}

const way_to_map = "Guessing the revealed recipe unfolds the map."

test "giving up says that it replaces the player's recipe, and then how to reach the map" {
  tab = open_tab("/?level=gentle&no=1")
  click_each(tab, ["Double", "Give up"])
  expect tab.has_text(css("dialog"), "The secret will replace your recipe")
  tab.click("Keep trying")
  expect tab.texts(css(".step b")) == ["Double"] and not tab.is_visible(way_to_map)

  click_each(tab, ["Give up", "Break them"])
  expect tab.texts(css(".step b")) == ["Subtract reverse", "Rotate"]
  expect tab.texts(css(".advice")) == [way_to_map]
  tab.reload()
  expect tab.texts(css(".advice")) == [way_to_map]
  tab.click("Guess this recipe")
  expect tab.count(css(".basins")) == 1 and tab.count(css(".earned")) == 0
}

test "an edit after giving up gets the usual advice, beside the way to the map" {
  tab = open_tab("/")
  click_each(tab, ["Give up", "Break them", "Clear", "Subtract reverse", "Guess this recipe"])
  expect tab.texts(css(".advice")) == ["You've ruled this one out.", way_to_map]
  expect tab.texts(css(".spent")) == ["5 spent"]
}

test "a recipe that fits every clue can still be wrong, and a peek shows where" {
  // This machine takes digit gaps and nudges them. Rotating first changes no number's fate.
  tab = open_tab("/?level=gentle&no=14")
  feed(tab, "1234")
  click_each(tab, ["Nudge digits", "Sort down", "Subtract start"])
  expect tab.texts(css(".turns")) == ["5"] and tab.texts(css(".fit")) == ["3 turns"]

  click_each(tab, ["Clear", "Rotate", "Digit gaps", "Nudge digits"])
  expect tab.texts(css(".advice")) == ["It fits every clue so far."]
  tab.click("Guess this recipe")
  expect tab.count(css(".solved")) == 0
  expect tab.has_text(css(".report"), "only a peek can show the difference, as at 6182.")

  tab.click("Feed 6182")
  tab.click("Peek at 6182")
  expect tab.texts(css(".first-turn")) == ["→ 6875", "Peek"]
  expect tab.texts(css(".fit")) == ["Gives 8756", "Fits"]
}

test "a player with no peeks left isn't sold a number that only a peek could explain" {
  tab = open_tab("/?level=gentle&no=14")
  for typed in ["1234", "1235", "1236"] {
    feed(tab, typed)
    tab.click("Peek at {typed}")
  }

  click_each(tab, ["Rotate", "Digit gaps", "Nudge digits", "Guess this recipe"])
  expect not tab.is_visible("Feed 6182")
  expect tab.texts(css(".report p")) == [
    "Your last guess was wrong. One turn of it agrees with the machine on 180 of the 10,000 numbers. "
      + "Its turn of 6182 is wrong, but every number settles just as it should, and you have no "
      + "peeks left to see the difference.",
  ]
}

test "doing what a report offers always shows that the guess was wrong" {
  set_time_limit(120s)

  // The first guess settles some numbers otherwise, and the second settles them all alike.
  tiles = each("Digit gaps", "Rotate,Digit gaps,Nudge digits")
  tab = open_tab("/?level=gentle&no=14")
  for typed in ["1234", "1235", "1236"][..each(0..=3)] {
    feed(tab, typed)
    tab.click("Peek at {typed}")
  }

  click_each(tab, tiles.split(',').list())
  tab.click("Guess this recipe")
  if tab.count(css(".report button")) == 0 {
    expect tab.has_text(css(".peeks"), "0 peeks left") and tab.has_text(css(".report"), "no peeks")
    return
  }

  needs_peek = tab.has_text(css(".report"), "peek")
  tab.click(css(".report button"))
  peek = "Peek at {tab.texts(css(".fed"))[0]}"
  if needs_peek and tab.is_visible(peek) { tab.click(peek) }
  expect tab.texts(css(".fit"))[0] != "Fits"
  expect not tab.has_text(css(".report"), "no peeks")
}

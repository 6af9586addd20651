import test_tabs { BrowserTab, css, open_tab }
import ./digits { Number, show }
import ./player { feed, solve_warm_up }
import ./steps { Step }

with test_tabs

test "feeding a number shows its loop and its count, and nothing between" {
  tab = open_tab("/")
  feed(tab, "3524")
  expect tab.texts(css(".verdict")) == ["3524 reaches loop A in 3 turns"]
  expect tab.texts(css(".porthole .member")) == ["6174"]
  expect not tab.screen().contains("3087") and not tab.screen().contains("8352")
  expect tab.texts(css(".works li")) == ["sealed", "sealed"]
  expect tab.value("A number to feed") == ""

  feed(tab, "7777")
  expect tab.texts(css(".verdict")) == ["7777 reaches loop B in 1 turn"]
  expect tab.attribute(css(".ring"), "aria-label") == "Loop B: 0000"
  feed(tab, "6174")
  expect tab.texts(css(".verdict")) == ["6174 is already in loop A"]
  feed(tab, "3524")
  expect tab.texts(css(".verdict")) == ["3524 reaches loop A in 3 turns"]
}

test "a short number gets its leading zeros" {
  tab = open_tab("/")
  feed(tab, "1")
  expect tab.texts(css(".verdict")) == ["0001 reaches loop A in 5 turns"]
}

test "what isn't a number is refused, until it's retyped" {
  tab = open_tab("/")
  feed(tab, each("", "12a", "-1"))
  expect tab.is_visible("Type up to four digits, such as 3524.")
  expect tab.count(css(".ring")) == 0
  tab.type("A number to feed", "12")
  expect not tab.is_visible("Type up to four digits, such as 3524.")
}

test "the dice feed a number" {
  tab = open_tab("/")
  tab.click("Feed a random number")
  expect tab.count(css(".ring")) == 1

  // They reach both halves of the range.
  for _ in 0..15 { tab.click("Feed a random number") }
  fed = tab.texts(css(".fed"))
  expect fed.any(number => number < "5000") and fed.any(number => number >= "5000")
}

test "the help explains this machine's steps, and only the warm-up tells its secret" {
  tab = open_tab("/")
  expect tab.count(css(".note")) == 1
  tab.click("Tricky")
  expect tab.count(css(".note")) == 0
  tiles = tab.texts(css(".tile span"))
  tab.click("How to play")
  expect tab.texts(css("dialog dt")) == tiles
  tab.press("escape")
  expect tab.count(css("dialog")) == 0
}

test "a dialog opens with the focus on Close, and gives it back to its button" {
  (button, key) = (each("How to play", "My machines"), each("escape", "enter"))
  tab = open_tab("/")
  tab.press_in(button, "enter")
  expect tab.texts(css("dialog h2")) == ["{button}"] and tab.is_focused("Close")
  tab.press(key)
  expect tab.count(css("dialog")) == 0 and tab.is_focused(button)
}

test "the page states the prices that it charges" {
  tab = open_tab("/")
  expect tab.is_visible("Each new number costs 1 coin.")
  expect tab.is_visible("A wrong guess costs 5 coins.")
  tab.click("How to play")
  for price in ["for 1 coin.", "for 10 coins. You have 3 peeks.", "A wrong guess costs 5 coins."] {
    expect tab.has_text(css("dialog ol"), price)
  }
}

test "a step is explained in the same words in the help, on its tile and on the bench" {
  tab = open_tab("/")
  meaning = "Order the digits, largest first."
  expect tab.attribute("Sort down", "data-tip") == meaning
  tab.click("Sort down")
  expect tab.texts(css(".step small")) == [meaning]
  tab.click("How to play")
  expect tab.texts(css("dialog dt"))[0] == "Sort down" and tab.texts(css("dialog dd"))[0] == meaning
}

test "each screen fits a phone" {
  tab = open_tab("/?level=fiendish&no=1")
  tab.resize(360, 740)
  for typed in ["1", "1234", "9876"] { feed(tab, typed) }
  tab.click("Rotate")
  expect not tab.overflows_horizontally(css(".entries"))
  for target in [
    "Multiply halves", "Peek at 1234", "Guess this recipe", "Give up", "Break them",
    "Guess this recipe",
  ] {
    tab.click(target)
    expect not tab.overflows_horizontally(css("html"))
  }

  expect tab.count(css(".basins")) == 1
}

test "no run of clicks and typing breaks the page" {
  set_time_limit(120s)
  tab = open_tab(each("/", "/?level=tricky&no=2"))
  tab.run_random_steps(60)
  expect tab.count(css("h1")) == 1
}

test "a number that's pasted with a space before it is fed whole" {
  tab = open_tab("/")
  tab.paste("A number to feed", " 3524")
  tab.click("Feed it")
  expect tab.texts(css(".fed")) == ["3524"]
}

// What could be pasted, and the number that it means, if any.
const pastes: List<(Str, Number?)> = [
  (" 3524", 3524), ("  12  ", 12), ("7777 ", 7777), ("12345", none), ("00001", none),
  ("6174.5", none), ("1234 5678", none),
]

fn paste_over(tab: BrowserTab, field: Str, text: Str) {
  tab.type(field, "")
  tab.paste(field, text)
}

test "each field takes a pasted number or refuses it, and never takes another" {
  set_time_limit(120s)
  (text, meant) = pastes[each(0..pastes.size)]
  tab = open_tab("/")

  paste_over(tab, "A number to feed", text)
  tab.click("Feed it")
  expect tab.texts(css(".fed")).first() == meant.map(number => show(number))

  paste_over(tab, "Try it on", text)
  sorted = meant.map(number => show(Step.sort_down.apply(number, number)))
  expect tab.texts(css(".tile small")).first() == sorted

  solve_warm_up(tab)
  paste_over(tab, "Follow a number", text)
  expect tab.texts(css(".way li")).first() == meant.map(number => show(number))
}

test "README.md's first game goes just as it's shown" {
  tab = open_tab("/")
  tab.click("Gentle")
  expect tab.is_visible("No. 1") and tab.is_visible("The secret recipe has 2 steps")
  feed(tab, "1234")
  expect tab.texts(css(".verdict")) == ["1234 reaches loop A in 3 turns"]
  expect tab.texts(css(".found .member"))
    == ["0919", "7291", "3645", "1828", "5473", "7281", "4545"]

  expect tab.count(css(".known-turn")) == 7
  tab.click("7291 → 3645")
  expect tab.value("Try it on") == "7291" and tab.texts(css(".tile")).has("Halve 3645")
  tab.click("Halve")
  expect tab.texts(css(".turn-count")) == ["1 of 7 known turns right"]
  tab.click("Clear")

  expect tab.texts(css(".tile")).has("Subtract reverse 5364")
  tab.click("Subtract reverse")
  expect tab.texts(css(".tile")).has("Rotate 3645")
  tab.click("Rotate")
  expect tab.texts(css(".counts p")) == ["7 of 7 known turns right", "Fits 1 of 1 clue"]

  tab.click("Guess this recipe")
  expect tab.is_visible("You worked it out")
  expect tab.texts(css(".spent")) == ["1 spent"] and tab.count(css(".earned")) == 3
  expect tab.texts(css(".way li")) == ["1234", "9136", "8172", "4545"]
  expect tab.texts(css(".legend .letter")) == ["A", "B", "C", "D", "E", "F"]
  expect tab.texts(css(".legend small"))[0] == "1,719 numbers"
}

import test_tabs { BrowserTab, css, open_tab }
import ./player { click_each, feed }
import ./saved_text { game_save, games_key, text_of }
import ./screens { desk }

with test_tabs

fn purse(tab: BrowserTab) -> Text {
  "{tab.texts(css(".spent"))[0]}, {tab.texts(css(".peeks"))[0].cut(',').0}"
}

fn on_sale(tab: BrowserTab) -> List<Text> { tab.texts(css(".offer button:not([disabled])")) }

test "a look says its price first, and shows one value and no step" {
  tab = open_tab("/?level=fiendish&no=2")
  feed(tab, "0907")
  expect tab.is_visible("A look costs 20 coins and uses one of your 3 peeks.")
  expect on_sale(tab) == ["After step 1", "After step 2", "After step 3"]

  tab.double_click("Look at 0907 after step 2")
  expect tab.texts(css(".seen")) == ["0907 after step 2 is 0126"]
  expect purse(tab) == "21 spent, 2 peeks left"
  expect tab.texts(css(".works li")) == ["sealed", "sealed", "sealed", "sealed"]
}

test "a loop's number can be looked at without being fed, but no other can" {
  tab = open_tab("/?level=gentle&no=1")
  feed(tab, "1234")
  tab.click("Try 7291 on your recipe")
  expect on_sale(tab) == ["After step 1"]
  tab.click("Look at 7291 after step 1")
  expect purse(tab) == "21 spent, 2 peeks left" and tab.count(css(".earned")) == 2
  expect tab.texts(css(".fed")) == ["1234"]

  for typed in ["x", "2000"] {
    tab.type("Try it on", typed)
    expect on_sale(tab) == [] and tab.has_text(css(".offer"), "try a number from your notebook")
  }

  tab.click("7291 after step 1 is 5364")
  expect tab.value("Try it on") == "7291"
}

test "a look is paid for once, and counts after a reload and in every tab" {
  set_time_limit(120s)
  tab = open_tab("/?level=tricky&no=1")
  for typed in ["1234", "8810"] { feed(tab, typed) }
  click_each(tab, ["Try your recipe on 1234", "Look at 1234 after step 1"])
  expect purse(tab) == "22 spent, 2 peeks left" and on_sale(tab) == ["After step 2"]
  expect tab.texts(css(".first-turn")) == ["Peek", "Peek"] and not tab.screen().contains("6886")

  tab.reload()
  tab.click("Peek at 1234")
  expect tab.texts(css(".peeked")) == ["→ 6886"]
  expect purse(tab) == "32 spent, 1 peek left" and on_sale(tab) == ["After step 2"]

  other = open_tab("/?level=tricky&no=1")
  click_each(other, ["Try your recipe on 8810", "Look at 8810 after step 2"])
  for either in [tab, other] {
    expect either.texts(css(".seen")) == ["1234 after step 1 is 0617", "8810 after step 2 is 4054"]
    expect purse(either) == "52 spent, 0 peeks left" and either.count(css(".earned")) == 1
    expect on_sale(either) == [] and not either.is_visible("Peek at 8810")
    expect either.has_text(css(".offer"), "You have none left.")
  }
}

test "a look isn't sold if another tab has ruled it out, even before this one has heard" {
  (game, left) = each(
    (`{"fed":[1234,1,2],"looked":[{"number":1234,"place":1}]}`, "23 spent, 2 peeks left"),
    (`{"fed":[1234,1,2],"peeked":[1,2,1234]}`, "33 spent, 0 peeks left"),
    (`{"fed":[1234,1,2],"has_given_up":true}`, "3 spent, 3 peeks left"),
  )

  tab = open_tab("/?level=tricky&no=1")
  feed(tab, "1234")
  tab.store(:local, games_key, text_of([game_save("tricky-1", game)]), is_heard: false)
  tab.click("Look at 1234 after step 1")
  expect purse(tab) == left
}

fn open_tricky(game: Str) -> BrowserTab {
  desk.open("/?level=tricky&no=1", saved: text_of([game_save("tricky-1", game)]))
}

test "a game from before there were looks can spend its last peek on one, unless it's given up" {
  tab = open_tricky(`{"fed":[1234,8810],"peeked":[1234,8810],"misses":[],"has_given_up":false}`)
  tab.type("Try it on", "1234")
  expect purse(tab) == "22 spent, 1 peek left" and on_sale(tab).size == 2
  if each(false, true) {
    click_each(tab, ["Give up", "Break them"])
    expect on_sale(tab) == [] and purse(tab) == "22 spent, 1 peek left"
  } else {
    tab.click("Look at 1234 after step 1")
    expect purse(tab) == "42 spent, 0 peeks left"
  }
}

test "a saved look that couldn't have been bought is dropped with its cost, without a word" {
  game = each(
    `{"fed":[1234],"looked":[{"number":1234,"place":2},{"number":1234,"place":3},{"number":3524,"place":1}]}`,
    `{"fed":[1234],"looked":[{"number":1234,"place":0},{"number":1234,"place":2},{"number":1234,"place":2}]}`,
    `{"fed":[1234],"looked":[{"number":10000,"place":1},{"number":-1,"place":-1},{"number":1234,"place":2}]}`,
    `{"fed":[1234],"looked":[{"number":1234,"place":2,"value":1111}],"later":1}`,
  )

  tab = open_tricky(game)
  expect tab.texts(css(".seen")) == ["1234 after step 2 is 6170"]
  expect purse(tab) == "21 spent, 2 peeks left" and tab.count(css(".damage")) == 0

  // Feeding its number doesn't bring a dropped look back.
  feed(tab, "3524")
  tab.reload()
  expect purse(tab) == "22 spent, 2 peeks left"
}

test "beside a look, a recipe has the same value, another, or too few steps to tell" {
  tab = open_tab("/?level=fiendish&no=2")
  feed(tab, "0907")
  for target in ["Look at 0907 after step 2", "Double"] {
    tab.click(target)
    expect tab.texts(css(".mark")) == ["Yours is too short to tell"]
  }

  tab.click("Add reverse")
  expect tab.texts(css(".mark")) == ["A different route: yours has 5995"]
  expect tab.texts(css(".advice")) == ["It fits 0 of your 1 clue."]
  click_each(tab, ["Clear", "Multiply halves", "Double"])
  expect tab.texts(css(".mark")) == ["Yours has the same value"]
  expect tab.texts(css(".known-turn")) == ["0109 → 0109", "0907 → 0109"]
  expect tab.texts(css(".turn-count")) == ["0 of 2 known turns right"]
  click_each(tab, ["Subtract reverse", "Add reverse"])
  expect tab.texts(css(".turn-count")) == ["2 of 2 known turns right"]
  expect tab.texts(css(".mark")) == ["Yours has the same value"]
  expect tab.texts(css(".advice")) == ["It fits every clue so far."]
  tab.click("Guess this recipe")
  expect tab.is_visible("You worked it out") and tab.count(css(".earned")) == 3
}

const may_win = "It fits every clue so far by a different route, and may still win."

test "a different route is never shown as a mistake, and can win" {
  tab = open_tab("/?level=tricky&no=358")
  feed(tab, "1968")
  click_each(tab, ["Look at 1968 after step 1", "Add reverse", "Subtract reverse"])
  expect tab.texts(css(".seen")) == ["1968 after step 1 is 8691"]
  expect tab.texts(css(".mark")) == ["A different route: yours has 0659"]
  expect tab.texts(css(".fit")) == ["Fits"] and tab.count(css(".bad")) == 0
  expect tab.texts(css(".turn-count")) == ["2 of 2 known turns right"]
  expect tab.texts(css(".advice")) == [may_win]
  tab.click("Guess this recipe")
  expect tab.is_visible("You worked it out")
  expect tab.texts(css(".spent")) == ["21 spent"] and tab.count(css(".earned")) == 3
}

test "looks don't change a wrong guess's report, and a recipe that's ruled out can't still win" {
  // guessing.tests has the same count and number without any looks.
  tab = open_tab("/?level=gentle&no=14")
  for typed in ["1234", "1235", "1236"] {
    feed(tab, typed)
    tab.click("Look at {typed} after step 1")
  }

  click_each(tab, ["Rotate", "Digit gaps", "Nudge digits"])
  expect tab.texts(css(".advice")) == [may_win]
  tab.click("Guess this recipe")
  expect tab.texts(css(".advice")) == ["You've ruled this one out."]
  expect tab.has_text(css(".report"), "on 180 of the 10,000 numbers. Its turn of 6182 is wrong")
  expect tab.has_text(css(".report"), "no peeks left") and not tab.is_visible("Feed 6182")
}

test "the help gives a look's price, and suggests the middle of a Fiendish recipe" {
  tab = open_tab("/")
  tab.click("How to play")
  expect tab.has_text(css("dialog ol"), "for 20 coins and one of your peeks.")
  expect tab.has_text(css("dialog ol"), "On a Fiendish machine, look in the middle, after step 2")
}

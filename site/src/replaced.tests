import test_tabs { BrowserTab, css, open_tab }
import ./player { click_each, feed }
import ./saved_text { Save, game_save, games_key, saves_in, solved_gentle, text_of }
import ./screens { desk }

with test_tabs

const won_fiendish = Save {
  name: "fiendish-28",
  progress: `{"game":{"fed":[3524],"answer":["take_reverse","rotate"]},"draft":["take_reverse","rotate"]}`,
}

const given_up_tricky = Save {
  name: "tricky-82",
  progress: `{"game":{"has_given_up":true},"draft":["take_reverse","add_start","take_start"]}`,
}

fn says_replaced(tab: BrowserTab) -> Bool {
  tab.has_text(css("body"), "This machine was replaced.")
}

fn expect_afresh(tab: BrowserTab) {
  expect tab.texts(css(".works li")).all(gear => gear == "sealed")
  expect tab.count(css(".fed")) == 0 and tab.count(css(".step")) == 0
  expect tab.texts(css(".spent")) == ["0 spent"] and tab.count(css(".earned")) == 3
  expect tab.has_text(css(".peeks"), "3 peeks left") and tab.count(css(".report")) == 0
}

test "a win against the old secret starts afresh, and a win elsewhere is kept" {
  tab = desk.open("/?level=gentle&no=1", saved: text_of([won_fiendish, solved_gentle]))
  expect tab.is_visible("You worked it out") and tab.texts(css(".spent")) == ["1 spent"]
  expect not says_replaced(tab)

  tab.visit("/?level=fiendish&no=28")
  expect_afresh(tab)
  expect says_replaced(tab)
  feed(tab, "0001")
  expect not says_replaced(tab)
  tab.reload()
  expect not says_replaced(tab)
  expect tab.texts(css(".fed")) == ["0001"] and tab.texts(css(".spent")) == ["1 spent"]
}

test "a game that was given up starts afresh, under either name and after a move elsewhere" {
  tab = desk.open("/", saved: text_of([given_up_tricky]), key: each(games_key, "progress"))
  if each(false, true) { feed(tab, "3524") }
  tab.visit("/?level=tricky&no=82")
  expect_afresh(tab)
  expect says_replaced(tab)

  click_each(tab, ["Halve", "Add start", "Add reverse", "Guess this recipe"])
  tab.reload()
  expect tab.is_visible("You worked it out") and tab.count(css(".earned")) == 3
}

test "a player who had no game on a replaced machine isn't told of it" {
  tab = open_tab("/?level=tricky&no=82")
  expect not says_replaced(tab)
  click_each(tab, ["Give up", "Break them"])
  tab.reload()
  expect not says_replaced(tab) and tab.count(css(".step")) == 3
}

test "the line stays until that machine is fed or has a step picked, and then stays away" {
  tab = desk.open("/?level=fiendish&no=28", saved: text_of([won_fiendish, given_up_tricky]))
  feed(tab, "not a number")
  click_each(tab, ["Give up", "Break them", "Clear"])
  tab.reload()
  expect says_replaced(tab)

  click_each(tab, ["Double", "Clear"])
  tab.reload()
  expect not says_replaced(tab)
  tab.visit("/?level=tricky&no=82")
  expect says_replaced(tab)
}

test "the machines on either side of a replaced one keep their games" {
  (level, serial) = each(("tricky", 81), ("tricky", 83), ("fiendish", 29), ("fiendish", 82))
  text = text_of([game_save("{level}-{serial}", `{"fed":[12]}`)])
  tab = desk.open("/?level={level}&no={serial}", saved: text)
  expect tab.texts(css(".fed")) == ["0012"] and not says_replaced(tab)
}

test "a tab that's left open on an earlier version shares no game with a replacement" {
  tab = open_tab("/?level=fiendish&no=28")
  feed(tab, "0001")
  saved = tab.stored(:local, games_key) else panic("nothing was saved")
  expect not saved.contains(`"fiendish-28"`)

  tab.store(:local, games_key, text_of([won_fiendish] + saves_in(saved)))
  expect tab.texts(css(".fed")) == ["0001"] and tab.texts(css(".spent")) == ["1 spent"]
}

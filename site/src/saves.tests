import test_tabs { css, open_blank_tab, open_tab }
import ./player { click_each, feed }
import ./saved_text { Save, game_save, games_key, solved_gentle, text_of }

with test_tabs

test "a move is made on top of another tab's, even before this one has heard of it" {
  tab = open_tab("/")
  feed(tab, "4")
  text = text_of([game_save("warm_up-1", `{"fed":[4,1,2,3],"peeked":[1,2,3]}`), solved_gentle])
  tab.store(:local, games_key, text, is_heard: false)
  tab.click("Peek at 0004")
  expect tab.texts(css(".first-turn")) == ["→ 2997", "→ 1998", "→ 0999", "hidden"]
  expect tab.texts(css(".spent")) == ["34 spent"]
  tab.click("Gentle")
  expect tab.is_visible("You worked it out")
}

test "a game can be played to its end when nothing can be saved" {
  tab = open_tab("/")
  tab.set_storage_full(true)
  feed(tab, "3524")
  click_each(tab, ["Give up", "Break them"])
  expect tab.texts(css(".step b")) == ["Sort down", "Subtract reverse"]
  tab.click("Guess this recipe")
  expect tab.is_visible("Seals broken") and tab.texts(css(".spent")) == ["1 spent"]
}

test "a game outlasts the saves of another page on the same site" {
  tab = open_tab("/?level=tricky&no=7")
  feed(tab, "3524")
  tab.store(:local, "progress", `{"chapter":3}`)
  tab.store(:local, "bookmarks", `["page 12"]`)
  tab.visit("/")
  expect tab.address() == "/?level=tricky&no=7" and tab.texts(css(".fed")) == ["3524"]
}

// All of a site's pages share its storage, and this one may be served from any folder.
test "the page saves only under its own name" {
  set_time_limit(120s)
  tab = open_tab("/")
  feed(tab, "3524")
  click_each(tab, ["Peek at 3524", "Add reverse", "Guess this recipe", "Give up", "Break them"])
  click_each(tab, ["Guess this recipe", "Next machine"])
  tab.run_random_steps(20)

  // Stet keeps a few things of its own there.
  keys = tab.stored_keys(:local).filter(key => not key.starts_with("stet"))
  expect not keys.is_empty()
  expect keys.filter(key => not key.starts_with("where-the-digits-settle/")) == []
}

test "the games and the place that an earlier version saved are brought across" {
  text = text_of([
    Save { name: "warm_up-1", progress: "7" },
    Save { name: "tricky-7", progress: `{"game":{"fed":[12]},"draft":[]}` },
    solved_gentle,
  ])

  place = `{"level":"tricky","serials":{"tricky":7}}`
  tab = open_blank_tab()
  tab.store(:local, "progress", text)
  tab.store(:local, "bookmarks", place)
  tab.visit("/")
  expect tab.address() == "/?level=tricky&no=7" and tab.texts(css(".fed")) == ["0012"]
  feed(tab, "34")
  expect tab.stored(:local, "progress") == text and tab.stored(:local, "bookmarks") == place

  for key in ["progress", "bookmarks"] { tab.store(:local, key, none) }
  tab.visit("/")
  expect tab.texts(css(".fed")) == ["0034", "0012"]
  tab.click("Gentle")
  expect tab.is_visible("You worked it out")
}

test "a notebook that's emptied from elsewhere is redrawn without a fault" {
  tab = open_tab("/")
  for typed in ["3524", "7777"] { feed(tab, typed) }
  tab.store(:local, games_key, `{"warm_up-1":{"game":{"fed":[7777]}}}`)
  expect tab.texts(css(".verdict")) == ["7777 reaches loop A in 1 turn"]
  tab.store(:local, games_key, none)
  expect tab.is_visible("Waiting for a number") and tab.count(css(".fed")) == 0
}

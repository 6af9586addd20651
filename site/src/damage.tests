// Saved text that can't be read: what's lost, what's kept, and what the player is told.
import random
import test_tabs { BrowserTab, css, open_tab }
import ./player { feed, listed, open_list }
import ./saved_text { Save, game_save, games_key, saves_in, solved_gentle, text_of }
import ./screens { desk }

with test_tabs

const fed_twice = game_save("warm_up-1", `{"fed":[1,1]}`)
const cut_short = `{"gentle-1":{"ga`

fn warns(tab: BrowserTab) -> Bool { tab.has_text(css("body"), "couldn't be read") }

test "a damaged game starts afresh, and the others are kept" {
  damaged = each(
    `{"game":{"fed":[1,1]}}`,
    `{"game":{"fed":[10000]}}`,
    `{"game":{"fed":[1,2,3,4],"peeked":[1,2,3,4]}}`,
    `{"game":{"fed":[1],"misses":[["triple"]]}}`,
    `7`,
  )

  text = text_of([Save { name: "warm_up-1", progress: damaged }, solved_gentle])
  tab = desk.open("/?level=gentle&no=1", saved: text)
  expect tab.is_visible("You worked it out") and tab.texts(css(".spent")) == ["1 spent"]

  tab.click("Warm-up")
  expect tab.texts(css(".spent")) == ["0 spent"]
  feed(tab, "3524")
  tab.reload()
  expect tab.texts(css(".fed")) == ["3524"]
  tab.click("Gentle")
  expect tab.is_visible("You worked it out") and tab.texts(css(".spent")) == ["1 spent"]
  expect tab.stored(:local, "{games_key}.replaced") == text
}

test "text that holds no games is set aside, and play goes on" {
  text = each(`{"gentle-1":{"ga`, "[1]")
  tab = desk.open("/", saved: text)
  feed(tab, "3524")
  tab.reload()
  expect tab.texts(css(".fed")) == ["3524"] and tab.stored(:local, "{games_key}.unread") == text
}

test "a saved game that breaks the rules is started afresh" {
  tab = open_tab("/")
  feed(tab, "1")
  saved = tab.stored(:local, games_key) else panic("nothing was saved")
  tab.store(:local, games_key, saved.replace(`"peeked":[]`, `"peeked":[1,2,3,4]`))
  tab.reload()
  expect tab.texts(css(".spent")) == ["0 spent"]
}

test "a saved game with four peeks and looks can't be read, even if some would be dropped" {
  game = `{"fed":[1234],"peeked":[1234],`
    + `"looked":[{"number":1234,"place":2},{"number":1234,"place":3},{"number":3524,"place":1}]}`
  tab = desk.open("/?level=tricky&no=1", saved: text_of([game_save("tricky-1", game)]))
  expect tab.texts(css(".spent")) == ["0 spent"] and tab.count(css(".seen")) == 0
  expect tab.texts(css(".peeks")) == ["3 peeks left, at 10 coins each"]
  expect tab.texts(css(".damage p")) == ["A saved game couldn't be read, so it starts afresh."]
}

test "a game that can't be read is reported on another machine, until that's dismissed" {
  tab = desk.open("/?level=gentle&no=1", saved: text_of([solved_gentle, fed_twice]))
  expect tab.is_visible("You worked it out")
  expect tab.has_text(css("body"), "A saved game couldn't be read")

  tab.click("Dismiss")
  expect not warns(tab)
  tab.reload()
  expect not warns(tab) and tab.is_visible("You worked it out")
  tab.click("Warm-up")
  expect not warns(tab) and tab.texts(css(".spent")) == ["0 spent"]
}

test "text that can't be read at all is reported, and play goes on" {
  tab = desk.open("/", saved: cut_short)
  expect tab.has_text(css("body"), "Your saved games couldn't be read")
  feed(tab, "3524")
  expect tab.texts(css(".fed")) == ["3524"] and warns(tab)
}

test "nothing is reported on a first visit, or when all the games can be read" {
  tab = open_tab("/")
  expect not warns(tab)
  feed(tab, "3524")
  tab.reload()
  expect not warns(tab)
}

test "a report outlasts moves and reloads until it's dismissed, in every tab" {
  key = each(games_key, "progress")
  tab = desk.open("/", saved: each(cut_short, text_of([fed_twice])), key: key)
  other = open_tab("/?level=gentle&no=2")
  feed(tab, "3524")
  feed(other, "1")
  tab.reload()
  expect warns(tab) and warns(other)

  other.click("Dismiss")
  expect not warns(tab) and not warns(other)
  feed(tab, "1")
  tab.reload()
  expect not warns(tab) and tab.texts(css(".fed")) == ["0001", "3524"]
}

test "dismissing changes no saved game, and a move doesn't bring the report back" {
  (text, key) = (each(cut_short, text_of([fed_twice])), each(games_key, "progress"))
  tab = desk.open("/", saved: text, key: key)
  tab.click("Dismiss")
  tab.reload()
  expect not warns(tab) and tab.stored(:local, key) == text
  feed(tab, "3524")
  tab.reload()
  expect not warns(tab)
}

test "a dismissal covers the same damage beside other games, and no new damage" {
  tab = desk.open("/", saved: text_of([fed_twice]))
  tab.click("Dismiss")
  tab.store(:local, games_key, text_of([solved_gentle, fed_twice]))
  expect not warns(tab)

  tab.store(:local, games_key, `{"gentle-2":7}`)
  expect tab.is_visible("A saved game couldn't be read, so it starts afresh.")
  tab.click("Dismiss")
  tab.store(:local, games_key, `{"gentle-2":7,"gentle-3":7}`)
  expect tab.is_visible("2 saved games couldn't be read, so they start afresh.")
}

test "losing the games that were saved since a dismissal is new damage, though it looks the same" {
  tab = desk.open("/", saved: cut_short)
  tab.click("Dismiss")
  feed(tab, "3524")
  tab.store(:local, games_key, cut_short)
  expect warns(tab)
}

test "damage that a tab first meets as it saves is reported" {
  tab = open_tab("/")
  feed(tab, "1")
  tab.store(:local, games_key, text_of([fed_twice]), is_heard: false)
  feed(tab, "2")
  expect tab.texts(css(".fed")) == ["0002"] and warns(tab)
}

test "a report can be dismissed when nothing can be saved" {
  tab = desk.open("/", saved: cut_short)
  tab.set_storage_full(true)
  if each(false, true) { feed(tab, "1") }
  tab.click(css(".damage button"))  // Stet's notice of the failed save has a Dismiss too.
  feed(tab, "3524")
  expect not warns(tab) and tab.texts(css(".fed")).has("3524")
}

test "what another page saved as progress isn't taken for a damaged game" {
  chapter = Save { name: "chapter", progress: "3" }
  text = each(text_of([chapter]), "chapter 3", "[1]", text_of([chapter, solved_gentle]))
  expect not warns(desk.open("/", saved: text, key: "progress"))
}

test "damage under the earlier name isn't reported once the games are read from the new one" {
  tab = desk.open("/", saved: text_of([solved_gentle]))
  tab.store(:local, "progress", cut_short)
  tab.reload()
  expect not warns(tab)
}

test "a game that's read in spite of a false win or an unknown field isn't reported" {
  progress = each(`{"game":{"fed":[12],"answer":["double"]}}`, `{"game":{"fed":[12]},"later":1}`)
  tab = desk.open("/", saved: text_of([Save { name: "warm_up-1", progress }]))
  expect tab.texts(css(".fed")) == ["0012"] and not warns(tab)
}

// Each of these games has 12 coins spent.
const played_levels: List<Str> = ["warm_up", "gentle", "tricky"]
const played = `{"game":{"fed":[12,34],"peeked":[12]},"draft":["rotate"]}`

type Harm = nothing | cut_off | lost_mark | bad_number | bad_step | no_record

fn saved_with(harm: Harm, edit rng: random.Rng) -> Text {
  spoiled = match harm {
    :bad_number => played.replace("34", ["12", "10000", "-1", "null"][rng.below(4)])
    :bad_step => played.replace("rotate", "triple")
    :no_record => "{["7", "null", `"lost"`][rng.below(3)]}"
    else => "{played}"
  }

  victim = played_levels[rng.below(played_levels.size)]
  text = text_of(played_levels.map(level => Save {
    name: "{level}-1",
    progress: if level == victim { spoiled } else { played },
  }))

  // The first name is left whole, or the text under the earlier key could be any page's.
  at = 12 + rng.below(text.size - 12)
  mark = text.bytes.skip(at, ascii_set_where(c => c is 'a'..='z' | '0'..='9' | '_' | '-' | ','))
  match harm {
    :cut_off => text[..at]
    :lost_mark => text[..mark] + text[mark + 1..]
    else => text
  }
}

test "whatever the damage, each machine's page warns of it just when a game has gone" {
  set_time_limit(120s)
  (harm, key) = (Harm.all[each(0..Harm.all.size)], each(games_key, "progress"))
  var rng = random.new(each(1, 2, 3))
  tab = desk.open("/", saved: saved_with(harm, edit rng), key: key)

  var kept = 0, warnings = 0
  for level in played_levels {
    tab.visit("/?level={level}&no=1")
    if tab.texts(css(".spent")) == ["12 spent"] { kept += 1 }
    if warns(tab) { warnings += 1 }
  }

  expect (kept == 3) == (harm == :nothing)
  expect warnings == (if kept == 3 { 0 } else { 3 })
}

test "one move sets a damaged game aside and deletes a replaced one, and only the report stays" {
  text = text_of([
    game_save("tricky-82", `{"fed":[1]}`),
    game_save("gentle-2", `{"fed":[1,1]}`),
    game_save("gentle-3", `{"fed":[7]}`),
  ])

  tab = desk.open("/?level=tricky&no=82", saved: text)
  expect tab.texts(css(".spent")) == ["0 spent"] and tab.count(css(".note")) == 2
  expect warns(tab) and tab.is_visible("This machine was replaced.")

  feed(tab, "1234")
  tab.reload()
  expect tab.texts(css(".note p")) == ["A saved game couldn't be read, so it starts afresh."]
  expect tab.count(css(".note")) == 1
  expect saves_in(tab.stored(:local, games_key)).map(save => save.name).sorted()
    == ["gentle-3", "tricky-82-replacement"]

  tab.click("Dismiss")
  tab.reload()
  expect tab.count(css(".note")) == 0
  open_list(tab)
  expect listed(tab)[1..] == [
    "Gentle No. 3 | 1 spent | Unsolved | Sealed until it's solved or given up",
    "Tricky No. 82 | 1 spent | Unsolved | Sealed until it's solved or given up",
  ]
}

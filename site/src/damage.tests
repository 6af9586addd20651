import random
import test_tabs { BrowserTab, css, open_tab }
import ./player { feed, games_key, open_saved, solved_gentle }

with test_tabs

const fed_twice = `"warm_up-1":{"game":{"fed":[1,1]}}`
const cut_short = `{"gentle-1":{"ga`

fn warns(tab: BrowserTab) -> Bool { tab.has_text(css("body"), "couldn't be read") }

test "a game that can't be read is reported on another machine, until that's dismissed" {
  tab = open_saved("/?level=gentle&no=1", "\{{solved_gentle},{fed_twice}}")
  expect tab.is_visible("You worked it out")
  expect tab.has_text(css("body"), "A saved game couldn't be read")

  tab.click("Dismiss")
  expect not warns(tab)
  tab.reload()
  expect not warns(tab) and tab.is_visible("You worked it out")
  tab.click("Warm-up")
  expect not warns(tab) and tab.texts(css(".spent")) == ["0 spent"]
}

test "text that can't be read at all is reported, and play goes on" {
  tab = open_saved("/", cut_short)
  expect tab.has_text(css("body"), "Your saved games couldn't be read")
  feed(tab, "3524")
  expect tab.texts(css(".fed")) == ["3524"] and warns(tab)
}

test "nothing is reported on a first visit, or when all the games can be read" {
  tab = open_tab("/")
  expect not warns(tab)
  feed(tab, "3524")
  tab.reload()
  expect not warns(tab)
}

// Each of these games has 12 coins spent.
const played_levels: List<Str> = ["warm_up", "gentle", "tricky"]
const played = `{"game":{"fed":[12,34],"peeked":[12]},"draft":["rotate"]}`

type Harm = nothing | cut_off | lost_mark | bad_number | bad_step | no_record

fn saved_with(harm: Harm, edit rng: random.Rng) -> Text {
  spoiled = match harm {
    :bad_number => played.replace("34", ["12", "10000", "-1", "null"][rng.below(4)])
    :bad_step => played.replace("rotate", "triple")
    :no_record => "{["7", "null", `"lost"`][rng.below(3)]}"
    else => "{played}"
  }

  victim = played_levels[rng.below(played_levels.size)]
  entries =
    played_levels.map(level => "\"{level}-1\":{if level == victim { spoiled } else { "{played}" }}")
  text = "\{{entries.join(",")}}"

  // The first name is left whole, or the text under the earlier key could be any page's.
  at = 12 + rng.below(text.size - 12)
  mark = text.bytes.skip(at, ascii_set_where(c => c is 'a'..='z' | '0'..='9' | '_' | '-' | ','))
  match harm {
    :cut_off => text[..at]
    :lost_mark => text[..mark] + text[mark + 1..]
    else => text
  }
}

test "whatever the damage, each machine's page warns of it just when a game has gone" {
  set_time_limit(120s)
  (harm, key) = (Harm.all[each(0..Harm.all.size)], each(games_key, "progress"))
  var rng = random.new(each(1, 2, 3))
  tab = open_saved("/", saved_with(harm, edit rng), key: key)

  var kept = 0, warnings = 0
  for level in played_levels {
    tab.visit("/?level={level}&no=1")
    if tab.texts(css(".spent")) == ["12 spent"] { kept += 1 }
    if warns(tab) { warnings += 1 }
  }

  expect (kept == 3) == (harm == :nothing)
  expect warnings == (if kept == 3 { 0 } else { 3 })
}

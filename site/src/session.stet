// The machine that's on the page, and the player's game with it, which is saved at each move.
import json { Json }
import storage
import ./address
import ./catalog { outdated_name, saved_name }
import ./clue { Clue, known_turns, loops_found }
import ./damage { Warning, damage_in }
import ./digits { Number }
import ./game { Game }
import ./history { Entry, Verdict }
import ./look { Spot }
import ./machine { invent }
import ./recipe { Recipe }
import ./steps { Step }

// `draft` is the recipe that the player is building.
data Progress { game: Game = Game(), draft: Recipe = [] }
Progress is Json

const saved_key = "where-the-digits-settle/progress"

// Earlier versions saved under a name that another page on the site could use too. That's only
// read, and the first move brings its games across.
const earlier_key = "progress"

live earlier = storage.slot(earlier_key, Map<Text, Progress>(), from_text: read_entries)

// Each machine that's been touched has an entry, under its name.
live saved = storage.slot(saved_key, @earlier.value, from_text: read_entries)

live entry_name = saved_name(address.level, address.serial)
live progress = @saved.value.get(@entry_name) else Progress {}

// Every saved game by its name, before it's been checked.
pub fn games() -> Map<Text, Game> { Map.of(@saved.value.keys(), name => (name, @saved.value[name].game)) }

// Whether there's still a game that was about this machine's earlier secret.
pub live has_outdated_game =
  outdated_name(address.level, address.serial) is some(name) and @saved.value.has(name)

// `decode_saved` has the compiler go on checking that old games can be read.
fn read_entries(text: Str) -> Map<Text, Progress>? {
  json.decode_saved<Map<Text, Progress>>(text) catch _ { return salvage(text) }
}

// Reads each entry by itself, so that a damaged one doesn't take the others with it.
fn salvage(text: Str) -> Map<Text, Progress>? {
  var entries = Map<Text, Progress>()
  for name, raw in try json.try_decode<Map<Text, json.RawJson>>(text) {
    if read_entry(raw.text()) is some(entry) { entries[name] = entry }
  }

  entries
}

fn read_entry(text: Str) -> Progress? { json.try_decode<Progress>(text) }

// The same two texts as they stand, with whatever `read_entries` leaves out. They're only read.
live earlier_text = storage.slot(earlier_key, "", from_text: as_written)
live saved_text = storage.slot(saved_key, "", from_text: as_written)

fn as_written(text: Str) -> Text? { text }

live damage = damage_in(
  @saved_text.found else @earlier_text.value,
  is_shared: @saved_text.found is none,
  can_read: entry => read_entry(entry) is not none,
)

live warning = storage.slot("where-the-digits-settle/warning", Warning {})

pub live damage_to_report = @warning.value.due(@damage)

pub fn dismiss_damage() { @warning.set(Warning { dismissed: @damage }) }

// The machine is private to this file, and package.stet lets no other file make one. So a view
// can't show more of it than the game allows.
live machine = invent(address.level, address.serial)

// This doesn't follow the draft, so building a recipe doesn't have the game checked again.
live saved_game = @progress.game

pub live game = @saved_game.checked(@machine)
pub live draft = @machine.buildable(@progress.draft)
pub live tray = @machine.tray
pub live clues = @game.clues(@machine)
pub live loops = loops_found(@clues)
pub live known = known_turns(@clues)
pub live looks = @game.looks(@machine)
pub live revealed = @game.revealed(@machine)
pub live last_miss = @game.last_miss(@machine)

// The position of a clue's loop among those that have been found.
pub fn loop_index(clue: Clue) -> Size {
  @loops.find(clue.fate.cycle) else panic("the clue isn't from this game")
}

// A save sets any damage aside, so a report that hasn't been dismissed is kept for the player.
fn save(make_change: pure fn(edit Map<Text, Progress>)) {
  @saved_text.read_again()
  (before, due) = (@damage, @damage_to_report)
  @saved.change(make_change)
  if before is none { return }
  @saved_text.read_again()
  if @damage is none { @warning.set(Warning { set_aside: due }) }
}

fn change(make_change: pure fn(edit Progress)) {
  name = @entry_name
  save(all => make_change(edit all.get_or_insert(name, Progress {})))
}

fn drop_outdated_game() {
  name = outdated_name(address.level, address.serial) else return
  if @has_outdated_game { save(all => _ = all.swap_remove(name)) }
}

// A move is made on the newest saved game, which another tab may have written, so that's checked
// too.
fn play(make_move: pure fn(edit Game)) {
  current = @machine
  change(it => {
    it.game = it.game.checked(current)
    make_move(edit it.game)
  })
}

pub fn feed(number: Number) {
  play(it => it.feed(number))
  drop_outdated_game()
}

pub fn peek(clue: Clue) { play(it => it.peek(clue)) }

pub fn can_look(spot: Spot) -> Bool { @game.can_look(@machine, spot) }

pub fn look(spot: Spot) {
  current = @machine
  play(it => it.look(current, spot))
}

pub fn guess() {
  (current, recipe) = (@machine, @draft)
  play(it => it.guess(current, recipe))
}

// The secret is put on the bench, where the player can watch it work.
pub fn give_up() {
  play(it => it.give_up())
  if @revealed is some(secret) { set_draft(secret) }
}

pub fn set_draft(steps: [Step]) { change(it => it.draft = steps) }

pub fn toggle(step: Step) {
  set_draft(if @draft.has(step) { @draft.filter(other => other != step) } else { @draft + [step] })
  drop_outdated_game()
}

// Checks saved games against their machines, for My machines. package.stet keeps this from the
// views, which could otherwise ask about a made-up game.
pub fn judge_all(entries: [Entry]) -> List<Verdict> {
  entries.map(entry => entry.judge(invent(entry.level, entry.serial)))
}

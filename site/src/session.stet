// The machine that's on the page, and the player's game with it, which is saved at each move.
import json { Json }
import storage
import ./address
import ./clue { Clue, loops_found }
import ./digits { Number }
import ./game { Game }
import ./machine { invent }
import ./recipe { Recipe }
import ./replaced { was_replaced }
import ./steps { Step }

// `draft` is the recipe that the player is building.
data Progress { game: Game = Game(), draft: Recipe = [] }
Progress is Json

// Earlier versions saved under a name that another page on the site could use too. That's only
// read, and the first move brings its games across.
live earlier = storage.slot("progress", Map<Text, Progress>(), from_text: read_entries)

// Each machine that's been touched has an entry, under its name.
live saved =
  storage.slot("where-the-digits-settle/progress", @earlier.value, from_text: read_entries)

// A replaced machine's entry has a new name, so that no version of the page, even in a tab that was
// left open, shows a game against a secret that it wasn't about.
live is_replaced = was_replaced(address.level, address.serial)
live entry_name = if @is_replaced { "{address.name}-replacement" } else { address.name }

live progress = @saved.value.get(@entry_name) else Progress {}

// Whether there's still a game that was about this machine's earlier secret.
pub live has_outdated_game = @is_replaced and @saved.value.has(address.name)

// `decode_saved` has the compiler go on checking that old games can be read.
fn read_entries(text: Str) -> Map<Text, Progress>? {
  json.decode_saved<Map<Text, Progress>>(text) catch _ { return salvage(text) }
}

// Reads each entry by itself, so that a damaged one doesn't take the others with it.
fn salvage(text: Str) -> Map<Text, Progress>? {
  var entries = Map<Text, Progress>()
  for name, raw in try json.try_decode<Map<Text, json.RawJson>>(text) {
    if json.try_decode<Progress>(raw.text()) is some(entry) { entries[name] = entry }
  }

  entries
}

// The machine is private to this file, and package.stet lets no other file make one. So a view
// can't show more of it than the game allows.
live machine = invent(address.level, address.serial)

// This doesn't follow the draft, so building a recipe doesn't have the game checked again.
live saved_game = @progress.game

pub live game = @saved_game.checked(@machine)
pub live draft = @machine.buildable(@progress.draft)
pub live tray = @machine.tray
pub live clues = @game.clues(@machine)
pub live loops = loops_found(@clues)
pub live revealed = @game.revealed(@machine)
pub live last_miss = @game.last_miss(@machine)

// The position of a clue's loop among those that have been found.
pub fn loop_index(clue: Clue) -> Size {
  @loops.find(clue.fate.cycle) else panic("the clue isn't from this game")
}

fn change(make_change: pure fn(edit Progress)) {
  name = @entry_name
  @saved.change(all => make_change(edit all.get_or_insert(name, Progress {})))
}

fn drop_outdated_game() {
  name = address.name
  if @has_outdated_game { @saved.change(all => _ = all.swap_remove(name)) }
}

// A move is made on the newest saved game, which another tab may have written, so that's checked
// too.
fn play(make_move: pure fn(edit Game)) {
  current = @machine
  change(it => {
    it.game = it.game.checked(current)
    make_move(edit it.game)
  })
}

pub fn feed(number: Number) {
  play(it => it.feed(number))
  drop_outdated_game()
}

pub fn peek(clue: Clue) { play(it => it.peek(clue)) }

pub fn guess() {
  (current, recipe) = (@machine, @draft)
  play(it => it.guess(current, recipe))
}

// The secret is put on the bench, where the player can watch it work.
pub fn give_up() {
  play(it => it.give_up())
  if @revealed is some(secret) { set_draft(secret) }
}

pub fn set_draft(steps: [Step]) { change(it => it.draft = steps) }

pub fn toggle(step: Step) {
  set_draft(if @draft.has(step) { @draft.filter(other => other != step) } else { @draft + [step] })
  drop_outdated_game()
}

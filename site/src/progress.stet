// What's saved for each machine, where it's kept, and how it's read back.
import json { Json }
import ./game { Game }
import ./recipe { Recipe }

// The text under this key has a Progress for each machine that's been touched, by its saved name.
pub const saved_key = "where-the-digits-settle/progress"

// Earlier versions saved under a key that another page on the site could use too. That's only
// read, and the first move brings its games across.
pub const earlier_key = "progress"

// `draft` is the recipe that the player is building.
pub data Progress { game: Game = Game(), draft: Recipe = [] }
pub Progress is Json

pub fn read_progress(text: Str) -> Progress? { json.try_decode<Progress>(text) }

// `decode_saved` has the compiler go on checking that old games can be read.
pub fn read_all(text: Str) -> Map<Text, Progress>? {
  json.decode_saved<Map<Text, Progress>>(text) catch _ { return salvage(text) }
}

// Reads each machine's progress by itself, so that a damaged one doesn't take the others with it.
fn salvage(text: Str) -> Map<Text, Progress>? {
  var all = Map<Text, Progress>()
  for name, raw in try json.try_decode<Map<Text, json.RawJson>>(text) {
    if read_progress(raw.text()) is some(progress) { all[name] = progress }
  }

  all
}

// Finding what can't be read in the saved text, and whether the player still has to be told.
import crc { crc32 }
import json { Json }
import ./catalog { name_prefix }
import ./machine { Level }
import ./progress { read_progress }

// The checksum is of just what can't be read, and tells this damage from any other.
pub type Damage = games(count: Int, checksum: u32) | whole_text(checksum: u32)
pub Damage is Json

// If `is_shared`, another page on the site may have saved the text. Then only what names a machine
// is taken for a game.
pub fn damage_in(text: Str, is_shared: Bool) -> Damage? {
  members = json.try_decode<Map<Text, json.RawJson>>(text) else {
    if is_shared and not Level.all.any(level => text.contains("\"{name_prefix(level)}")) {
      return none
    }

    return Damage.whole_text(crc32(0, text))
  }

  var count = 0, checksum: u32 = 0
  for name, raw in members {
    is_game = not is_shared or Level.all.any(level => name.starts_with(name_prefix(level)))
    if is_game and read_progress(raw.text()) is none {
      count += 1
      checksum = crc32(checksum, "{name}:{raw.text()}")
    }
  }

  if count > 0 { Damage.games(count, checksum) } else { none }
}

// `set_aside` is damage that a save took out of the text before the player had dismissed it.
pub data Warning { dismissed: Damage? = none, set_aside: Damage? = none }
pub Warning is Json

// What the page has to report, given the damage that's in the text now.
pub fn Warning.due(self, present: Damage?) -> Damage? {
  if present is not none and present != @dismissed { present } else { @set_aside }
}

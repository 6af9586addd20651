// Saved text for the page tests to share. It's written without the page's own types, so that a test
// can save what an earlier version did, or what no version would.
import json { RawJson }

pub const games_key = "where-the-digits-settle/progress"

// One machine's part of the text. `progress` is JSON, and needn't be a game.
pub data Save { name: Text, progress: Text }

// The save of a machine that has this game, and nothing on its bench.
pub fn game_save(name: Str, game: Str) -> Save {
  Save { name, progress: json.fill(`{"game":?}`, raw(game)) }
}

pub const solved_gentle = game_save("gentle-1", `{"fed":[1234],"answer":["take_reverse","rotate"]}`)

pub fn text_of(saves: [Save]) -> Text {
  json.encode(Map.of(saves, save => (save.name, raw(save.progress))))
}

pub fn saves_in(text: Str?) -> List<Save> {
  saved = text else panic("nothing was saved")
  members = json.try_decode<Map<Text, RawJson>>(saved) else panic("the text can't be read")
  members.map((name, progress) => Save { name, progress: progress.text() })
}

fn raw(text: Str) -> RawJson { RawJson.read_json(text) else panic("that isn't JSON") }

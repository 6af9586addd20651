import json
import ./machine { invent }

fn read_game(text: Str) -> Game { json.try_decode<Game>(text) else panic("that isn't a game") }

// The secret is Subtract reverse, Rotate, and par is 15.
fn gentle_one(text: Str) -> SavedGame {
  SavedGame { level: :gentle, serial: 1, game: read_game(text) }
}

fn standing_of(text: Str) -> Standing? { gentle_one(text).judge(invent(:gentle, 1)).standing }

fn listed(names: [Str]) -> List<Text> {
  games = Map.of(names, name => ("{name}", read_game(`{"fed":[1]}`)))
  played_games(games).map(saved => "{saved.level.title} {saved.serial}")
}

test "machines go by level, and then by rising number" {
  names: List<Str> = [
    "fiendish-9999", "tricky-10", "gentle-26", "tricky-9", "warm_up-1", "tricky-82-replacement",
  ]
  expect listed(names)
    == ["Warm-up 1", "Gentle 26", "Tricky 9", "Tricky 10", "Tricky 82", "Fiendish 9999"]
}

test "a game that no machine's page would read isn't listed" {
  name = each(
    "tricky-82",
    "tricky-81-replacement",
    "tricky-01",
    "tricky-+1",
    "tricky-0",
    "tricky-10000",
    "warm_up-2",
    "Tricky-1",
    "chapter",
    "",
  )

  expect listed([name]) == []
}

test "a coin, a guess or giving up counts as playing, and a false win doesn't" {
  expect played_games(Map.of([Game()], game => ("gentle-1", game))) == []
  expect standing_of(`{"answer":["rotate"]}`) is none
  expect standing_of(`{"misses":[["take_reverse","rotate"]]}`) is none
  expect standing_of(`{"looked":[{"number":5,"place":1}]}`) is none
  expect standing_of(`{"misses":[["rotate"]]}`)?.spent == 5
  expect standing_of(`{"answer":["take_reverse","rotate"]}`)?.stars == 3
  expect standing_of(`{"has_given_up":true}`)?.spent == 0
}

test "the main loop stays sealed until the machine is solved or given up" {
  sealed = Standing { spent: 1, stars: none, main_loop: none }
  expect standing_of(each(`{"fed":[928]}`, `{"fed":[928],"answer":["rotate"]}`)) == sealed

  main_loop = Basin { cycle: [928, 6382, 5463, 8181, 3636, 2737, 3655], size: 3290 }
  expect standing_of(`{"fed":[1],"has_given_up":true}`) == Standing { ..sealed, main_loop }
  expect standing_of(`{"fed":[1],"answer":["take_reverse","rotate"]}`)
    == Standing { spent: 1, stars: 3, main_loop }
}

test "a verdict on an earlier state of a game is never shown, nor counted" {
  won = gentle_one(`{"fed":[1],"answer":["take_reverse","rotate"]}`)
  var verdicts: Verdicts = Map()
  verdicts[(:gentle, 1)] = won.judge(invent(:gentle, 1))
  expect totals_of(lines_of([won], verdicts)) == Totals { solved: 1, stars: 3 }

  lines = lines_of([gentle_one(`{"fed":[1]}`)], verdicts)
  expect lines == [Line { level: :gentle, serial: 1, standing: none }] and totals_of(lines) is none
  expect lines_of([], verdicts) == [] and totals_of([]) == Totals { solved: 0, stars: 0 }
}

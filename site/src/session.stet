// The machine that's on the page, and the player's game with it, which is saved at each move.
import ./address
import ./clue { Clue, loops_found }
import ./digits { Number }
import ./game { Game }
import ./history { SavedGame, Verdict }
import ./known_turns { known_turns }
import ./look { Spot }
import ./machine { invent }
import ./saves
import ./steps { Step }

// The machine is private to this file, and package.stet lets no other file make one. So a view
// can't show more of it than the game allows.
live machine = invent(address.level, address.serial)

// This doesn't follow the draft, so building a recipe doesn't have the game checked again.
live saved_game = saves.current.game

pub live game = @saved_game.checked(@machine)
pub live draft = @machine.buildable(saves.current.draft)
pub live tray = @machine.tray
pub live clues = @game.clues(@machine)
pub live loops = loops_found(@clues)
pub live known = known_turns(@clues)
pub live looks = @game.looks(@machine)
pub live revealed = @game.revealed(@machine)
pub live last_miss = @game.last_miss(@machine)

// The position of a clue's loop among those that have been found.
pub fn loop_index(clue: Clue) -> Size {
  @loops.find(clue.fate.cycle) else panic("the clue isn't from this game")
}

// A move is made on the newest saved game, which another tab may have written, so that's checked
// too.
fn play(make_move: pure fn(edit Game)) {
  current = @machine
  saves.change(it => {
    it.game = it.game.checked(current)
    make_move(edit it.game)
  })
}

pub fn feed(number: Number) {
  play(it => it.feed(number))
  saves.drop_outdated_game()
}

pub fn peek(clue: Clue) { play(it => it.peek(clue)) }

pub fn can_look(spot: Spot) -> Bool { @game.can_look(@machine, spot) }

pub fn look(spot: Spot) {
  current = @machine
  play(it => it.look(current, spot))
}

pub fn guess() {
  (current, recipe) = (@machine, @draft)
  play(it => it.guess(current, recipe))
}

// The secret is put on the bench, where the player can watch it work.
pub fn give_up() {
  play(it => it.give_up())
  if @revealed is some(secret) { set_draft(secret) }
}

pub fn set_draft(steps: [Step]) { saves.change(it => it.draft = steps) }

pub fn toggle(step: Step) {
  set_draft(if @draft.has(step) { @draft.filter(other => other != step) } else { @draft + [step] })
  saves.drop_outdated_game()
}

// Checks saved games against their machines, for My machines. package.stet keeps this from the
// views, which could otherwise ask about a made-up game.
pub fn judge_all(played: [SavedGame]) -> List<Verdict> {
  played.map(saved => saved.judge(invent(saved.level, saved.serial)))
}

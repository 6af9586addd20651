// The machine that's on the page, and the player's game with it.
import ./clue { Clue, loops_found }
import ./digits { Number }
import ./game { Game }
import ./machine { Level, Serial, invent }
import ./miss { examine }
import ./recipe { Recipe }
import ./steps { Step }

pub live level = Level.warm_up
pub live serial: Serial = 1
pub var game = Game()

// The recipe that the player is building.
pub var draft: Recipe = []

// The machine is private to this file, so a view can't show more of it than the game allows.
live machine = invent(@level, @serial)

pub live tray = @machine.tray
pub live clues = @game.clues(@machine)
pub live loops = loops_found(@clues)
pub live revealed = @game.revealed(@machine)

pub live last_miss = if @game.misses.last() is some(guess) {
  examine(@machine.secret, guess)
} else {
  none
}

pub fn feed(number: Number) { @game.feed(number) }

pub fn peek(clue: Clue) { @game.peek(clue) }

pub fn guess() { @game.guess(@machine, @draft) }

// The secret is put on the bench, where the player can watch it work.
pub fn give_up() {
  @game.give_up()
  set_draft(@machine.secret)
}

// The position of a clue's loop among those that have been found.
pub fn loop_index(clue: Clue) -> Size { @loops.find(clue.fate.cycle) else @loops.size }

pub fn set_draft(steps: [Step]) { @draft = steps }

pub fn toggle(step: Step) {
  set_draft(if @draft.has(step) { @draft.filter(other => other != step) } else { @draft + [step] })
}

// The machine that's on the page, and the player's game with it.
import ./clue
import ./digits { Number }
import ./game { Game }
import ./machine { Level, Serial, invent }

pub live level = Level.warm_up
pub live serial: Serial = 1
pub var game = Game()

// The machine is private to this file, so a view can't show more of it than the game allows.
live machine = invent(@level, @serial)

pub live clues = @game.clues(@machine)
pub live loops = clue.loops_found(@clues)
pub live revealed = @game.revealed(@machine)

pub fn feed(number: Number) { @game.feed(number) }

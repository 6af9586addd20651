// The list of the machines that have been played, as it follows from the saved games.
import fields
import ./catalog { last_serial, saved_name }
import ./flow { Basin, main_basin }
import ./game { Game, agree }
import ./machine { Level, Machine, Serial }

// A game as it was saved, so it has yet to be checked against its machine.
pub data SavedGame { level: Level, serial: Serial, game: Game }

spec fn is_listed(games: Map<Text, Game>, saved: SavedGame) -> Bool {
  (saved.level != :warm_up or saved.serial == 1)
    and games.get(saved_name(saved.level, saved.serial)) == saved.game
    and saved.game.is_played()
}

// By level, and then by number.
spec fn rank(saved: SavedGame) -> Int { 10_000 * Int(saved.level) + saved.serial }

// Each machine is looked up as its own page does it, so a name that no page would read is left out.
pub fn played_games(games: Map<Text, Game>) -> List<SavedGame> {
  claim every saved: SavedGame { result.has(saved) == is_listed(games, saved) }
  claim every i in 1..result.size { rank(result[i - 1]) < rank(result[i]) }

  var played = List<SavedGame>()
  for done, level in Level.all {
    invariant every saved: SavedGame {
      played.has(saved) == (is_listed(games, saved) and Int(saved.level) < done)
    }

    for serial in 1..=last_serial(level) {
      invariant every saved: SavedGame {
        played.has(saved) == (is_listed(games, saved) and rank(saved) < 10_000 * done + serial)
      }

      if games.get(saved_name(level, serial)) is some(game) and game.is_played() {
        played.push(SavedGame { level, serial, game })
      }
    }
  }

  played
}

// `stars` is none until the machine is solved, and `main_loop` while its secret is sealed.
pub data Standing { spent: Int, stars: Int?, main_loop: Basin? }
pub Standing is fields.Fields

// A saved game that's been checked. It has no standing if that left nothing played.
pub type Verdict { pub readonly saved: SavedGame, pub readonly standing: Standing? }

pub fn SavedGame.judge(self, machine: Machine) -> Verdict {
  // This is the game that the machine's own page shows.
  spec shown = @game.checked(machine)
  claim result.saved == self and (result.standing is not none) == shown.is_played()
  claim if result.standing is some(standing) {
    standing.spent == shown.spent()
      and (standing.stars is not none) == shown.is_solved()
      and (if standing.stars is some(stars) { stars == shown.stars(@level.par) })
      and (if shown.revealed(machine) is some(secret) { standing.main_loop == main_basin(secret) })
  }

  // No line gives a free clue, even for a win that was saved falsely.
  claim if result.standing is some(standing) and standing.main_loop is not none {
    @game.has_given_up or (@game.answer is some(answer) and agree(answer, machine.secret()))
  }

  game = @game.checked(machine)
  if not game.is_played() { return Verdict { saved: self, standing: none } }
  standing = Standing {
    spent: game.spent(),
    stars: if game.is_solved() { game.stars(@level.par) } else { none },
    main_loop: game.revealed(machine).map(secret => main_basin(secret)),
  }

  Verdict { saved: self, standing }
}

// The latest verdict on each machine. Inventing a machine is slow, so these are kept.
pub type Verdicts = Map<(Level, Int), Verdict>

// A verdict counts only while its game is still the one that's saved.
pub fn SavedGame.verdict_in(self, verdicts: Verdicts) -> read Verdict? {
  verdict = try verdicts.get((@level, @serial))
  if verdict.saved == self { verdict } else { none }
}

// `standing` is none while the game is being checked.
pub data Line { level: Level, serial: Serial, standing: Standing? }
pub Line is fields.Fields

pub fn lines_of(played: [SavedGame], verdicts: Verdicts) -> List<Line> {
  played.filter_map(saved => saved.line(verdicts))
}

fn SavedGame.line(self, verdicts: Verdicts) -> Line? {
  claim if result is some(line) { line.level == @level and line.serial == @serial }
  claim if verdicts.get((@level, @serial)) is some(verdict) and verdict.saved == self {
    (result is none) == (verdict.standing is none)
      and (if result is some(line) { line.standing == verdict.standing })
  } else {
    result is some(line) and line.standing is none
  }

  verdict = @verdict_in(verdicts)
    else return Line { level: @level, serial: @serial, standing: none }
  Line { level: @level, serial: @serial, standing: try verdict.standing }
}

pub data Totals { solved: Int = 0, stars: Int = 0 }

// There are none until every line has been checked, since they could be too low.
pub fn totals_of(lines: [Line]) -> Totals? {
  claim (result is none) == any line in lines { line.standing is none }
  claim if result is some(totals) {
    totals.solved == lines.count(line => line.standing?.stars is not none)
      and totals.stars == lines.sum(line => line.standing?.stars else 0)
  }

  var totals = Totals {}
  for line in lines {
    standing = try line.standing
    if standing.stars is some(stars) {
      totals.solved += 1
      totals.stars += stars
    }
  }

  totals
}

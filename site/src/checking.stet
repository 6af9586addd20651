// Checking the saved games in workers while My machines is open, and the lines that come of it.
import worker
import ./history { SavedGame, Verdict, Verdicts, lines_of, played_games }
import ./saves
import ./session

// These outlast the list, so that it has only the games that have changed to check next time.
var verdicts: Verdicts = Map()

const batch_size = 4

// The lines of My machines. This lasts only while the list is open, so it adds nothing to a move.
pub helper played_machines() {
  live played = played_games(saves.all_games())
  pub live lines = lines_of(@played, @verdicts)

  // Each game's machine has to be invented again, which for a long history would freeze the page.
  // So workers do that, and stop when the list closes.
  task check_games {
    restart on @played

    _ = await all_of(unchecked(@played).chunks(batch_size).list(), batch => {
      if await worker.run(() => session.judge_all(batch)) is some(judged) { keep(judged) }
    })

    // Any are left only if no worker could be loaded. The page takes input between them.
    for saved in unchecked(@played) {
      await sleep(1ms)
      keep(session.judge_all([saved]))
    }
  }
}

fn unchecked(played: [SavedGame]) -> List<SavedGame> {
  played.filter(saved => saved.verdict_in(@verdicts) is none)
}

fn keep(judged: [Verdict]) {
  for verdict in judged {
    @verdicts[(verdict.saved.level, verdict.saved.serial)] = verdict
  }
}

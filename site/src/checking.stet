// Checking the saved games in workers while My machines is open, and the lines that come of it.
import worker
import ./history { Entry, Verdict, Verdicts, entries_in, lines_of }
import ./saves
import ./session

// These outlast the list, so that it has only the games that have changed to check next time.
var verdicts: Verdicts = Map()

const batch_size = 4

// The lines of My machines. This lasts only while the list is open, so it adds nothing to a move.
pub helper played_machines() {
  live entries = entries_in(saves.all_games())
  pub live lines = lines_of(@entries, @verdicts)

  // Each game's machine has to be invented again, which for a long history would freeze the page.
  // So workers do that, and stop when the list closes.
  task check_games {
    restart on @entries

    _ = await all_of(unchecked(@entries).chunks(batch_size).list(), batch => {
      if await worker.run(() => session.judge_all(batch)) is some(judged) { keep(judged) }
    })

    // Any are left only if no worker could be loaded. The page takes input between them.
    for entry in unchecked(@entries) {
      await sleep(1ms)
      keep(session.judge_all([entry]))
    }
  }
}

fn unchecked(entries: [Entry]) -> List<Entry> {
  entries.filter(entry => entry.verdict_in(@verdicts) is none)
}

fn keep(judged: [Verdict]) {
  for verdict in judged {
    @verdicts[(verdict.entry.level, verdict.entry.serial)] = verdict
  }
}

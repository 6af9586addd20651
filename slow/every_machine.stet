// Invents every numbered machine, to show that each search ends and that no link has changed.
// It takes about three minutes: stet run --release slow/every_machine.stet
import /site/src/machine { Level, invent }
import /site/src/replaced { was_replaced }

data Checksums { kept: u64 = 0, replaced: u64 = 0 }

// `kept` is of the machines as the page first dealt them, and `replaced` is of the 261 that it has
// dealt anew. Never remake either.
const dealt = Checksums { kept: 7358569048232594635, replaced: 14073320362595993420 }

fn main() -> u8 {
  var found = Checksums {}
  for level in [Level.gentle, Level.tricky, Level.fiendish] {
    for serial in 1..=9999 {
      machine = invent(level, serial)
      edit checksum = if was_replaced(level, serial) { found.replaced } else { found.kept }
      for step in machine.secret() + machine.tray {
        checksum = checksum *% 1_000_003 +% u64(Int(step))
      }
    }
  }

  Console.print("The kept machines give {found.kept}, and should give {dealt.kept}.")
  Console.print("The replaced machines give {found.replaced}, and should give {dealt.replaced}.")
  if found == dealt { 0 } else { 1 }
}

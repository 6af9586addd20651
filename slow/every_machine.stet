// Invents every numbered machine, to show that each search ends and that no link has changed.
// It takes about four minutes: stet run --release slow/every_machine.stet
import /site/src/machine { Level, invent }

// This is of the machines as the page first dealt them. Never remake it.
const dealt: u64 = 6961725302914985982

fn main() -> u8 {
  var checksum: u64 = 0
  for level in [Level.gentle, Level.tricky, Level.fiendish] {
    for serial in 1..=9999 {
      machine = invent(level, serial)
      for step in machine.secret() + machine.tray {
        checksum = checksum *% 1_000_003 +% u64(Int(step))
      }
    }
  }

  Console.print("The checksum is {checksum}, and should be {dealt}.")
  if checksum == dealt { 0 } else { 1 }
}

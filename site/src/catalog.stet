// Which machines there are, and the names that their games are saved under.
import ./machine { Level, Serial, highest_serial }
import ./replaced { was_replaced }

// A level's machines are numbered from 1 up to this. There's only one warm-up.
pub fn last_serial(level: Level) -> Serial {
  if level == :warm_up { 1 } else { highest_serial }
}

// The numbers wrap round, in both directions.
pub fn serial_after(level: Level, serial: Serial) -> Serial {
  if serial < last_serial(level) { serial + 1 } else { 1 }
}

pub fn serial_before(level: Level, serial: Serial) -> Serial {
  if serial > 1 { serial - 1 } else { last_serial(level) }
}

// How the name of each of a level's machines and games begins.
pub fn name_prefix(level: Level) -> Text { "{level.name}-" }

// This is different for each machine.
pub fn machine_name(level: Level, serial: Serial) -> Text { "{name_prefix(level)}{serial}" }

// A game is saved under its machine's name, unless the machine was replaced. That way no version of
// the page, even in a tab that was left open, shows a game against a secret that it wasn't about.
pub fn saved_name(level: Level, serial: Serial) -> Text {
  name = machine_name(level, serial)
  if was_replaced(level, serial) { "{name}-replacement" } else { name }
}

// Where a replaced machine's game was saved while it had its earlier secret.
pub fn outdated_name(level: Level, serial: Serial) -> Text? {
  if was_replaced(level, serial) { machine_name(level, serial) } else { none }
}

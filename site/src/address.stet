// Which machine is on the page. The address names it, so Back works and a link shares it.
import json { Json }
import router
import storage
import ./catalog { last_serial, serial_after, serial_before }
import ./machine { Level, Serial }

// Where the player last was, overall and at each level.
data Bookmarks { level: Level = :warm_up, serials: Map<Text, Serial> = Map() }
Bookmarks is Json

// As with the games in saves.stet, what earlier versions saved is only read.
live earlier = storage.slot("bookmarks", Bookmarks {})
live bookmarks = storage.slot("where-the-digits-settle/bookmarks", @earlier.value)

live named_level = Level.from_name(router.query("level") else "")
live named_serial = Serial.of((router.query("no") else "").to_int() else 0)

pub live level = @named_level else @bookmarks.value.level

pub live serial: Serial = {
  asked = @named_serial else bookmarked_serial(@level)
  if asked <= last_serial(@level) { asked } else { 1 }
}

fn bookmarked_serial(level: Level) -> Serial { @bookmarks.value.serials.get(level.name) else 1 }

pub fn link(level: Level, serial: Serial) -> Href { "?level={level.name}&no={serial}" }

// The machine that the player last had open at a level.
pub fn level_link(level: Level) -> Href { link(level, bookmarked_serial(level)) }

pub fn previous_link() -> Href { link(@level, serial_before(@level, @serial)) }

// The warm-up leads on to the first real level.
pub fn next_link() -> Href {
  if @level == :warm_up { level_link(:gentle) } else { link(@level, serial_after(@level, @serial)) }
}

// An address that doesn't name its machine is completed, or else the page would follow the
// bookmarks of another tab.
task keep_place {
  restart on @level, @serial, @named_level, @named_serial

  (current_level, current_serial) = (@level, @serial)
  if @named_level is none or @named_serial != current_serial {
    router.replace(link(current_level, current_serial))
  }

  @bookmarks.change(it => {
    it.level = current_level
    it.serials[current_level.name] = current_serial
  })
}

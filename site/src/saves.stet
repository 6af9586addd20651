// The games that are saved in the browser, and the one among them for the machine on the page.
import storage
import ./address
import ./catalog { outdated_name, saved_name }
import ./game { Game }
import ./progress { Progress, earlier_key, read_all, saved_key }
import ./warning

live earlier = storage.slot(earlier_key, Map<Text, Progress>(), from_text: read_all)
live saved = storage.slot(saved_key, @earlier.value, from_text: read_all)

live current_name = saved_name(address.level, address.serial)

// Neither of these has been checked against a machine, so they could say anything.
pub live current = @saved.value.get(@current_name) else Progress {}

pub fn all_games() -> Map<Text, Game> {
  Map.of(@saved.value.keys(), name => (name, @saved.value[name].game))
}

fn save(make_change: pure fn(edit Map<Text, Progress>)) {
  warning.keep_through(() => @saved.change(make_change))
}

// Changes the newest progress on this machine, which another tab may have written.
pub fn change(make_change: pure fn(edit Progress)) {
  name = @current_name
  save(all => make_change(edit all.get_or_insert(name, Progress {})))
}

// Whether there's still a game that was about this machine's earlier secret.
pub live has_outdated_game =
  outdated_name(address.level, address.serial) is some(name) and @saved.value.has(name)

pub fn drop_outdated_game() {
  name = outdated_name(address.level, address.serial) else return
  if @has_outdated_game { save(all => _ = all.swap_remove(name)) }
}

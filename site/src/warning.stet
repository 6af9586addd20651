// The warning that some of the saved text can't be read, which lasts until it's dismissed.
import storage
import ./damage { Warning, damage_in }
import ./progress { earlier_key, saved_key }

// The texts as they stand, with whatever saves.stet leaves out of them. They're only read here.
live earlier_text = storage.slot(earlier_key, "", from_text: as_written)
live saved_text = storage.slot(saved_key, "", from_text: as_written)

fn as_written(text: Str) -> Text? { text }

live present =
  damage_in(@saved_text.found else @earlier_text.value, is_shared: @saved_text.found is none)

live remembered = storage.slot("where-the-digits-settle/warning", Warning {})

// The damage that the player has to be told of.
pub live due = @remembered.value.due(@present)

pub fn dismiss() { @remembered.set(Warning { dismissed: @present }) }

// Runs a save of the games. That sets any damage aside, so a warning that's due has to be kept.
pub fn keep_through(save: fn()) {
  // The save goes by the newest text, which may have damage that this tab hasn't yet heard of.
  @saved_text.read_again()
  (was_damaged, was_due) = (@present is not none, @due)
  save()
  if not was_damaged { return }

  // This slot hasn't heard of the save yet either. If that failed, the damage is still there.
  @saved_text.read_again()
  if @present is none { @remembered.set(Warning { set_aside: was_due }) }
}

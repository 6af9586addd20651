// The notes that can stand above a machine.
import ./address
import ./landing { land }
import ./saves
import ./warning

// The warm-up tells its secret in words, and leaves the player to build it.
pub view WarmUpNote() {
  if address.level == :warm_up {
    <p class="note">
      <b>"Start with a famous one. "</b>
      "Sort a number's digits both ways and subtract, over and over, and you'll nearly always reach 6174. "
      "That's what this machine does. Feed it a few numbers, then build its recipe from two steps."
    </p>
  }
}

pub view ReplacedNote() {
  if saves.has_outdated_game {
    <p class="note">
      <b>"This machine was replaced. "</b>
      "Some steps of its old secret cancelled out. It has a new secret, so your game starts afresh."
    </p>
  }
}

pub view DamageNote() {
  if warning.due is some(damage) {
    <div class="note damage" role="alert">
      <p>
        match damage {
          :games(1, _) => "A saved game couldn't be read, so it starts afresh."
          :games(count, _) => "{count} saved games couldn't be read, so they start afresh."
          :whole_text(_) => "Your saved games couldn't be read, so your progress may be missing."
        }
      </p>
      <button
        class="small ghost"
        on.click={
          warning.dismiss()
          land(event, "bar")
        }
      >
        "Dismiss"
      </button>
    </div>
  }
}

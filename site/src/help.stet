// The rules, for a player, and the notes above a machine.
import icons { Icon }
import widgets/dialog
import ./address
import ./game { feed_cost, look_cost, miss_cost, most_peeks, peek_cost }
import ./landing { land }
import ./saves
import ./session
import ./warning

pub view HelpButton() {
  var is_open = false

  <button class="ghost" aria-label="How to play" on.click={@is_open = true}>
    <Icon name={icons.book_open}/><span class="wide-only">"How to play"</span>
  </button>
  if @is_open {
    <dialog.Dialog class="help" aria-label="How to play" on.close={@is_open = false}>
      <header>
        <h2>"How to play"</h2>
        <button class="icon ghost" aria-label="Close" on.click={@is_open = false}>
          <Icon name={icons.x}/>
        </button>
      </header>
      <Rules/>
    </dialog.Dialog>
  }
}

view Rules() {
  <div class="rules">
    <p>
      "A machine hides a recipe of a few steps. One pass through them is a "<b>"turn"</b>
      ", and the machine keeps turning until a number comes round again, in a "<b>"loop"</b>"."
    </p>
    <ol>
      <li>
        <b>"Feed it"</b>
        " a number, for {feed_cost.with_noun("coin", "coins")}. You learn its loop and "
        "the turns it took. A loop is written from its smallest number, wherever it was entered."
      </li>
      <li>
        <b>"Build a recipe"</b>
        " from the steps on offer, each used at most once. Trying it is free. "
        "Start with the loops, where each number is exactly one turn from the next. "
        "The bench checks your recipe against every turn that you know."
      </li>
      <li>
        <b>"Peek"</b>
        " at a number's first turn, for {peek_cost} coins. You have {most_peeks} peeks."
      </li>
      <li>
        <b>"Look"</b>
        " inside a first turn, for {look_cost} coins and one of your peeks. Put a number that you've "
        "fed or found in a loop in Try it on, and choose any step but the last. You see what the "
        "number has become, but not which step did it. Another route can still win. "
        "On a Fiendish machine, look in the middle, after step 2, and work out each half by itself."
      </li>
      <li>
        <b>"Guess."</b>" You win if one turn of yours agrees with the machine's on all 10,000 "
        "numbers, even if its steps differ. A wrong guess costs {miss_cost} coins."
      </li>
    </ol>
    <p>
      "Numbers always have four digits. Leading zeros count, so 0012 reversed is 2100, and sums "
      "wrap round, so 9999 + 2 is 0001 and 0000 − 1 is 9999."
    </p>
    <p>
      "Coins never run out. Spend no more than par for three stars, or twice par for two. "
      "To challenge a friend, send them this page's address."
    </p>
    <h3>"This machine's steps"</h3>
    <dl>
      for step in session.tray { <div><dt>{step.title}</dt><dd>{step.meaning}</dd></div> }
    </dl>
  </div>
}

// The warm-up tells its secret in words, and leaves the player to build it.
pub view WarmUpNote() {
  if address.level == :warm_up {
    <p class="note">
      <b>"Start with a famous one. "</b>
      "Sort a number's digits both ways and subtract, over and over, and you'll nearly always reach 6174. "
      "That's what this machine does. Feed it a few numbers, then build its recipe from two steps."
    </p>
  }
}

pub view ReplacedNote() {
  if saves.has_outdated_game {
    <p class="note">
      <b>"This machine was replaced. "</b>
      "Some steps of its old secret cancelled out. It has a new secret, so your game starts afresh."
    </p>
  }
}

pub view DamageNote() {
  if warning.due is some(damage) {
    <div class="note damage" role="alert">
      <p>
        match damage {
          :games(1, _) => "A saved game couldn't be read, so it starts afresh."
          :games(count, _) => "{count} saved games couldn't be read, so they start afresh."
          :whole_text(_) => "Your saved games couldn't be read, so your progress may be missing."
        }
      </p>
      <button
        class="small ghost"
        on.click={
          warning.dismiss()
          land(event, "bar")
        }
      >
        "Dismiss"
      </button>
    </div>
  }
}

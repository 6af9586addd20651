// The machine itself: a slot for a number, the works, and a window on where the number settled.
import icons { Icon }
import ./address
import ./clue { Clue }
import ./digits { Number, number_count, read, show }
import ./game { feed_cost }
import ./gears { Gears }
import ./loops { Ring, letter }
import ./session

// `shown` is the clue in the window.
pub view Cabinet(shown: Clue?, on.feed: Number) {
  <section class="cabinet" aria-label="The machine">
    <Slot on.feed={on.feed(value)}/>
    <div class="middle">
      <p class="caption">"The secret recipe has {address.level.step_count} steps"</p>
      <Gears
        count={address.level.step_count}
        turns={session.clues.sum(clue => clue.fate.turns + clue.fate.cycle.size)}
        revealed={session.revealed}
      />
    </div>
    <Outcome shown={shown}/>
  </section>
}

view Slot(on.feed: Number) {
  var typed = ""
  var is_refused = false

  fn feed(number: Number) {
    (@typed, @is_refused) = ("", false)
    on.feed(number)
  }

  fn submit() {
    if read(@typed) is some(number) { feed(number) } else { @is_refused = true }
  }

  <form class="slot" on.submit={submit()}>
    <label class="caption" for="slot">"A number to feed"</label>
    <input
      id="slot"
      inputmode="numeric"
      autocomplete="off"
      placeholder="····"
      aria-describedby="slot-hint"
      aria-invalid={if @is_refused { "true" }}
      value={edit @typed}
      on.input={@is_refused = false}
    />
    <div class="buttons">
      <button class="primary">"Feed it"</button>
      <button
        type="button"
        aria-label="Feed a random number"
        on.click={feed(Random.below(number_count))}
      >
        <Icon name={icons.dices}/>"Random"
      </button>
    </div>
    <p id="slot-hint" class.refused={@is_refused} aria-live="polite">
      if @is_refused {
        "Type up to four digits, such as 3524."
      } else {
        "Each new number costs {feed_cost.with_noun("coin", "coins")}."
      }
    </p>
  </form>
}

view Outcome(shown: Clue?) {
  live index = shown.map(clue => session.loop_index(clue)) else 0

  <div class="outcome">
    <div class="porthole">
      if shown is some(clue) {
        <div class="arrival" key={clue.number}><Ring cycle={clue.fate.cycle} index={@index}/></div>
      } else {
        <p>"Its loop will show here"</p>
      }
    </div>
    <p class="verdict" role="status">
      if shown is some(clue) {
        <b class="digits">{show(clue.number)}</b>
        if clue.fate.turns == 0 {
          " is already in loop {letter(@index)}"
        } else {
          " reaches loop {letter(@index)} in "
          <b>{clue.fate.turns.with_noun("turn", "turns")}</b>
        }
      } else {
        <span class="muted">"Waiting for a number"</span>
      }
    </p>
  </div>
}

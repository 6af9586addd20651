// Putting the player's recipe to the machine, and what comes of it.
import widgets/dialog
import ./digits { Number, number_count, show }
import ./game { miss_cost }
import ./landing { Landing, land }
import ./miss { Miss }
import ./recipe { are_same, collapses, turn }
import ./session

live is_collapsing = collapses(session.draft)
live is_ruled_out = session.game.has_ruled_out(session.draft)
live fitting = session.clues.count(clue => clue.compare(session.draft) == :fits)
live takes_other_route = session.looks.any(look => look.compare(session.draft) is :different(_))

live advice = if session.draft.is_empty() {
  "Guess once your recipe fits the notebook."
} else if @is_collapsing {
  "This sends everything straight to {show(turn(session.draft, 0))}. No machine hides such a recipe."
} else if @is_ruled_out {
  "You've ruled this one out."
} else if session.clues.is_empty() {
  "You have no clues to check it against yet."
} else if @fitting == session.clues.size and @takes_other_route {
  "It fits every clue so far by a different route, and may still win."
} else if @fitting == session.clues.size {
  "It fits every clue so far."
} else {
  "It fits {@fitting} of your {session.clues.size.with_noun("clue", "clues")}."
}

action give_up(press: PointerEvent) {
  skip if running

  detail = "The secret will replace your recipe on the bench. "
    + "You can still unfold the map, but this machine will earn no stars."
  is_sure = await dialog.confirm(
    "Break the seals?",
    detail: detail,
    accept: "Break them",
    decline: "Keep trying",
  )

  if is_sure {
    session.give_up()
    land(press, "stakes")
  }
}

pub view ClueCount() {
  <p class="clue-count" class.good={@fitting == session.clues.size}>
    "Fits {@fitting.with_commas()} of {session.clues.size.with_noun("clue", "clues")}"
  </p>
}

pub view Guessing(on.feed: Number) {
  <div class="guessing">
    <div role="status">
      // The secret itself needs no checking against the clues.
      if session.revealed != session.draft { <p class="advice">{@advice}</p> }
      if session.game.has_given_up {
        <p class="advice">"Guessing the revealed recipe unfolds the map."</p>
      }
    </div>
    <button
      class="primary"
      disabled={session.draft.is_empty() or @is_collapsing or @is_ruled_out}
      on.click={
        session.guess()
        land(event, "report")
      }
    >
      "Guess this recipe"
    </button>
    <div role="status">
      if session.last_miss is some(miss) { <Report miss={miss} on.feed={on.feed(value)}/> }
    </div>
    <Landing id="stakes">
      <footer>
        <small>"A wrong guess costs {miss_cost} coins."</small>
        if session.revealed is none {
          <button class="link" on.click={give_up(event)}>"Give up"</button>
        }
      </footer>
    </Landing>
  </div>
}

view Report(miss: Miss, on.feed: Number) {
  live can_expose = session.game.can_expose(miss)

  <Landing id="report" class="report" key={session.game.misses.size}>
    <p>
      <b>"Your last guess was wrong. "</b>
      "One turn of it agrees with the machine on {miss.agreeing.with_commas()} of the 10,000 numbers. "
      if not @can_expose {
        "Its turn of {show(miss.lead)} is wrong, but every number settles just as it should, "
        "and you have no peeks left to see the difference."
      } else if miss.needs_peek {
        "Every number settles just as it should, so only a peek can show the difference, as at {show(miss.lead)}."
      } else {
        "They part ways at {show(miss.lead)}."
      }
    </p>
    if @can_expose and not session.game.fed.has(miss.lead) {
      <button
        class="small"
        on.click={
          on.feed(miss.lead)
          land(event, "report")
        }
      >
        "Feed {show(miss.lead)}"
      </button>
    }
  </Landing>
}

// Buying a look between the gears, and the looks that have been bought.
import icons { Icon }
import ./address
import ./clue { is_in_notebook }
import ./digits { Number, show }
import ./game { look_cost, most_peeks }
import ./landing { Landing, land }
import ./look { Look, Spot }
import ./session

pub view LookOffer(sample: Number?) {
  <Landing id="offer" class="offer">
    if sample is some(number) and is_in_notebook(session.clues, number) {
      <p>"Look at "<b class="digits">{show(number)}</b>" inside the machine"</p>
      // A button that's been used stays where it is, so a double click can't buy its neighbor.
      <div class="places">
        for place in 1..address.level.step_count {
          spot = Spot { number, place }
          <button
            class="small"
            aria-label="Look at {show(number)} after step {place}"
            disabled={not session.can_look(spot)}
            on.click={
              session.look(spot)
              land(event, "offer")
            }
          >
            "After step {place}"
          </button>
        }
      </div>
    } else {
      <p>"To look inside the machine, try a number from your notebook."</p>
    }
    <small>
      "A look costs {look_cost} coins and uses one of your {most_peeks} peeks."
      if session.game.peeks_left() == 0 { " You have none left." }
    </small>
  </Landing>
}

// `on.pick` is given a number that the player wants to try their own recipe on.
pub view Looks(on.pick: Number) {
  <ol class="looks" aria-label="Your looks">
    for i, look in session.looks key i {
      <li>
        <button class="plain seen" on.click={on.pick(look.number)}>
          <span class="digits">{show(look.number)}</span>
          " after step {look.place} is "
          <b class="digits">{show(look.value)}</b>
        </button>
        <Mark look={look}/>
      </li>
    }
  </ol>
}

view Mark(look: Look) {
  live likeness = look.compare(session.draft)

  <span class="mark" class.good={@likeness == :same} class.muted={@likeness != :same}>
    match @likeness {
      :same => { <Icon name={icons.equal}/>"Yours has the same value" }
      :different(value) => {
        <Icon name={icons.split}/>"A different route: yours has {show(value)}"
      }
      :too_short => { <Icon name={icons.ellipsis}/>"Yours is too short to tell" }
    }
  </span>
}

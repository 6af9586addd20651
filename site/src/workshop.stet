// The screen where a machine is still being worked out.
import ./cabinet { Cabinet }
import ./digits { Number }
import ./notebook { Notebook }
import ./session

pub view Workshop() {
  var last_fed: Number? = none

  live shown = session.clues.first_where(clue => clue.number == @last_fed) else session.clues.last()

  fn feed(number: Number) {
    session.feed(number)
    @last_fed = number
  }

  <Cabinet shown={@shown} on.feed={feed(value)}/>
  <Notebook/>
}

// Everything that the player has learned from the machine.
import fields
import icons { Icon }
import extra/data_table
import ./clue { Clue }
import ./digits { Number, show }
import ./game { peek_cost }
import ./loops { Badge }
import ./session

// A line of the table, with a field for each column that it can be sorted by.
data Row { number: Number, turns: Int, home: Size }
Row is fields.Fields

live rows = session.clues.reversed()
  .map(clue => Row { number: clue.number, turns: clue.fate.turns, home: session.loop_index(clue) })

// `on.pick` is given a number that the player wants to try their own recipe on.
pub view Notebook(on.pick: Number) {
  live columns = [
    data_table.column("number", "Fed"),
    data_table.column("turns", "Turns"),
    data_table.column("home", "Loop"),
    data_table.column("first_turn", "First turn", has_data: false),
    data_table.column("fit", "Your recipe", has_data: false),
  ]
  live table = data_table.table(@rows, row => show(row.number), @columns)

  <section class="panel notebook">
    <header>
      <h2>"Notebook"</h2>
      <p class="muted peeks">
        "{session.game.peeks_left().with_noun("peek", "peeks")} left, at {peek_cost} coins each"
      </p>
    </header>
    if session.clues.is_empty() {
      <p class="blank">
        "Nothing here yet. Feed the machine a number, and it will repeat its recipe until that "
        "number settles into a loop. You see the loop and the count of turns, but not the way there."
      </p>
    } else {
      <FoundLoops on.pick={on.pick(value)}/>
      <data_table.Table table={@table} label="Numbers fed" cards={false} class="entries">
        view cell(row, field) {
          if session.clues.first_where(clue => clue.number == row.number) is some(clue) {
            <Cell clue={clue} field={field} on.pick={on.pick(value)}/>
          }
        }
      </data_table.Table>
      // The footer has the choice of page size, so it stays once that's been changed.
      if @table.page_count > 1 or @table.page_size != data_table.Query {}.page_size {
        <data_table.Footer table={@table}/>
      }
    }
  </section>
}

view FoundLoops(on.pick: Number) {
  <ul class="found" aria-label="Loops found">
    for index, cycle in session.loops key index {
      <li class="loop-{index}">
        <Badge index={index}/>
        for number in cycle {
          <button
            class="plain digits member"
            aria-label="Try {show(number)} on your recipe"
            on.click={on.pick(number)}
          >
            {show(number)}
          </button>
          <Icon name={if number == cycle.last() { icons.rotate_ccw } else { icons.arrow_right }}/>
        }
      </li>
    }
  </ul>
}

view Cell(clue: Clue, field: Str, on.pick: Number) {
  match field {
    "number" => <button
      class="plain digits fed"
      aria-label="Try your recipe on {show(clue.number)}"
      on.click={on.pick(clue.number)}
    >
      {show(clue.number)}
    </button>
    "turns" => <span class="digits turns">"{clue.fate.turns}"</span>
    "home" => <Badge index={session.loop_index(clue)}/>
    "first_turn" => <FirstTurn
      clue={clue}
      on.peek={
        session.peek(clue)
        on.pick(clue.number)
      }
    />
    else => <Fit clue={clue}/>
  }
}

view FirstTurn(clue: Clue, on.peek) {
  <span class="first-turn">
    if clue.first_turn() is some(next) {
      <span class="digits" class.peeked={clue.peeked is not none}>"→ {show(next)}"</span>
    } else if session.game.can_peek(clue) {
      <button class="small ghost" aria-label="Peek at {show(clue.number)}" on.click={on.peek()}>
        <Icon name={icons.eye}/>"Peek"
      </button>
    } else {
      <span class="muted">"hidden"</span>
    }
  </span>
}

view Fit(clue: Clue) {
  live fit = clue.compare(session.draft)

  if session.draft.is_empty() {
    <span class="muted">"–"</span>
  } else {
    <span class="fit" class.good={@fit == :fits} class.bad={@fit != :fits}>
      <Icon name={if @fit == :fits { icons.check } else { icons.x }}/>
      match @fit {
        :fits => "Fits"
        :other_loop => "Other loop"
        :other_count(turns) => "{turns.with_noun("turn", "turns")}"
        :other_turn(next) => "Gives {show(next)}"
      }
    </span>
  }
}

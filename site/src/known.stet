// Every turn of the machine that the player knows, beside what their own recipe does.
import icons { Icon }
import extra/data_table
import ./digits { Number, show }
import ./known_turns { KnownTurn, count_right }
import ./long_tables { fits_one_page, one_page }
import ./recipe { turn }
import ./session

// `on.pick` is given a number that the player wants to try their own recipe on.
pub view KnownTurns(on.pick: Number) {
  live columns = [
    data_table.column("turn", "Known turns", has_data: false),
    data_table.column("yours", "Yours gives", has_data: false),
  ]
  live is_short = fits_one_page(session.known.size)
  live table = data_table.table(
    session.known,
    known => show(known.number),
    @columns,
    one_page,
    is_paged: @is_short,
  )

  <data_table.Table
    table={@table}
    label="Known turns"
    cards={false}
    class="known"
    class.long={not @is_short}
  >
    view cell(known, field) {
      if field == "turn" {
        <button class="plain digits known-turn" on.click={on.pick(known.number)}>
          "{show(known.number)} → {show(known.next)}"
        </button>
      } else {
        <Yours known={known}/>
      }
    }
  </data_table.Table>
}

view Yours(known: KnownTurn) {
  live is_right = known.is_right_in(session.draft)

  if session.draft.is_empty() {
    <span class="muted">"–"</span>
  } else {
    <span class="yours" class.good={@is_right} class.bad={not @is_right}>
      <span class="digits">{show(turn(session.draft, known.number))}</span>
      <Icon name={if @is_right { icons.check } else { icons.x }}/>
      if @is_right { " Right" } else { " Wrong" }
    </span>
  }
}

pub view TurnCount() {
  live right = count_right(session.known, session.draft)

  <p class="turn-count" class.good={@right == session.known.size}>
    "{@right.with_commas()} of {session.known.size.with_noun("known turn", "known turns")} right"
  </p>
}

// The list of the machines that the player has played, and the button that opens it.
import icons
import extra/data_table
import ./address { link }
import ./checking { played_machines }
import ./flow { Basin }
import ./history { Line, Standing, totals_of }
import ./long_tables { fits_one_page, one_page }
import ./loops { Cycle }
import ./opener { Opener }
import ./score { Spent, Stars }

pub view MachinesButton() {
  var is_open = false

  <Opener title="My machines" icon={icons.list} is_open={edit @is_open} class="my-machines">
    <Played on.choose={@is_open = false}/>
  </Opener>
}

view Played(on.choose) {
  live played = played_machines()
  live columns = [
    data_table.column("machine", "Machine", width: 160, has_data: false),
    data_table.column("coins", "Coins", width: 135, cell_class: "card-top", has_data: false),
    data_table.column("stars", "Stars", width: 95, cell_class: "card-top", has_data: false),
    data_table.column("loop", "Main loop", cell_class: "wrap", has_data: false),
  ]
  live table = data_table.table(
    @played.lines,
    line => title(line),
    @columns,
    one_page,
    is_paged: fits_one_page(@played.lines.size),
  )

  if @played.lines.is_empty() {
    <p class="blank">
      "Nothing has been played yet. A machine is listed here once you spend a coin on it, guess or give up."
    </p>
  } else {
    <p class="totals" role="status">
      if totals_of(@played.lines) is some(totals) {
        "{totals.solved.with_commas()} solved · {totals.stars.with_noun("star", "stars")}"
      } else {
        "Checking your games…"
      }
    </p>
    <data_table.Table table={@table} label="Machines played" class="lines">
      view cell(line, field) {
        if field == "machine" {
          <a class="row-link" href={link(line.level, line.serial)} on.click={on.choose()}>
            {title(line)}
          </a>
        } else if line.standing is some(standing) {
          <Cell standing={standing} field={field}/>
        } else if field == "loop" {
          <span class="muted">"Checking…"</span>
        }
      }
    </data_table.Table>
  }
}

fn title(line: Line) -> Text {
  if line.level == :warm_up { line.level.title } else { "{line.level.title} No. {line.serial}" }
}

view Cell(standing: Standing, field: Str) {
  match field {
    "coins" => <Spent coins={standing.spent}/>
    "stars" => if standing.stars is some(stars) { <Stars count={stars}/> } else { "Unsolved" }
    else => if standing.main_loop is some(basin) {
      <MainLoop basin={basin}/>
    } else {
      <span class="muted">"Sealed until it's solved or given up"</span>
    }
  }
}

view MainLoop(basin: Basin) {
  <span>
    <Cycle cycle={basin.cycle}/>
    ", "<span class="muted settled">"where {basin.size.with_commas()} settle"</span>
  </span>
}

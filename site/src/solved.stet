// The screen for a machine that's been worked out: its map, and what can be read from it.
import icons { Icon }
import ./address
import ./atlas { chart }
import ./digits { Number, read, show }
import ./flow { Flow, survey }
import ./gears { Gears }
import ./landing { land }
import ./loops { Badge, Cycle }
import ./map { FlowMap }
import ./playback { Playback }
import ./recipe { Recipe }
import ./session
import ./tracing { Tracer }

pub view Solved(secret: Recipe) {
  var typed = show(session.game.fed.last() else 3524)
  var hovered: Number? = none
  var time = 0.0

  live traced = @hovered else read(@typed)
  live atlas = chart(survey(secret))

  // The loops that the player found keep their letters, and the rest come after.
  live lettered = session.loops + @atlas.flow.cycles.filter(cycle => not session.loops.has(cycle))
  live letters =
    @atlas.flow.cycles.map(cycle => @lettered.find(cycle) else panic("a loop has no letter"))

  // The guess was made from further down the page.
  task show_map { Window.scroll_to("masthead") }

  // Typing takes over from a mouse that's resting on the map.
  task follow_typing {
    restart on @typed

    @hovered = none
  }

  <div class="solved">
    <Result secret={secret}/>
    <div class="chart">
      <Playback flow={@atlas.flow} time={edit @time}/>
      <FlowMap
        atlas={@atlas}
        letters={@letters}
        traced={@traced}
        time={@time}
        on.hover={@hovered = value}
        on.pick={@typed = show(value)}
      />
      <p class="muted key">
        "Each dot is a number, joined to the one it turns into. The further out it lies, the more turns it takes. "
        "Point at one, or tab to the map and steer with W, A, S and D. "
        "Point at a loop's letter, or tap it, to see its numbers."
      </p>
    </div>
    <div class="readings">
      <Tracer flow={@atlas.flow} letters={@letters} typed={edit @typed} traced={@traced}/>
      <Legend flow={@atlas.flow} letters={@letters}/>
    </div>
  </div>
}

view Result(secret: Recipe) {
  <section class="panel result">
    <header>
      <h2 tabindex="-1" autofocus>
        if session.game.has_given_up { "Seals broken" } else { "You worked it out" }
      </h2>
      <a class="button primary" href={address.next_link()} on.click={land(event, "bar")}>
        "Next machine"<Icon name={icons.arrow_right}/>
      </a>
    </header>
    <div class="opened"><Gears count={secret.size} turns={0} revealed={copy secret}/></div>
    if session.game.answer is some(answer) and answer != secret {
      <p class="muted twin">
        "Yours was {answer.map(step => step.title).join(", ")}, which does just the same to all 10,000 numbers."
      </p>
    }
  </section>
}

view Legend(flow: Flow, letters: [Int]) {
  live homes = List.filled_by(letters.size, home => home).sorted_by(home => letters[home])

  <section class="panel">
    <h2>"Where they settle"</h2>
    <ul class="legend">
      for home in @homes {
        size = flow.basin_size(home)
        <li class="loop-{letters[home]}">
          <Badge index={letters[home]}/>
          <div>
            <Cycle cycle={flow.cycles[home]}/>
            <span class="share" style.width="{F64(size) / 100.0}%"></span>
            <small>
              {size.with_noun("number", "numbers")}
              if letters[home] >= session.loops.size { " · not in your notebook" }
            </small>
          </div>
        </li>
      }
    </ul>
  </section>
}

// Playing the flow, or stepping through it a turn at a time.
import icons { Icon }
import ./atlas { Atlas }
import ./flow { Flow }
import ./tide { crowds_after, drops }

// `time` counts turns, and has a fraction while the drops are between two numbers.
pub view Tide(atlas: Atlas, letters: [Int], time: F64) {
  live turns = whole_turns(time)
  live crowds = crowds_after(atlas.flow, @turns)

  <g class="tide">
    for i, group in drops(atlas, @crowds, time - F64(@turns)) key i {
      <path class="loop-{letters[group.home]}" d={group.path} stroke-width={group.width}/>
    }
  </g>
}

fn whole_turns(time: F64) -> Int { time.floor().to_int_clamped(0, 10_000) }

pub view Playback(flow: Flow, edit time: F64) {
  var is_playing = false

  live longest = flow.longest()
  live turns = whole_turns(@time)
  live settled = flow.settled_within(@turns)

  // A flow with many turns runs faster, so that none takes more than about twelve seconds.
  live turn_ms = min(1100.0, 12_000.0 / F64(@longest))

  task play {
    run while @is_playing

    var last_frame = await Window.next_frame()
    while @time < F64(@longest) {
      now = await Window.next_frame()

      // A hidden tab gets no frames, so a long gap counts as a short one.
      @time = min(@time + min(now - last_frame, 100.0) / @turn_ms, F64(@longest))
      last_frame = now
    }

    await sleep(1.5s)
    (@time, @is_playing) = (0.0, false)
  }

  fn toggle() {
    // A pause falls back to a whole turn, so that the picture matches the slider and the count.
    @time = if not @is_playing and @turns == @longest { 0.0 } else { F64(@turns) }
    @is_playing = not @is_playing
  }

  <div class="playback">
    <button on.click={toggle()}>
      <Icon name={if @is_playing { icons.pause } else { icons.play }}/>
      if @is_playing { "Pause" } else { "Let them flow" }
    </button>
    <input
      type="range"
      aria-label="Turns taken"
      min="0"
      max={@longest}
      value={@turns}
      on.input={(@time, @is_playing) = (F64(value), false)}
    />
    <p class="home-count">
      "After {@turns.with_noun("turn", "turns")}, "
      <b>{@settled.with_commas()}</b>
      " of 10,000 are home"
    </p>
  </div>
}

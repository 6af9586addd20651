// Where the player builds a recipe, and watches it work on a sample number.
import icons { Icon }
import extra/sortable { Sortable }
import ./address
import ./digits { Number, read, show }
import ./fate { fate_of }
import ./guessing { ClueCount, Guessing }
import ./known { KnownTurns, TurnCount }
import ./known_turns { known_turn }
import ./landing { Landing, land }
import ./looking { LookOffer, Looks }
import ./loops { letter }
import ./recipe { turn }
import ./session
import ./steps { Step }

// `typed` is the text of the sample number.
pub view Bench(edit typed: Text, on.feed: Number) {
  live sample = read(@typed)

  <section class="panel bench">
    <header>
      <Landing id="recipe" class="heading"><h2>"Your recipe"</h2></Landing>
      <button
        class="link"
        disabled={session.draft.is_empty()}
        on.click={
          session.set_draft([])
          land(event, "recipe")
        }
      >
        "Clear"
      </button>
    </header>
    <div class="tray" role="group" aria-label="Steps to choose from">
      for step in session.tray { <Tile step={step} sample={@sample}/> }
    </div>
    // The counts and the looks come straight after the tiles, so that a phone shows them together.
    if not session.draft.is_empty() and not session.clues.is_empty() {
      <div class="counts"><TurnCount/><ClueCount/></div>
    }
    if not session.looks.is_empty() { <Looks on.pick={@typed = show(value)}/> }
    <div class="working">
      <label class="sample">
        <span>"Try it on"</span>
        <input
          class="digits"
          inputmode="numeric"
          autocomplete="off"
          aria-invalid={if @sample is none { "true" }}
          value={edit @typed}
        />
      </label>
      if session.draft.is_empty() {
        <Landing id="no-steps">
          <p class="blank">
            "Pick {address.level.step_count} of the steps above, in the order they run."
          </p>
        </Landing>
      } else {
        <Draft sample={@sample}/>
        if @sample is some(number) { <Comparison sample={number}/> }
      }
      if not session.game.has_given_up { <LookOffer sample={@sample}/> }
    </div>
    <Guessing on.feed={on.feed(value)}/>
    if not session.known.is_empty() { <KnownTurns on.pick={@typed = show(value)}/> }
  </section>
}

// A tile that isn't in the recipe shows what it would do if it came next.
view Tile(step: Step, sample: Number?) {
  live is_used = session.draft.has(step)

  <button
    class="plain tile"
    aria-label={step.title}
    aria-pressed={@is_used}
    data-tip={step.meaning}
    on.click={session.toggle(step)}
  >
    <span>{step.title}</span>
    if @is_used {
      <Icon name={icons.check}/>
    } else if sample is some(start) {
      <small class="digits">{show(step.apply(turn(session.draft, start), start))}</small>
    }
  </button>
}

view Draft(sample: Number?) {
  fn move(change: sortable.Move<Step>) {
    var draft = copy session.draft
    change.apply(edit draft, step => step)
    session.set_draft(draft)
  }

  // The focus goes to the row that takes this one's place, or else to the one above.
  fn remove(step: Step, press: PointerEvent) {
    at = session.draft.find(step) else return
    session.toggle(step)
    neighbor = session.draft.get(at) else session.draft.last()
    land(press, if neighbor is some(other) { "step-{other.name}" } else { "no-steps" })
  }

  <Sortable
    class="draft"
    items={session.draft}
    id={step => step}
    name={step => "{step.title}"}
    label="Your steps"
    on.move={move(value)}
  >
    view row(step) {
      <Landing id="step-{step.name}" class="step">
        <div><b>{step.title}</b><small>{step.meaning}</small></div>
        <button
          class="icon ghost small"
          aria-label="Remove {step.title}"
          on.click={remove(step, event)}
        >
          <Icon name={icons.trash_2}/>
        </button>
        <span class="digits value">
          if sample is some(start) and session.draft.find(step) is some(at) {
            {show(turn(session.draft[..at + 1], start))}
          }
        </span>
      </Landing>
    }
  </Sortable>
}

// What the recipe does with the sample, beside whatever is known of the machine.
view Comparison(sample: Number) {
  live fate = fate_of(session.draft, sample)

  <div class="comparison">
    if known_turn(session.clues, sample) is some(next) {
      if next == turn(session.draft, sample) {
        <p class="good">"The machine also turns {show(sample)} into {show(next)}."</p>
      } else {
        <p class="bad">"But the machine turns {show(sample)} into {show(next)}."</p>
      }
    }
    <p>
      "Repeated, yours reaches {describe(@fate.cycle)} in {@fate.turns.with_noun("turn", "turns")}."
    </p>
  </div>
}

fn describe(cycle: [Number]) -> Text {
  if session.loops.find(cycle) is some(index) { return "loop {letter(index)}" }
  if cycle.size == 1 { return show(cycle[0]) }
  "a loop of {cycle.size.with_commas()} that includes {show(cycle[0])}"
}

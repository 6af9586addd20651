// The screen for a machine that's been worked out.
import ./session

pub view Solved() {
  <section class="solved">
    <h2>"Solved"</h2>
    <p class="secret">{(session.revealed else []).map(step => step.title).join(", then ")}</p>
  </section>
}

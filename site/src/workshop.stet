// The screen where a machine is still being worked out.
import ./bench { Bench }
import ./cabinet { Cabinet }
import ./digits { Number, show }
import ./notebook { Notebook }
import ./notes { ReplacedNote, WarmUpNote }
import ./session

pub view Workshop() {
  var last_fed: Number? = none
  var sample = "3524"

  live shown = session.clues.first_where(clue => clue.number == @last_fed) else session.clues.last()

  fn feed(number: Number) {
    session.feed(number)
    @last_fed = number
    @sample = show(number)
  }

  <WarmUpNote/>
  <ReplacedNote/>
  <div class="desk">
    <div class="evidence">
      <Cabinet shown={@shown} on.feed={feed(value)}/>
      <Notebook on.pick={@sample = show(value)}/>
    </div>
    <Bench typed={edit @sample} on.feed={feed(value)}/>
  </div>
}

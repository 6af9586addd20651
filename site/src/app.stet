import widgets/dialog
import widgets/tooltips
import ./score { Score }
import ./session
import ./solved { Solved }
import ./workshop { Workshop }

view Page() {
  <div class="page">
    <h1>"Where the Digits Settle"</h1>
    <Score/>
    if session.game.is_solved() { <Solved/> } else { <Workshop/> }
    <tooltips.Tooltips/>
    <dialog.ConfirmDialog/>
  </div>
}

import widgets/tooltips
import ./workshop { Workshop }

view Page() {
  <div class="page">
    <h1>"Where the Digits Settle"</h1>
    <Workshop/>
    <tooltips.Tooltips/>
  </div>
}

import site
import widgets/dialog
import widgets/tooltips
import ./address
import ./catalog { machine_name }
import ./game { Game }
import ./machine { Machine }
import ./masthead { Masthead }
import ./notes { DamageNote }
import ./session
import ./solved { Solved }
import ./workshop { Workshop }

// The built site can be served from any folder.
const config = site.Config { base: "./" }

// The seals are broken only after the player has said yes.
claim before session.give_up() { dialog.confirm returned true }
claim never uses Game.give_up except [session.give_up]

// Only these read the secret, and each one's claims say just what it gives out.
claim never uses Machine.secret except [
  Game.checked,
  Game.guess,
  Game.clues,
  Game.looks,
  Game.last_miss,
  Game.revealed,
]

view Page() {
  <div class="page">
    <Masthead/>
    <DamageNote/>
    <main key={machine_name(address.level, address.serial)}>
      if session.game.is_solved() and session.revealed is some(secret) {
        <Solved secret={secret}/>
      } else {
        <Workshop/>
      }
    </main>
    <tooltips.Tooltips/>
    <dialog.ConfirmDialog/>
  </div>
}

// The coins spent, and the stars that they earn.
import icons { Icon }
import ./address
import ./session

pub view Score() {
  live stars = session.game.stars(address.level.par)

  <p class="score">
    <span class="spent"><b>"{session.game.spent()}"</b>" spent"</span>
    <span class="par muted">"par {address.level.par}"</span>
    <span class="stars" role="img" aria-label="{@stars} of 3 stars">
      for place in 0..3 {
        <span class.earned={place < @stars}><Icon name={icons.star}/></span>
      }
    </span>
  </p>
}

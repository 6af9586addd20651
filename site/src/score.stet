// The coins spent, and the stars that they earn.
import icons { Icon }
import ./address
import ./session

pub view Score() {
  <p class="score">
    <Spent coins={session.game.spent()}/>
    <span class="par muted">"par {address.level.par}"</span>
    <Stars count={session.game.stars(address.level.par)}/>
  </p>
}

pub view Spent(coins: Int) {
  <span class="spent"><b>"{coins}"</b>" spent"</span>
}

pub view Stars(count: Int) {
  <span class="stars" role="img" aria-label="{count} of 3 stars">
    for place in 0..3 {
      <span class.earned={place < count}><Icon name={icons.star}/></span>
    }
  </span>
}

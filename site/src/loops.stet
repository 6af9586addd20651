// How loops are named and drawn.
import ./digits { Number, show }
import ./geometry { Point }

// Loops are lettered in the order that the player finds them.
pub fn letter(index: Size) -> Text { "{Char(u8('A') + u8(index))}" }

pub view Badge(index: Size) {
  <span class="letter loop-{index}">{letter(index)}</span>
}

// A loop's numbers in the order that they run.
pub fn with_arrows(cycle: [Number]) -> Text { cycle.map(number => show(number)).join(" → ") }

pub view Cycle(cycle: [Number]) {
  <span class="digits cycle">{with_arrows(cycle)}</span>
}

// A loop's numbers stand clockwise round a ring, from the smallest at the top.
pub view Ring(cycle: [Number], index: Size) {
  live radius = if cycle.size <= 4 { 72.0 } else { 90.0 }
  live label = "Loop {letter(index)}: {cycle.map(number => show(number)).join(", ")}"

  <svg class="ring loop-{index}" viewBox="-120 -120 240 240" role="img" aria-label={@label}>
    <circle class="track" r={@radius}/>
    <circle class="bead" cy={-@radius} r="4"/>
    for i, number in cycle key i {
      angle = F64(i) / F64(cycle.size)
      halfway = 360.0 * (angle + 0.5 / F64(cycle.size))
      <path
        class="arrow"
        d="M-3 -4L3 0L-3 4"
        transform="rotate({halfway}) translate(0 {-@radius})"
      />
      <g
        class="member"
        class.large={cycle.size <= 4}
        transform="translate({Point {}.toward(angle, @radius).svg()})"
      >
        <rect x="-22" y="-11" width="44" height="22" rx="7"/>
        <text>{show(number)}</text>
      </g>
    }
    <text class="name">{letter(index)}</text>
  </svg>
}

// The machine's works, with a gear for each secret step.
import ./geometry { Point }
import ./steps { Step }

const teeth = 14
const spacing = 100.0

// The gears advance a quarter of the way round for each of the `turns` that the machine has made.
pub view Gears(count: Size, turns: Int, revealed: List<Step>?) {
  live width = F64(count) * spacing + 16.0

  <div class="works" style.max-width="{count * 150}px">
    <svg viewBox="0 0 {@width} 116" role="img" aria-label="{count} gears, one for each secret step">
      for i in 0..count {
        // Neighbors turn opposite ways, and the teeth of one fall in the gaps of the next.
        degrees = if i % 2 == 0 { turns * 90 } else { -turns * 90 }
        <g transform="translate({58.0 + F64(i) * spacing} 58)">
          <g class="gear" class.open={revealed is not none} style.rotate="{degrees}deg">
            <path d={outline(if i % 2 == 0 { 0.0 } else { 0.5 })}/>
            <circle class="spokes" r="32"/>
          </g>
          <circle class="hub" r="20"/>
          <text>
            if revealed is none { "?" } else { "{i + 1}" }
          </text>
        </g>
      }
    </svg>
    <ol aria-label="The secret steps">
      for i in 0..count {
        <li class.open={revealed is not none}>
          if revealed is some(recipe) { {recipe[i].title} } else { "sealed" }
        </li>
      }
    </ol>
  </div>
}

// `phase` turns the gear by that part of a tooth.
fn outline(phase: F64) -> Text {
  var corners = List<Text>()
  for tooth in 0..teeth {
    for (offset, radius) in [(-0.29, 44.0), (-0.14, 55.0), (0.14, 55.0), (0.29, 44.0)] {
      corners.push(Point {}.toward((F64(tooth) + phase + offset) / F64(teeth), radius).svg())
    }
  }

  "M{corners.join("L")}Z"
}

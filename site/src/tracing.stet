// Following one number home, on the map and in words.
import icons { Icon }
import ./atlas { Atlas }
import ./digits { Number, read, show }
import ./flow { Flow }
import ./label { label_place, label_scale, usual_font_size }
import ./loops { letter }
import ./strokes { curve_from }

// The number's way home, drawn over a map that's `map_pixels` wide.
pub view WayHome(atlas: Atlas, number: Number, map_pixels: F64) {
  live stops = atlas.flow.way_home(number)
  live start = atlas.sites[number].point
  live scale = label_scale(map_pixels)
  live label = label_place(atlas, number, @scale)
  live line = @stops[..@stops.size - 1].map(stop => curve_from(atlas, stop).svg()).join("")

  <g class="route">
    <path class="casing" d={@line}/>
    <path class="line" d={@line}/>
    for stop in @stops[..@stops.size - 1] {
      <circle cx={atlas.sites[stop].point.x} cy={atlas.sites[stop].point.y} r="2.6"/>
    }
    <circle class="start" cx={@start.x} cy={@start.y} r="7"/>
    <text x={@label.x} y={@label.y} font-size={usual_font_size * @scale}>{show(number)}</text>
  </g>
}

// `traced` is the number under the pointer if there is one, and otherwise the one that's typed.
pub view Tracer(flow: Flow, letters: [Int], edit typed: Text, traced: Number?) {
  <section class="panel">
    <label>
      <span class="title">"Follow a number"</span>
      <input
        class="digits"
        inputmode="numeric"
        autocomplete="off"
        aria-invalid={if read(@typed) is none { "true" }}
        value={edit @typed}
      />
    </label>
    if traced is some(number) {
      course = flow.courses[number]
      index = letters[course.home]
      <ol class="way digits loop-{index}">
        for i, stop in flow.way_home(number) key i {
          <li>
            if i > 0 { <Icon name={icons.arrow_right}/> }{show(stop)}
          </li>
        }
      </ol>
      <p class="muted taken">
        "It takes {course.turns.with_noun("turn", "turns")} to reach loop {letter(index)}."
      </p>
    } else {
      <p class="muted taken">"Type up to four digits, or pick a dot on the map."</p>
    }
  </section>
}

// The map of all ten thousand numbers flowing home.
import browser
import extra/zoomable { Zoom, Zoomable }
import widgets/floating
import ./atlas { Atlas, core, height, width }
import ./digits { Number, show }
import ./geometry { Point }
import ./loops { letter, with_arrows }
import ./playback { Tide }
import ./strokes { bands, river_widths }
import ./tracing { WayHome }

const unfolding_ms = 2200

// How far a key moves the sight while the whole map is showing.
const stride = 10.0

// In pixels. On a phone, a letter alone is too small to hit.
const finger_reach = 16.0

// `letters` has the index of each loop's letter and color. `on.hover` is given the number under the
// mouse, and `on.pick` one that's clicked, tapped or reached by the keys.
pub view FlowMap(
  atlas: Atlas,
  letters: [Int],
  traced: Number?,
  time: F64,
  on.hover: Number?,
  on.pick: Number,
) {
  var zoom = Zoom()

  // How wide the map is drawn, before any zooming.
  var pixels = width

  // The keyboard's pointer, which sets out from the traced number.
  var sight: Point? = none

  // The loop whose letter is being pointed at, or was tapped.
  var opened: Size? = none

  fn measure(layers: HTMLElement) {
    ResizeObserver(_ => @pixels = F64(layers.offset_width)).observe(layers)
  }

  // The arrows are taken, since they pan the map.
  fn steer(event: KeyEvent) {
    @opened = none  // Any key may take the letter out of view.
    if event.ctrl or event.alt or event.meta { return }
    angle = match event.code {
      "KeyW" => 0.0
      "KeyD" => 0.25
      "KeyS" => 0.5
      "KeyA" => 0.75
      else => return
    }

    event.prevent_default()
    from = @sight else atlas.sites[traced else 0].point
    moved = from.toward(angle, stride / @zoom.scale)
    to = Point { x: moved.x.clamp(0.0, width), y: moved.y.clamp(0.0, height) }
    @sight = to
    @opened = atlas.letter_near(to, core)
    @zoom = Zoom(scale: @zoom.scale, x: to.x / width, y: to.y / height)
    if atlas.number_near(to) is some(number) { on.pick(number) }
  }

  fn number_at(event: PointerEvent) -> Number? { atlas.number_near(point_of(event)) }

  fn letter_at(event: PointerEvent) -> Size? {
    reach = if event.touch { max(core, finger_reach * width / event.width) } else { core }
    atlas.letter_near(point_of(event), reach)
  }

  <Zoomable
    class="sky"
    label="The map of all ten thousand numbers"
    most={12.0}
    zoom={edit @zoom}
    on.keydown={steer(event)}
    on.focusout={(@sight, @opened) = (none, none)}
  >
    <div
      class="layers"
      role="presentation"
      class.flowing={time > 0.0}
      on.mount={measure(element)}
      on.pointermove={
        if event.touch { return }
        @opened = letter_at(event)
        on.hover(number_at(event))
      }
      on.pointerleave={
        @opened = none
        on.hover(none)
      }
      on.click={
        (@sight, @opened) = (none, letter_at(event))
        if number_at(event) is some(number) { on.pick(number) }
      }
    >
      <Basins atlas={atlas} letters={letters}/>
      <svg class="overlay" viewBox="0 0 {width} {height}" aria-hidden="true">
        if time > 0.0 { <Tide atlas={atlas} letters={letters} time={time}/> }
        if traced is some(number) {
          <WayHome atlas={atlas} number={number} map_pixels={@pixels * @zoom.scale}/>
        }
        for home in 0..atlas.discs.size {
          <Home atlas={atlas} home={home} index={letters[home]}/>
        }
        if @sight is some(point) {
          <path
            class="sight"
            d="M-14 0h9M5 0h9M0 -14v9M0 5v9"
            transform="translate({point.svg()}) scale({1.0 / @zoom.scale})"
          />
        }
      </svg>
    </div>
  </Zoomable>
  if @opened is some(home) {
    <Members cycle={atlas.flow.cycles[home]} index={letters[home]} key={home}/>
  }
}

fn point_of(event: PointerEvent) -> Point {
  Point { x: event.x * width / event.width, y: event.y * height / event.height }
}

// This floats over the map, since text inside the picture would be too small to read on a phone.
view Members(cycle: [Number], index: Size) {
  <floating.Panel
    id="members"
    anchor={:element(".home.loop-{index}")}
    placement={floating.Placement { align: :center }}
  >
    <p class="digits members loop-{index}">{with_arrows(cycle)}</p>
  </floating.Panel>
}

// The bands appear one after another, from the loops outward.
view Basins(atlas: Atlas, letters: [Int]) {
  live drawn = bands(atlas)
  live longest = atlas.flow.longest()
  live is_sparse = List.filled_by(atlas.discs.size, home => atlas.flow.basin_size(home) < 150)

  <svg
    class="basins"
    width={width}
    viewBox="0 0 {width} {height}"
    role="img"
    aria-label="Each number is a dot, joined to the number that it turns into"
  >
    for home, disc in atlas.discs key home {
      <circle
        class="glow loop-{letters[home]}"
        cx={disc.center.x}
        cy={disc.center.y}
        r={disc.radius + 6.0}
      />
    }
    for i, band in @drawn key i {
      <g
        class="band loop-{letters[band.home]}"
        class.sparse={@is_sparse[band.home]}
        style.animation-delay="{unfolding_ms * band.turns / (@longest + 1)}ms"
      >
        <path class="twigs" d={band.twigs}/>
        for size, river in band.rivers if not river.is_empty() key size {
          <path class="river" d={river} stroke-width={river_widths[size]}/>
        }
        <path class="dots" d={band.dots}/>
      </g>
    }
  </svg>
}

// A number that turns into itself is written out. A longer loop is a ring of dots round its letter.
view Home(atlas: Atlas, home: Size, index: Size) {
  live cycle = atlas.flow.cycles[home]
  live center = atlas.discs[home].center

  <g class="home loop-{index}">
    <circle cx={@center.x} cy={@center.y} r={core}/>
    if @cycle.size == 1 {
      <text class="alone" x={@center.x} y={@center.y}>{show(@cycle[0])}</text>
    } else {
      <text x={@center.x} y={@center.y}>{letter(index)}</text>
      for number in @cycle {
        <circle
          class="stop"
          cx={atlas.sites[number].point.x}
          cy={atlas.sites[number].point.y}
          r="3.5"
        />
      }
    }
  </g>
}

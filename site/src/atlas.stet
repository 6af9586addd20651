// Gives each of the ten thousand numbers a place on the map.
//
// Each loop is at the middle of a disc, and the numbers that reach it stand round it in bands, one
// for each turn that they take. A number owns a wedge of the disc, which it shares out among the
// numbers that turn into it.
import ./digits { Number, number_count }
import ./flow { Course, Flow }
import ./geometry { Point }
import ./packing { Disc, pack }

pub const width = 1000.0
pub const height = 800.0

// The radius that a loop is drawn at.
pub const core = 22.0

// `angle` and `distance` are measured from the middle of the number's disc. `catchment` counts the
// number itself and all that pass through it on their way to the loop.
pub data Site { point: Point, angle: F64, distance: F64, catchment: Int }

// `discs` has one for each of the flow's loops, and `sites` is indexed by number.
pub data Atlas { flow: Flow, discs: List<Disc>, sites: List<Site> }

data Wedge { start: F64 = 0.0, span: F64 = 0.0 }

pub fn chart(take flow: Flow) -> Atlas {
  // A disc's area follows the size of its basin, but none is too small to see.
  radii = List.filled_by(flow.cycles.size, home => {
    max((F64(flow.basin_size(home)) / F64(number_count)).sqrt(), 0.14)
  })

  discs = pack(radii, width, height)
  bands = List.filled_by(discs.size, home => band_edges(flow, home, discs[home].radius))

  outward = List<Number>
    .filled_by(number_count, number => number)
    .sorted_by(number => flow.courses[number].turns)
  catchments = count_catchments(flow, outward)
  wedges = share_wedges(flow, outward, catchments)

  sites = List.filled_by(number_count, number => {
    course = flow.courses[number]
    angle = wedges[number].start + wedges[number].span / 2.0
    distance = distance_out(number, course, catchments[number], bands[course.home])
    point = discs[course.home].center.toward(angle, distance)
    Site { point, angle, distance, catchment: catchments[number] }
  })

  Atlas { flow, discs, sites }
}

// The number whose dot is nearest to a point, if any is close.
pub fn Atlas.number_near(self, point: Point) -> Number? {
  var nearest: Number? = none, least = 24.0
  for number, site in @sites {
    distance = site.point.distance_to(point)
    if distance < least { (nearest, least) = (number, distance) }
  }

  nearest
}

// The position of the loop whose letter is within reach of a point. A loop of one has no letter.
pub fn Atlas.letter_near(self, point: Point, reach: F64) -> Size? {
  homes = List<Size>.filled_by(@discs.size, home => home)
  home = try homes.min_by(home => @discs[home].center.distance_to(point))
  is_near = @discs[home].center.distance_to(point) <= reach
  if is_near and @flow.cycles[home].size > 1 { home } else { none }
}

// The outer edge of each band, from the loop's own. A crowded band gets more room.
fn band_edges(flow: Flow, home: Size, radius: F64) -> List<F64> {
  turns = flow.courses.filter(course => course.home == home).map(course => course.turns)
  longest = turns.max() else panic("no number reaches this loop")
  var edges: List<F64> = [core]
  for band in 1..=longest {
    within = F64(turns.count(taken => taken <= band)) / F64(turns.size)
    edges.push(core + (radius - core) * (0.45 * F64(band) / F64(longest) + 0.55 * within.sqrt()))
  }

  edges
}

// A number that turns into itself is at the very middle, and a longer loop is on the core's edge.
fn distance_out(number: Int, course: Course, catchment: Int, edges: [F64]) -> F64 {
  if course.next == number { return 0.0 }
  if course.turns == 0 { return core }
  (inner, outer) = (edges[course.turns - 1], edges[course.turns])
  inner + (outer - inner) * depth_in_band(number, catchment)
}

// Numbers that nothing turns into are the great majority, and are scattered through their band so
// that each has a dot of its own.
fn depth_in_band(number: Int, catchment: Int) -> F64 {
  if catchment > 1 { return 0.7 }
  scatter = F64(number * number * 7919 % 10_007) / 10_007.0
  0.12 + 0.88 * scatter.sqrt()
}

fn count_catchments(flow: Flow, outward: [Number]) -> List<Int> {
  var catchments = List.filled(number_count, 1)
  for number in reverse outward {
    course = flow.courses[number]
    if course.turns > 0 { catchments[course.next] += catchments[number] }
  }

  catchments
}

fn share_wedges(flow: Flow, outward: [Number], catchments: [Int]) -> List<Wedge> {
  var wedges = List.filled(number_count, Wedge {})

  // A loop's numbers go round in order, each with a margin that keeps the small ones apart.
  for cycle in flow.cycles {
    total = F64(cycle.sum(number => catchments[number]))
    margin = if cycle.size == 1 { 0.0 } else { 0.012 }
    var start = 0.0
    for number in cycle {
      span = (1.0 - margin * F64(cycle.size)) * F64(catchments[number]) / total
      wedges[number] = Wedge { start, span }
      start += span + margin
    }
  }

  var given_out = List.filled(number_count, 0)
  for number in outward {
    course = flow.courses[number]
    if course.turns == 0 { continue }
    parent = wedges[course.next]
    share = parent.span / F64(catchments[course.next] - 1)
    wedges[number] = Wedge {
      start: parent.start + share * F64(given_out[course.next]),
      span: share * F64(catchments[number]),
    }

    given_out[course.next] += catchments[number]
  }

  wedges
}

// Turns the atlas into SVG paths. Ten thousand elements would be slow, so each band is a few paths.
import ./atlas { Atlas }
import ./digits { Number }
import ./geometry { Point, tau }

// The way from a number to the next, as a cubic Bézier curve.
pub data Curve { from: Point, leaving: Point, arriving: Point, to: Point }

// The numbers that take the same count of turns to reach the same loop. `twigs` leave the numbers
// that nothing turns into, and `rivers` leave the rest, with a path for each of `river_widths`.
pub data Band { home: Size, turns: Size, dots: Text = "", twigs: Text = "", rivers: List<Text> }

pub const river_widths = [0.45, 0.8, 1.4, 2.3, 3.6]

table river_class(catchment: Int) -> Size {
  0..=9      => 0
  10..=49    => 1
  50..=249   => 2
  250..=1249 => 3
  else       => 4
}

pub fn bands(atlas: Atlas) -> List<Band> {
  var found = Map<(Size, Size), Band>()
  for number, course in atlas.flow.courses {
    site = atlas.sites[number]
    edit band = found.get_or_insert((course.home, course.turns), Band {
      home: course.home,
      turns: course.turns,
      rivers: List.filled(river_widths.size, ""),
    })

    band.dots.add(dot(site.point))
    if course.turns == 0 { continue }
    if site.catchment == 1 {
      band.twigs.add(curve_from(atlas, number).svg())
    } else {
      band.rivers[river_class(site.catchment)].add(curve_from(atlas, number).svg())
    }
  }

  found.values()
}

// A line of no length, which a round cap makes into a dot.
pub fn dot(point: Point) -> Text { "M{point.svg()}h0" }

// A curve leaves and arrives heading for the middle of the disc. One with far to go bends round the
// disc as well, since a straight line would cut across the loop.
pub fn curve_from(atlas: Atlas, number: Number) -> Curve {
  course = atlas.flow.courses[number]
  (from, to) = (atlas.sites[number], atlas.sites[course.next])
  center = atlas.discs[course.home].center
  if to.distance == 0.0 or course.turns == 0 {
    return Curve { from: from.point, leaving: from.point, arriving: to.point, to: to.point }
  }

  halfway = (from.distance + to.distance) / 2.0
  sweep = to.angle - from.angle

  // Control points this far along the tangents make a circular arc.
  arc = halfway * 4.0 / 3.0 * (sweep * tau / 4.0).tan()
  bend = arc * min(sweep.abs() / 0.3, 1.0)
  Curve {
    from: from.point,
    leaving: center.toward(from.angle, halfway).toward(from.angle + 0.25, bend),
    arriving: center.toward(to.angle, halfway).toward(to.angle - 0.25, bend),
    to: to.point,
  }
}

pub fn Curve.svg(self) -> Text {
  "M{@from.svg()}C{@leaving.svg()} {@arriving.svg()} {@to.svg()}"
}

// The point that's this far along the curve, from 0 to 1.
pub fn Curve.at(self, part: F64) -> Point {
  rest = 1.0 - part
  (a, b, c, d) =
    (rest * rest * rest, 3.0 * rest * rest * part, 3.0 * rest * part * part, part * part * part)
  Point {
    x: a * @from.x + b * @leaving.x + c * @arriving.x + d * @to.x,
    y: a * @from.y + b * @leaving.y + c * @arriving.y + d * @to.y,
  }
}

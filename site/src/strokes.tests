import ./atlas { chart, core }
import ./flow { survey }

test "each number has one dot, and one line to its next unless it's in a loop" {
  atlas = chart(survey([:take_reverse, :sort_up]))
  drawn = bands(atlas)
  expect drawn.sum(band => band.dots.bytes.count(byte => byte == 'M')) == 10_000
  lines = drawn.map(band => band.twigs + band.rivers.join("")).join("")
  expect lines.bytes.count(byte => byte == 'M') == 10_000 - (1 + 2 + 4 + 5)

  // 8765 - 5678 is 3087, which sorts to 0378.
  curve = curve_from(atlas, 8765)
  expect curve.from == atlas.sites[8765].point and curve.to == atlas.sites[378].point
  expect lines.contains(curve.svg())
}

test "a line goes round a loop, and not through it" {
  // Nearly all of this flow joins its loop at one number, from every side.
  atlas = chart(survey([:sort_down, :halve]))
  for number, course in atlas.flow.courses {
    if course.turns < 2 { continue }
    expect curve_from(atlas, number).at(0.5).distance_to(atlas.discs[course.home].center) > core
  }
}

import ./atlas { chart }
import ./flow { survey }

test "each number has one dot, and one line to its next unless it's in a loop" {
  atlas = chart(survey([:take_reverse, :sort_up]))
  drawn = bands(atlas)
  expect drawn.sum(band => band.dots.bytes.count(byte => byte == 'M')) == 10_000
  lines = drawn.map(band => band.twigs + band.rivers.join("")).join("")
  expect lines.bytes.count(byte => byte == 'M') == 10_000 - (1 + 2 + 4 + 5)

  // 8765 - 5678 is 3087, which sorts to 0378.
  curve = curve_from(atlas, 8765)
  expect curve.from == atlas.sites[8765].point and curve.to == atlas.sites[378].point
  expect lines.contains(curve.svg())
}

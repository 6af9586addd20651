type Percent = Int where 1 <= it <= 100

test "one disc sits in the middle, and nearly fills the frame" {
  disc = pack([1.0], 1000.0, 800.0)[0]
  expect disc.center == Point { x: 500.0, y: 400.0 } and 370.0 < disc.radius < 400.0
}

test "discs keep their proportions, and stay apart and in the frame" (
  first: Percent,
  rest: List<Percent>,
) {
  radii = ([first] + rest[..min(rest.size, 7)]).map(percent => F64(percent) / 100.0)
  discs = pack(radii, 1000.0, 800.0)
  for i, disc in discs {
    expect (disc.radius / discs[0].radius - radii[i] / radii[0]).abs() < 0.000001
    expect disc.radius < disc.center.x < 1000.0 - disc.radius
    expect disc.radius < disc.center.y < 800.0 - disc.radius
    for other in discs[..i] {
      expect disc.center.distance_to(other.center) > disc.radius + other.radius
    }
  }
}

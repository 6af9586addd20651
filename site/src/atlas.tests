import ./flow { survey }
import ./machine { Level, invent }
import ./recipe { kaprekar }

test "6174 is at the middle of its disc, and everything but the ten repdigits drains into it" {
  atlas = chart(survey(kaprekar))
  expect atlas.sites[6174].point == atlas.discs[1].center
  expect atlas.sites[6174].catchment == 9990 and atlas.sites[0].catchment == 10

  // A difference is always a multiple of 9, so nothing turns into 3524.
  expect atlas.sites[3524].catchment == 1
}

test "every number has its own place in its loop's disc, and each turn takes it inward" {
  atlas = chart(survey(invent(Level.all[each(0..4)], each(1, 2, 3)).secret()))
  expect Set.of(atlas.sites.map(site => "{site.point.x} {site.point.y}")).size == 10_000
  for number, site in atlas.sites {
    course = atlas.flow.courses[number]
    disc = atlas.discs[course.home]
    expect site.point.distance_to(disc.center) <= disc.radius + 0.001
    if course.turns > 0 { expect atlas.sites[course.next].distance < site.distance }
  }
}

test "a point picks the nearest dot, and empty sky picks none" {
  atlas = chart(survey(kaprekar))
  expect atlas.number_near(atlas.sites[3524].point) == 3524
  expect atlas.number_near(Point { x: 1.0, y: 1.0 }) is none
}

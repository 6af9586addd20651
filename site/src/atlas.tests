import ./flow { survey }
import ./machine { Level, invent }
import ./recipe { kaprekar }

test "6174 is at the middle of its disc, and everything but the ten repdigits drains into it" {
  atlas = chart(survey(kaprekar))
  expect atlas.sites[6174].point == atlas.discs[1].center
  expect atlas.sites[6174].catchment == 9990 and atlas.sites[0].catchment == 10

  // A difference is always a multiple of 9, so nothing turns into 3524.
  expect atlas.sites[3524].catchment == 1
}

test "every number has its own place in its loop's disc, and each turn takes it inward" {
  atlas = chart(survey(invent(Level.all[each(0..4)], each(1, 2, 3)).secret()))
  expect Set.of(atlas.sites.map(site => "{site.point.x} {site.point.y}")).size == 10_000
  for number, site in atlas.sites {
    course = atlas.flow.courses[number]
    disc = atlas.discs[course.home]
    expect site.point.distance_to(disc.center) <= disc.radius + 0.001
    if course.turns > 0 { expect atlas.sites[course.next].distance < site.distance }
  }
}

test "a point picks the nearest dot, and empty sky picks none" {
  atlas = chart(survey(kaprekar))
  expect atlas.number_near(atlas.sites[3524].point) == 3524
  expect atlas.number_near(Point { x: 1.0, y: 1.0 }) is none
}

test "every number's label is in the frame, near its dot and clear of each loop's middle" {
  atlas = chart(survey(invent(Level.all[each(0..4)], each(1, 2, 81)).secret()))
  for number, site in atlas.sites {
    label = atlas.label_place(number, 1.0)
    expect 26.0 <= label.x <= width - 26.0 and 7.0 <= label.y <= height - 7.0
    expect 20.0 < label.distance_to(site.point) < 45.0
    for disc in atlas.discs {
      expect (label.x - disc.center.x).abs() > 51.0 or (label.y - disc.center.y).abs() > 37.0
    }
  }
}

test "on a phone, every label is large enough, in the frame, near its dot and clear of the middles" {
  // The last two have small loops crowded into a corner.
  (level, serial) =
    each((Level.warm_up, 1), (Level.fiendish, 81), (Level.gentle, 8), (Level.fiendish, 7502))
  atlas = chart(survey(invent(level, serial).secret()))
  map_pixels = each(279.0, 364.0)
  (scale, pixel) = (label_scale(map_pixels), width / map_pixels)
  expect 19.0 * scale >= 11.0 * pixel

  (across, down) = (26.0 * scale, 11.5 * scale)
  for number, site in atlas.sites {
    label = atlas.label_place(number, scale)
    expect across <= label.x <= width - across and down <= label.y <= height - down
    gap = max((label.x - site.point.x).abs() - across, (label.y - site.point.y).abs() - down)
    expect 8.0 < gap < 32.0 * pixel
    for disc in atlas.discs {
      (dx, dy) = ((label.x - disc.center.x).abs(), (label.y - disc.center.y).abs())
      expect dx > 25.0 + across or dy > 25.0 + down
    }
  }
}

test "a label has its usual size on a desk, and stops growing on a map too narrow for it" {
  expect label_scale(811.0) == 1.0 and label_scale(12_000.0) == 1.0
  expect label_scale(0.0) == label_scale(279.0)
}

test "a dot at the frame's side still has its label over it" {
  var atlas = chart(survey(kaprekar))
  atlas.sites[1].point = Point { x: 10.0, y: 100.0 }
  expect atlas.label_place(1, 1.0) == Point { x: 26.0, y: 79.0 }
}

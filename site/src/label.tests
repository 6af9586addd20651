import ./atlas { chart }
import ./flow { survey }
import ./machine { Level, invent }
import ./recipe { kaprekar }

test "every number's label is in the frame, near its dot and clear of each loop's middle" {
  atlas = chart(survey(invent(Level.all[each(0..4)], each(1, 2, 81)).secret()))
  for number, site in atlas.sites {
    label = label_place(atlas, number, 1.0)
    expect 26.0 <= label.x <= width - 26.0 and 7.0 <= label.y <= height - 7.0
    expect 20.0 < label.distance_to(site.point) < 45.0
    for disc in atlas.discs {
      expect (label.x - disc.center.x).abs() > 51.0 or (label.y - disc.center.y).abs() > 37.0
    }
  }
}

test "on a phone, every label is large enough, in the frame, near its dot and clear of the middles" {
  // The last two have small loops crowded into a corner.
  (level, serial) =
    each((Level.warm_up, 1), (Level.fiendish, 81), (Level.gentle, 8), (Level.fiendish, 7502))
  atlas = chart(survey(invent(level, serial).secret()))
  map_pixels = each(279.0, 364.0)
  (scale, pixel) = (label_scale(map_pixels), width / map_pixels)
  expect 19.0 * scale >= 11.0 * pixel

  (half_width, half_height) = (26.0 * scale, 11.5 * scale)
  for number, site in atlas.sites {
    label = label_place(atlas, number, scale)
    expect half_width <= label.x <= width - half_width
      and half_height <= label.y <= height - half_height
    gap = max(
      (label.x - site.point.x).abs() - half_width,
      (label.y - site.point.y).abs() - half_height,
    )
    expect 8.0 < gap < 32.0 * pixel
    for disc in atlas.discs {
      (dx, dy) = ((label.x - disc.center.x).abs(), (label.y - disc.center.y).abs())
      expect dx > 25.0 + half_width or dy > 25.0 + half_height
    }
  }
}

test "a label has its usual size on a desk, and stops growing on a map too narrow for it" {
  expect label_scale(811.0) == 1.0 and label_scale(12_000.0) == 1.0
  expect label_scale(0.0) == label_scale(279.0)
}

test "a dot at the frame's side still has its label over it" {
  var atlas = chart(survey(kaprekar))
  atlas.sites[1].point = Point { x: 10.0, y: 100.0 }
  expect label_place(atlas, 1, 1.0) == Point { x: 26.0, y: 79.0 }
}

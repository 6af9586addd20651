// Fits discs of given proportions into a frame, as large as they'll go without overlapping.
import ./geometry { Point }

pub data Disc { center: Point, radius: F64 }

data Bounds { left: F64, top: F64, right: F64, bottom: F64 }

// This is in the units of the radii that are passed in, which are about 1 at most.
const gap = 0.05
const angles_tried = 48

// The discs come back in the order of `radii`, which mustn't be empty.
pub fn pack(radii: [F64], width: F64, height: F64) -> List<Disc> {
  var discs = radii.map(radius => Disc { center: Point {}, radius })
  var placed = List<Disc>()
  largest_first = List.filled_by(radii.size, i => i).sorted_by(i => -radii[i])
  for i in largest_first {
    discs[i] = best_spot(placed, radii[i], width / height)
    placed.push(discs[i])
  }

  bounds = bounds_of(discs)
  scale = height / height_needed(bounds, width / height)
  discs.map(disc => Disc {
    center: Point {
      x: width / 2.0 + scale * (disc.center.x - (bounds.left + bounds.right) / 2.0),
      y: height / 2.0 + scale * (disc.center.y - (bounds.top + bounds.bottom) / 2.0),
    },
    radius: scale * disc.radius,
  })
}

// Tries the new disc all round each of the others, and keeps the spot that needs the least frame.
fn best_spot(placed: [Disc], radius: F64, aspect: F64) -> Disc {
  if placed.is_empty() { return Disc { center: Point {}, radius } }

  var spots = List<Disc>()
  for neighbor in placed {
    for i in 0..angles_tried {
      center = neighbor.center.toward(F64(i) / F64(angles_tried), neighbor.radius + radius + gap)
      is_clear =
        placed.all(other => center.distance_to(other.center) > other.radius + radius + gap / 2.0)
      if is_clear { spots.push(Disc { center, radius }) }
    }
  }

  // Between spots that need the same frame, the one nearer the largest disc is chosen.
  best = spots.min_by(spot => {
    height_needed(bounds_of(placed + [spot]), aspect) + spot.center.distance_to(Point {}) / 1000.0
  })

  best else panic("there's always room beside the outermost disc")
}

fn bounds_of(discs: [Disc]) -> Bounds {
  var bounds = Bounds { left: 0.0, top: 0.0, right: 0.0, bottom: 0.0 }
  for disc in discs {
    reach = disc.radius + gap
    bounds = Bounds {
      left: min(bounds.left, disc.center.x - reach),
      top: min(bounds.top, disc.center.y - reach),
      right: max(bounds.right, disc.center.x + reach),
      bottom: max(bounds.bottom, disc.center.y + reach),
    }
  }

  bounds
}

fn height_needed(bounds: Bounds, aspect: F64) -> F64 {
  max((bounds.right - bounds.left) / aspect, bounds.bottom - bounds.top)
}

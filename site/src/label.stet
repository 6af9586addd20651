// The label of the number that's followed on the map: how large it is, and where it goes.
// Lengths are in the map's units, unless their names say pixels.
import ./atlas { Atlas, core, height, width }
import ./digits { Number }
import ./geometry { Point }

// A label's type, and the room that the label takes, at a scale of 1.
pub const usual_font_size = 19.0
const usual_width = 52.0
const usual_height = 24.0

// The least space between a dot and its label.
const least_gap = 9.0

// The room that a loop's middle takes, with the dots on its edge.
const middle_radius = core + 4.0

// Smaller type than this can't be read.
const least_font_pixels = 11.5

// The map's width in a window 320 wide that has a scroll bar. On a narrower map a label shrinks
// with the rest, or it could find no room.
pub const narrowest_map_pixels = 279.0

// How many times its usual size a label has to be, to be read on a map that's drawn this wide.
pub fn label_scale(map_pixels: F64) -> F64 {
  max(1.0, least_font_pixels / usual_font_size * width / max(map_pixels, narrowest_map_pixels))
}

// The center of a number's label, which is the nearest place round its dot that has room.
pub fn label_place(atlas: Atlas, number: Number, scale: F64) -> Point {
  dot = atlas.sites[number].point
  (half_width, half_height) = (scale * usual_width / 2.0, scale * usual_height / 2.0)
  var gap = least_gap
  while gap < width {
    (x_offset, y_offset) = (gap + half_width, gap + half_height)

    // A label that's over or under its dot can slide sideways, and one beside it up or down.
    for slide in [0.0, -0.5, 0.5, -1.0, 1.0] {
      x = (dot.x + slide * half_width).clamp(half_width, width - half_width)
      y = (dot.y + slide * half_height).clamp(half_height, height - half_height)
      for place in [
        Point { x, y: dot.y - y_offset }, Point { x, y: dot.y + y_offset },
        Point { x: dot.x + x_offset, y }, Point { x: dot.x - x_offset, y },
      ] {
        if has_room(atlas, place, half_width, half_height) { return place }
      }
    }

    gap += 1.0
  }

  panic("the loops' middles can't fill the map")
}

fn has_room(atlas: Atlas, place: Point, half_width: F64, half_height: F64) -> Bool {
  is_in_frame =
    half_width <= place.x <= width - half_width and half_height <= place.y <= height - half_height
  is_in_frame and atlas.discs.all(disc => {
    (place.x - disc.center.x).abs() >= middle_radius + half_width
      or (place.y - disc.center.y).abs() >= middle_radius + half_height
  })
}

// All ten thousand numbers on the move at once. Those that meet travel on as one larger drop.
import ./atlas { Atlas }
import ./digits { Number, number_count }
import ./flow { Flow }
import ./strokes { curve_from, dot }

// The drops of one loop's color and one width, as a path of dots.
pub data Drops { home: Size, width: F64, path: Text = "" }

// For each number, how many of the ten thousand have become it after so many turns.
pub fn crowds_after(flow: Flow, turns: Int) -> List<Int> {
  var crowds = List.filled(number_count, 1)
  for _ in 0..turns {
    var moved = List.filled(number_count, 0)
    for number, crowd in crowds { moved[flow.courses[number].next] += crowd }
    crowds = moved
  }

  crowds
}

// `part` is how far the drops are through their next turn, from 0 to 1.
pub fn drops(atlas: Atlas, crowds: [Int], part: F64) -> List<Drops> {
  eased = part * part * (3.0 - 2.0 * part)
  var found = Map<(Size, Int), Drops>()
  for number, crowd in crowds {
    if crowd == 0 { continue }
    home = atlas.flow.courses[number].home

    // A drop is twice as wide for eight times the crowd.
    doublings = F64(crowd).log2().to_int_clamped(0, 13)
    edit group = found.get_or_insert((home, doublings), Drops {
      home,
      width: 2.0 * (F64(doublings) / 3.0).exp2(),
    })

    group.path.add(dot(curve_from(atlas, number).at(eased)))
  }

  found.values()
}

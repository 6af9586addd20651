part of fate

// A number has just one fate, so a clue can't carry anything besides its loop and its count.
pub proof fn has_one_fate(recipe: [Step], start: Number, one: Fate, other: Fate) {
  require is_fate(recipe, start, one.cycle, one.turns)
  require is_fate(recipe, start, other.cycle, other.turns)

  claim one == other

  // The number is in both loops by the later of the two counts, so they have the same members.
  later = max(one.turns, other.turns)
  stays_in_loop(recipe, start, one.cycle, one.turns, later)
  stays_in_loop(recipe, start, other.cycle, other.turns, later)  // And likewise the other.
  shares_all(recipe, one.cycle, other.cycle, after(recipe, start, later))
  shares_all(recipe, other.cycle, one.cycle, after(recipe, start, later))

  // So they start at the same smallest number, and run on together from there.
  prove one.cycle[0] == other.cycle[0]
  run_together(recipe, one.cycle, other.cycle, min(one.cycle.size, other.cycle.size))
}

// A number outside its loop takes one turn more than the number that it turns into.
pub proof fn fate_follows_turn(recipe: [Step], start: Number, cycle: [Number], turns: Int) {
  require turns > 0

  claim is_fate(recipe, start, cycle, turns)
    == (not cycle.has(start) and is_fate(recipe, turned(recipe, start), cycle, turns - 1))

  prove after(recipe, start, 0) == start
  prove every taken in 0..turns {
    after(recipe, turned(recipe, start), taken) == after(recipe, start, taken + 1)
  }
}

proof fn stays_in_loop(recipe: [Step], start: Number, cycle: [Number], from: Int, to: Int) {
  require is_loop(recipe, cycle), 0 <= from <= to, cycle.has(after(recipe, start, from))

  claim cycle.has(after(recipe, start, to))

  if from < to { stays_in_loop(recipe, start, cycle, from, to - 1) }
}

// Follows one loop from a shared number to its end, and then round from its start.
proof fn shares_all(recipe: [Step], one: [Number], other: [Number], shared: Number) {
  require is_loop(recipe, one), is_loop(recipe, other), one.has(shared), other.has(shared)

  claim every number in one { other.has(number) }

  if one.find(shared) is some(at) {
    shares_rest(recipe, one, other, at)
    shares_rest(recipe, one, other, 0)  // The last number turns into the first.
  }
}

proof fn shares_rest(recipe: [Step], one: [Number], other: [Number], from: Int) {
  require is_loop(recipe, one), is_loop(recipe, other), 0 <= from < one.size, other.has(one[from])

  claim every i in from..one.size { other.has(one[i]) }
  decreases one.size - from

  if from + 1 < one.size { shares_rest(recipe, one, other, from + 1) }
}

proof fn run_together(recipe: [Step], one: [Number], other: [Number], count: Int) {
  require is_loop(recipe, one), is_loop(recipe, other), one[0] == other[0]
  require 1 <= count <= min(one.size, other.size)

  claim every i in 0..count { one[i] == other[i] }

  if count > 1 { run_together(recipe, one, other, count - 1) }
}

// Where a number ends up when a recipe is repeated, and how long it takes to get there.
import ./digits { Number }
import ./recipe { turn, turned }
import ./steps { Step }

part proofs/fate

// All that feeding a number reveals. A loop is always written from its smallest number, so it
// doesn't give away where it was entered.
pub data Fate { cycle: List<Number>, turns: Size }

// The numbers visited, from the start until just before the first repeat. The loop is the part
// from `turns` on.
pub data Journey { trail: List<Number>, turns: Size } where turns < trail.size

// Where a number is after so many turns.
pub spec fn after(recipe: [Step], start: Number, turns: Int) -> Number {
  if turns <= 0 { start } else { turned(recipe, after(recipe, start, turns - 1)) }
}

// Each number turns into the next, and the last into the first.
pub spec fn is_loop(recipe: [Step], cycle: [Number]) -> Bool {
  cycle.size > 0
    and turned(recipe, cycle[cycle.size - 1]) == cycle[0]
    and every i in 1..cycle.size { turned(recipe, cycle[i - 1]) == cycle[i] }
}

pub spec fn has_no_repeats(numbers: [Number]) -> Bool {
  every later in 0..numbers.size {
    every earlier in 0..later { numbers[earlier] != numbers[later] }
  }
}

pub fn journey(recipe: [Step], start: Number) -> Journey {
  claim every i in 0..result.trail.size { result.trail[i] == after(recipe, start, i) }
  claim has_no_repeats(result.trail)
  claim is_loop(recipe, result.trail[result.turns..])
  claim terminates

  var trail = List<Number>(), places = Map<Number, Size>(), number = start
  loop {
    invariant number == after(recipe, start, trail.size)
    invariant every i in 0..trail.size { places.get(trail[i]) == i }
    invariant every seen, place in places { place < trail.size and trail[place] == seen }
    decreases 10_000 - trail.size

    if places.get(number) is some(turns) { return Journey { trail, turns } }
    places[number] = trail.size
    trail.push(number)
    proof pigeonhole_in_range(trail, seen => seen, 0, 10_000)
    number = turn(recipe, number)
  }
}

// The loop is a real one, and the count is exact: the number is in the loop after that many turns,
// and no sooner.
pub spec fn settles(recipe: [Step], start: Number, cycle: [Number], turns: Int) -> Bool {
  is_loop(recipe, cycle)
    and cycle.has(after(recipe, start, turns))
    and every sooner in 0..turns { not cycle.has(after(recipe, start, sooner)) }
}

// The loop is written once round, from its smallest number. That leaves no room to hint at anything
// else, as `has_one_fate` shows.
pub spec fn is_fate(recipe: [Step], start: Number, cycle: [Number], turns: Int) -> Bool {
  turns >= 0
    and settles(recipe, start, cycle, turns)
    and has_no_repeats(cycle)
    and every number in cycle { cycle[0] <= number }
}

pub fn fate_of(recipe: [Step], start: Number) -> Fate {
  claim settles(recipe, start, result.cycle, result.turns)
  claim has_no_repeats(result.cycle)
  claim every number in result.cycle { result.cycle[0] <= number }
  claim terminates
  claim never panics

  Journey { trail, turns } = journey(recipe, start)
  Fate { cycle: from_smallest(trail[turns..]), turns }
}

fn from_smallest(cycle: [Number]) -> List<Number> {
  var first = 0
  for at, number in cycle {
    invariant 0 <= first <= at and every i in 0..at { cycle[first] <= cycle[i] }

    if number < cycle[first] { first = at }
  }

  cycle[first..] + cycle[..first]
}

// How all ten thousand numbers flow under one recipe.
import ./digits { Number, number_count }
import ./fate { fate_of, settles }
import ./recipe { turn, turned }
import ./steps { Step }

// One number's part in the flow. `home` is the position of its loop in `Flow.cycles`.
pub data Course { next: Number, home: Size, turns: Size }

// `courses` is indexed by number.
pub data Flow { cycles: List<List<Number>>, courses: List<Course> }

pub fn survey(recipe: [Step]) -> Flow {
  claim result.courses.size == 10_000
  claim every number in 0..10_000 {
    is_true_course(recipe, result.cycles, number, result.courses[number])
  }

  // Each loop is listed once, and none is listed that no number reaches.
  claim result.cycles.all_distinct(cycle => cycle)
  claim every home in 0..result.cycles.size {
    any course in result.courses { course.home == home }
  }

  var cycles = List<List<Number>>(), courses = List<Course>()
  for number in 0..number_count {
    fate = fate_of(recipe, number)
    home = cycles.find(fate.cycle) else cycles.size
    if home == cycles.size { cycles.push(fate.cycle) }
    courses.push(Course { next: turn(recipe, number), home, turns: fate.turns })
  }

  Flow { cycles, courses }
}

spec fn is_true_course(
  recipe: [Step],
  cycles: [List<Number>],
  number: Number,
  course: Course,
) -> Bool {
  course.next == turned(recipe, number)
    and course.home < cycles.size
    and settles(recipe, number, cycles[course.home], course.turns)
    and cycles[course.home] == fate_of(recipe, number).cycle
    and course.turns == fate_of(recipe, number).turns
}

// How many numbers end up in this loop, counting its own.
pub fn Flow.basin_size(self, home: Size) -> Int { @courses.count(course => course.home == home) }

// A loop, and how many of the ten thousand numbers settle there.
pub data Basin { cycle: List<Number>, size: Int }

pub spec fn count_settling(recipe: [Step], cycle: List<Number>) -> Int {
  range_list(0, 10_000).count(number => fate_of(recipe, number).cycle == cycle)
}

// The loop where the most numbers settle. In a tie, it's the one with the smallest number.
pub fn main_basin(recipe: [Step]) -> Basin {
  claim any number in 0..10_000 { fate_of(recipe, number).cycle == result.cycle }
  claim result.size == count_settling(recipe, result.cycle)
  claim every number in 0..10_000 {
    other = fate_of(recipe, number).cycle
    size = count_settling(recipe, other)
    size < result.size or (size == result.size and result.cycle[0] <= other[0])
  }

  flow = survey(recipe)
  var best = Basin { cycle: flow.cycles[0], size: flow.basin_size(0) }
  for home, cycle in flow.cycles {
    size = flow.basin_size(home)
    if size > best.size or (size == best.size and cycle[0] < best.cycle[0]) {
      best = Basin { cycle, size }
    }
  }

  best
}

// The most turns that any number takes to settle.
pub fn Flow.longest(self) -> Int {
  claim every course in @courses { course.turns <= result }
  claim @courses.is_empty() or any course in @courses { course.turns == result }

  @courses.map(course => course.turns).max() else 0
}

// How many numbers are in their loops after this many turns.
pub fn Flow.settled_within(self, turns: Int) -> Int {
  @courses.count(course => course.turns <= turns)
}

// The numbers that this one passes through, from itself to the first that's in its loop.
pub fn Flow.way_home(self, number: Number) -> List<Number> {
  claim result.size == @courses[number].turns + 1 and result[0] == number
  claim every i in 1..result.size { result[i] == @courses[result[i - 1]].next }

  var way: List<Number> = [number]
  for taken in 0..@courses[number].turns { way.push(@courses[way[taken]].next) }
  way
}

// A recipe is a list of steps, and a turn is one pass through them.
import ./digits { Number, number_count }
import ./steps { Step }

pub type Recipe = List<Step>

// Sorting both ways and subtracting, which takes nearly every number to 6174.
pub const kaprekar: Recipe = [:sort_down, :take_reverse]

pub fn turn(recipe: [Step], start: Number) -> Number {
  claim result == turned(recipe, start)

  var number = start
  for step in recipe { number = step.apply(number, start) }

  number
}

pub spec fn turned(recipe: [Step], start: Number) -> Number {
  last = recipe.last() else return start
  last.apply(turned(recipe[..recipe.size - 1], start), start)
}

// Whether one turn of each gives the same answer for all ten thousand numbers, however differently
// the two are written.
pub fn are_same(one: [Step], other: [Step]) -> Bool {
  claim result == every number in 0..10_000 { turned(one, number) == turned(other, number) }

  for number in 0..number_count {
    if turn(one, number) != turn(other, number) { return false }
  }

  true
}

// Whether the recipe sends everything to one place immediately.
pub fn collapses(recipe: [Step]) -> Bool {
  claim result == every number in 0..10_000 { turned(recipe, number) == turned(recipe, 0) }

  place = turn(recipe, 0)
  for number in 0..number_count {
    if turn(recipe, number) != place { return false }
  }

  true
}

// Whether leaving out some of the whole's steps, or none, can leave just these, in this order.
pub spec fn is_part(steps: [Step], whole: [Step]) -> Bool {
  last = whole.last() else return steps.is_empty()
  before = whole[..whole.size - 1]
  is_part(steps, before) or (steps.last() == last and is_part(steps[..steps.size - 1], before))
}

// Every part of a recipe, from none of it to all of it.
pub fn parts(whole: [Step]) -> List<Recipe> {
  claim every steps: List<Step> { result.has(steps) == is_part(steps, whole) }

  last = whole.last() else return [[]]
  without_last = parts(whole[..whole.size - 1])
  without_last + without_last.map(part => part + [last])
}

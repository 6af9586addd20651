// So few two-step recipes make good puzzles that drawing them at random would soon repeat one. They
// are listed here and dealt in turn, and a test in machine.tests checks that none is missing.
import ./recipe { Recipe }

// This is a function so that package.stet can keep it from the views, as it can't a constant.
pub fn good_pairs() -> [Recipe] { listed }

const listed: List<Recipe> = [
  [:take_reverse, :rotate],
  [:sort_up, :take_reverse],
  [:gaps, :flip],
  [:sort_down, :halve],
  [:add_reverse, :multiply_halves],
  [:take_reverse, :sort_down],
  [:nudge, :halve],
  [:sort_down, :take_start],
  [:gaps, :take_reverse],
  [:multiply_halves, :double],
  [:flip, :halve],
  [:add_reverse, :take_reverse],
  [:add_start, :multiply_halves],
  [:gaps, :nudge],
  [:rotate, :take_reverse],
  [:halve, :sort_down],
  [:multiply_halves, :add_reverse],
  [:take_reverse, :gaps],
  [:halve, :take_start],
  [:take_reverse, :sort_up],
  [:halve, :nudge],
  [:take_reverse, :multiply_halves],
  [:take_reverse, :add_reverse],
  [:halve, :flip],
  [:multiply_halves, :take_reverse],
]

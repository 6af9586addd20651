// Inventing machines. A level and a serial number always give the same one, so a link can share it.
import json { Json }
import random
import ./fate { fate_of }
import ./flow { Flow, survey }
import ./pairs { good_pairs }
import ./recipe { Recipe, are_same, collapses, is_part, kaprekar, parts, turned }
import ./steps { Step }

// `par` is the most coins that still earn three stars.
pub table Level | title: Str | step_count: Size | tray_size: Size | par: Int {
  warm_up       | "Warm-up"  | 2                | 4               | 10
  gentle        | "Gentle"   | 2                | 6               | 15
  tricky        | "Tricky"   | 3                | 8               | 25
  fiendish      | "Fiendish" | 4                | 10              | 40
}

pub Level is Json

pub const highest_serial = 9999

pub type Serial = Int where 1 <= it <= highest_serial

// These keep a machine's loops few enough to tell apart, and its map possible to read.
const most_loops = 8
const longest_loop = 9
const fewest_turns = 3
const most_turns = 40

// The tray holds the steps that the player builds guesses from, each of which can be used once.
pub type Machine { steps: Recipe, pub readonly tray: List<Step> }
  // A recipe that sends everything to one place immediately is never hidden in a machine.
  claim any number in 0..10_000 { turned(@steps, number) != turned(@steps, 0) }
  // The secret can always be built from the tray.
  claim every step in @steps {
    @tray.has(step) and @steps.count(other => other == step) == 1
  }
  // The tray is in the order of the table of steps, so its order says nothing about the secret.
  claim is_in_order(@tray)

// package.stet lets only game.stet call this.
pub fn Machine.secret(self) -> read Recipe { @steps }

// This is no secret, since the level says it.
pub fn Machine.step_count(self) -> Size {
  claim result == @secret().size

  @steps.size
}

spec fn is_in_order(tray: [Step]) -> Bool {
  every later in 0..tray.size {
    every earlier in 0..later { Int(tray[earlier]) < Int(tray[later]) }
  }
}

// Returns none for a recipe that has to be discarded.
pub fn Machine.of(secret: [Step], tray: [Step]) -> Machine? {
  proved require is_in_order(tray)

  spec is_varied = any number in 0..10_000 { turned(secret, number) != turned(secret, 0) }
  claim (result is not none) == (is_varied and can_build(tray, secret))
  claim if result is some(machine) { machine.secret() == secret and machine.tray == tray }

  if collapses(secret) { return none }
  if not secret.all(step => tray.has(step) and secret.count(other => other == step) == 1) {
    return none
  }

  Machine { steps: secret, tray }
}

// The part of a recipe that can be built from the tray.
pub fn Machine.buildable(self, recipe: [Step]) -> Recipe {
  claim can_build(@tray, result)
  claim if can_build(@tray, recipe) { result == recipe }

  var built = List<Step>()
  for step in recipe {
    if @tray.has(step) and not built.has(step) { built.push(step) }
  }

  built
}

spec fn can_build(tray: [Step], recipe: [Step]) -> Bool {
  recipe.all_distinct(step => step) and every step in recipe { tray.has(step) }
}

pub fn invent(level: Level, serial: Serial) -> Machine {
  claim if level is :tricky | :fiendish { makes_good_puzzle(result.secret()) }
  claim result.secret().size == level.step_count

  var rng = random.stream(serial, Int(level))
  secret = match level {
    :warm_up => kaprekar
    :gentle => good_pairs()[(serial - 1) % good_pairs().size]
    else => draw_secret(level.step_count, edit rng)
  }

  // The tray is put in a fixed order, so that it says nothing about the secret.
  unused = Step.all.filter(step => not secret.has(step))
  decoys = rng.sample(unused, level.tray_size - secret.size)
  tray = Step.all.filter(step => secret.has(step) or decoys.has(step))
  Machine.of(secret, tray) else panic("a good puzzle was discarded")
}

// About one recipe in ten makes a good puzzle, so this soon ends.
fn draw_secret(step_count: Size, edit rng: random.Rng) -> Recipe {
  claim makes_good_puzzle(result)

  loop {
    secret = rng.sample(Step.all, step_count)
    if is_good_puzzle(secret) { return secret }
  }
}

// What README.md promises of a machine, with its figures written out.
spec fn makes_good_puzzle(secret: [Step]) -> Bool {
  flow = survey(secret)
  (any number in 0..10_000 { turned(secret, number) != turned(secret, 0) })
    and every_step_matters(secret)
    and flow.cycles.size <= 8
    and (every cycle in flow.cycles { cycle.size <= 9 })
    and (any course in flow.courses { course.turns >= 3 })
    and (every course in flow.courses { course.turns <= 40 })
    and flow.courses.count(course => flow.cycles[course.home] != [0]) >= 1000
}

// No part of the secret does the same as the whole.
spec fn every_step_matters(secret: [Step]) -> Bool {
  every part: List<Step> {
    if is_part(part, secret) and part.size < secret.size {
      any number in 0..10_000 { turned(secret, number) != turned(part, number) }
    }
  }
}

fn is_good_puzzle(secret: [Step]) -> Bool {
  // Passing over a good one would matter too, since an old link would then meet another machine.
  claim result == makes_good_puzzle(secret)

  not collapses(secret)
    and samples_settle_well(secret)
    and needs_every_step(secret)
    and has_good_shape(survey(secret))
}

// A survey is slow, and a few numbers are enough to rule out most recipes.
fn samples_settle_well(secret: [Step]) -> Bool {
  [1, 592, 1234, 3907, 4848, 6015, 7321, 9876].all(number => {
    fate = fate_of(secret, number)
    fate.cycle.size <= longest_loop and fate.turns <= most_turns
  })
}

// A step that changes nothing, or steps that cancel, could never be deduced.
fn needs_every_step(secret: [Step]) -> Bool {
  parts(secret).all(part => part.size >= secret.size or not are_same(secret, part))
}

// Nearly everything ending at 0000 would leave too little to go on.
fn has_good_shape(flow: Flow) -> Bool {
  flow.cycles.size <= most_loops
    and flow.cycles.all(cycle => cycle.size <= longest_loop)
    and fewest_turns <= flow.longest() <= most_turns
    and flow.courses.count(course => flow.cycles[course.home] != [0]) >= 1000
}

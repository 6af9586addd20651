test "the warm-up hides Kaprekar's recipe" { expect invent(:warm_up, 1).secret() == kaprekar }

test "a recipe that sends everything to one place immediately is discarded" {
  expect Machine.of([:take_start], Step.all) is none
  expect Machine.of([:flip, :add_start], Step.all) is none
  expect Machine.of([:add_start, :flip], Step.all) is not none
}

test "a recipe that the tray can't build is discarded" {
  expect Machine.of([:rotate, :halve], [:rotate, :double]) is none
  expect Machine.of([:rotate, :rotate], [:rotate, :double]) is none
}

test "poor puzzles are passed over" {
  expect is_good_puzzle(kaprekar) and is_good_puzzle([:take_reverse, :sort_up])
  expect not is_good_puzzle([:reverse, :sort_up, :take_reverse])  // The sort undoes the reverse.
  expect not is_good_puzzle([:take_reverse, :add_start, :take_start])  // The last two cancel.
  expect not is_good_puzzle([:rotate, :nudge])  // Every number is in a loop already.
  expect not is_good_puzzle([:flip, :add_start])  // Everything goes straight to 9999.
  expect not is_good_puzzle([:halve])  // Everything ends at 0000.
}

test "no part of these secrets does the same as the whole" {
  (level, serial) = each((Level.fiendish, 28), (Level.fiendish, 100), (Level.tricky, 82))
  machine = invent(level, serial)
  secret = machine.secret()
  expect (secret.size, machine.tray.size) == (if level == :tricky { (3, 8) } else { (4, 10) })

  // Each bit of `kept` stands for a step, and the number with all of them set is left out.
  for kept in 0..(1 << secret.size) - 1 {
    var part = List<Step>()
    for at, step in secret {
      if (kept >> at) & 1 == 1 { part.push(step) }
    }

    expect not are_same(part, secret)
  }
}

test "a machine is the size that its level promises, with loops that fit the page" {
  level = Level.all[each(0..Level.all.size)]
  machine = invent(level, each(1, 2, 3, 9999))
  expect machine.secret().size == level.step_count and machine.tray.size == level.tray_size

  flow = survey(machine.secret())
  expect flow.cycles.size <= 8 and flow.cycles.all(cycle => cycle.size <= 9)
  expect 3 <= flow.longest() <= 40
}

test "the gentle machines are all the good two-step recipes but Kaprekar's, once each" {
  set_time_limit(120s)
  for first in Step.all {
    for second in Step.all {
      pair: Recipe = [first, second]
      is_wanted = first != second and is_good_puzzle(pair) and not are_same(pair, kaprekar)
      listed = good_pairs().count(other => are_same(other, pair))
      expect listed == (if is_wanted { 1 } else { 0 })
    }
  }
}

// Links and saved games name a machine by its level and serial, so these must never change.
test "a serial number keeps its machine" {
  expect invent(:gentle, 1).secret() == [:take_reverse, :rotate]
  expect invent(:gentle, 26).secret() == [:take_reverse, :rotate]
  expect invent(:tricky, 1).secret() == [:halve, :rotate, :add_reverse]
  expect invent(:fiendish, 2).secret() == [:multiply_halves, :double, :take_reverse, :add_reverse]
}

// Each line is "level serial: secret | spare tiles". Never remake it.
const dealt: Str = embed "golden/machines.txt"

test "a serial number keeps its secret and its spare tiles" {
  set_time_limit(120s)
  expect dealt.lines().size == 99
  for line in dealt.lines() {
    words = line.cut(':').0.words().list()
    level = Level.from_name(words[0]) else panic("that isn't a level")
    serial = Serial.of(words[1].to_int() else 0) else panic("that isn't a serial number")
    machine = invent(level, serial)
    spares = machine.tray.filter(step => not machine.secret().has(step))
    expect "{level.name} {serial}: {names(machine.secret())} | {names(spares)}" == line
  }
}

fn names(steps: [Step]) -> Text { steps.map(step => step.name).join(" ") }

// A step that was seldom a spare would give itself away by being in the tray.
test "each step that isn't in the secret is a spare tile about as often as any other" {
  set_time_limit(120s)
  var unused = List.filled(Step.all.size, 0), spare = List.filled(Step.all.size, 0)
  for serial in 1..=3000 {
    machine = invent(:gentle, serial)
    for step in Step.all.filter(step => not machine.secret().has(step)) {
      unused[Int(step)] += 1
      if machine.tray.has(step) { spare[Int(step)] += 1 }
    }
  }

  // Four of the fourteen are drawn, and a seventh either way is about four standard deviations.
  for at, chances in unused {
    expect (14 * spare[at] - 4 * chances).abs() < 4 * chances / 7
  }
}

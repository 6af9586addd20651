part of miss

spec fn wrong_turns_settle_alike(secret: [Step], guess: [Step]) -> Bool {
  every number in 0..10_000 {
    agree_at(secret, guess, number) or fate_of(guess, number) == fate_of(secret, number)
  }
}

// If every number whose first turn is wrong still settles as it should, then all the others do.
proof fn wrong_turns_suffice(secret: [Step], guess: [Step]) {
  require wrong_turns_settle_alike(secret, guess)

  claim every number in 0..10_000 { fate_of(guess, number) == fate_of(secret, number) } by {
    fate = fate_of(secret, number)
    shares_fate(secret, guess, number, fate.cycle, fate.turns)
    has_one_fate(guess, number, fate, fate_of(guess, number))
  }
}

// Follows the number while the two agree, until it meets a wrong turn or its loop.
proof fn shares_fate(
  secret: [Step],
  guess: [Step],
  start: Number,
  cycle: List<Number>,
  turns: Size,
) {
  require wrong_turns_settle_alike(secret, guess), is_fate(secret, start, cycle, turns)

  claim is_fate(guess, start, cycle, turns)
  decreases turns

  if not agree_at(secret, guess, start) {
    has_one_fate(secret, start, Fate { cycle, turns }, fate_of(secret, start))
  } else if turns > 0 {
    fate_follows_turn(secret, start, cycle, turns)
    shares_fate(secret, guess, turned(secret, start), cycle, turns - 1)
  } else if cycle.first_where(member => not agree_at(secret, guess, member)) is some(member) {
    has_one_fate(secret, member, Fate { cycle, turns }, fate_of(secret, member))
  }
}

import ./recipe { kaprekar }

test "Kaprekar's flow has its published shape" {
  flow = survey(kaprekar)
  expect flow.cycles == [[0], [6174]]
  expect flow.basin_size(0) == 10 and flow.basin_size(1) == 9990
  expect flow.longest() == 7

  // 6174 is reached in exactly 0 to 7 turns by 1, 383, 576, 2400, 1272, 1518, 1656 and 2184
  // numbers. The ten numbers with four equal digits come on top of those.
  settled = List.filled_by(8, turns => flow.settled_within(turns))
  expect settled == [2, 394, 970, 3370, 4642, 6160, 7816, 10_000]
}

test "each loop is listed once, however it's entered" {
  // The sizes come from a separate program in Python.
  flow = survey([:take_reverse, :sort_up])
  shapes = List.filled_by(flow.cycles.size, home => (flow.cycles[home].size, flow.basin_size(home)))
  expect shapes == [(1, 100), (2, 2602), (4, 4833), (5, 2465)]
  expect flow.longest() == 9
}

test "the main loop is the one where the most numbers settle" {
  expect main_basin(kaprekar) == Basin { cycle: [6174], size: 9990 }
  expect main_basin([:gaps, :flip]) == Basin { cycle: [9999], size: 10_000 }
  expect main_basin([:double, :add_start, :gaps]) == Basin { cycle: [22, 606, 7777], size: 5366 }
}

test "a tie goes to the loop with the smallest number, and not to the one that's reached first" {
  recipe: List<Step> = [:add_digits, :flip, :add_start]
  expect main_basin(recipe) == Basin { cycle: [9966, 9969], size: 2222 }

  flow = survey(recipe)
  first_tied = List.filled_by(flow.cycles.size, home => flow.basin_size(home)).find(2222)
  expect first_tied is some(home) and flow.cycles[home][0] > 9966
}

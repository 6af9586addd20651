import ./recipe { kaprekar }

test "Kaprekar's flow has its published shape" {
  flow = survey(kaprekar)
  expect flow.cycles == [[0], [6174]]
  expect flow.basin_size(0) == 10 and flow.basin_size(1) == 9990
  expect flow.longest() == 7

  // 6174 is reached in exactly 0 to 7 turns by 1, 383, 576, 2400, 1272, 1518, 1656 and 2184
  // numbers. The ten numbers with four equal digits come on top of those.
  settled = List.filled_by(8, turns => flow.settled_within(turns))
  expect settled == [2, 394, 970, 3370, 4642, 6160, 7816, 10_000]
}

test "each loop is listed once, however it's entered" {
  // The sizes come from a separate program in Python.
  flow = survey([:take_reverse, :sort_up])
  shapes = List.filled_by(flow.cycles.size, home => (flow.cycles[home].size, flow.basin_size(home)))
  expect shapes == [(1, 100), (2, 2602), (4, 4833), (5, 2465)]
  expect flow.longest() == 9
}

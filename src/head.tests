test "a set of nozzles, worked by hand" {
  set = NozzleSet.where_true(nozzle => nozzle is 0 | 4 | 6 | 251)
  expect set.words == [0b11, 0, 0b10, 1 << 62]
  expect set.list() == [0, 4, 6, 251]
  expect NozzleSet.where_true(_ => true).words == [(u64(1) << 63) - 1; 4]
}

test "a sweep starts with its leading column at one edge, and ends with the last at the other" {
  last_tick = ticks_per_sweep(100) - 1
  expect x_at(100, :rightward, 3, 0) == 0 and x_at(100, :rightward, 0, last_tick) == 99
  expect x_at(100, :leftward, 0, 0) == 99 and x_at(100, :leftward, 3, last_tick) == 0
  expect x_at(100, :rightward, 1, 0) == -46 and x_at(100, :leftward, 2, 0) == 145
}

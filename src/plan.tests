fn plan_for(length: head.Length, dead: [Int]) -> Plan {
  Plan(Roll { width: 100, length }, NozzleSet.where_true(nozzle => dead.has(nozzle)))
}

// How many dots in 64 each nozzle of team 7 prints.
fn loads(dead: [Int]) -> List<Int> {
  plan = plan_for(1000, dead)
  [7, 70, 133, 196].map(nozzle => plan.turns[nozzle].count_ones())
}

test "a dead nozzle's share is spread evenly over its teammates" {
  expect loads([]) == [16, 16, 16, 16]
  expect loads([70]) == [22, 0, 21, 21]
  expect loads([7, 196]) == [0, 32, 32, 0]
  expect loads([7, 70, 196]) == [0, 0, 64, 0]
  expect loads([6, 8, 71]) == [16, 16, 16, 16]
}

test "a dead team stops a roll that reaches its first row, and no shorter one" {
  team = [7, 70, 133, 196]  // In pass 5, nozzle 196 is over row 5 * 63 + 196 * 5 - 1255 = 40.
  expect plan_for(each(41, 1 << 56), team) fails UnprintableRow { row: 40 }
  expect plan_for(40, team).roll.length == 40
  expect "{UnprintableRow { row: 40 }}"
    == "row 40 has no healthy nozzle, since 7, 70, 133, 196 are all dead"
}

test "any one column can do all the work" {
  column = each(0..4)
  plan = plan_for(1000, List.filled_by(252, n => n).filter(nozzle => nozzle % 4 != column))
  for nozzle, turns in plan.turns {
    expect turns == if nozzle % 4 == column { u64.max_value() } else { 0 }
  }
}

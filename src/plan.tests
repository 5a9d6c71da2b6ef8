import ./model

fn plan_for(length: head.Length, dead: [Int], weak: [Int] = []) -> Plan {
  Plan(Roll { width: 100, length }, model.set_of(dead), model.set_of(weak))
}

fn rested_by(plan: Plan) -> List<Nozzle> { plan.rested().list() }

// How many dots in 64 each nozzle of team 7 prints.
fn loads(dead: [Int], weak: [Int] = []) -> List<Int> {
  plan = plan_for(1000, dead, weak)
  [7, 70, 133, 196].map(nozzle => plan.turns[nozzle].count_ones())
}

test "a dead nozzle's share is spread evenly over its teammates" {
  expect loads([]) == [16, 16, 16, 16]
  expect loads([70]) == [22, 0, 21, 21]
  expect loads([7, 196]) == [0, 32, 32, 0]
  expect loads([7, 70, 196]) == [0, 0, 64, 0]
  expect loads([6, 8, 71]) == [16, 16, 16, 16]
}

test "a dead team stops a roll that reaches its first row, and no shorter one" {
  team = [7, 70, 133, 196]  // In pass 5, nozzle 196 is over row 5 * 63 + 196 * 5 - 1255 = 40.
  expect plan_for(each(41, 1 << 56), team) fails UnprintableRow { row: 40 }
  expect plan_for(40, team).roll.length == 40
  expect "{UnprintableRow { row: 40 }}"
    == "row 40 has no healthy nozzle, since 7, 70, 133, 196 are all dead"
}

test "any one column can do all the work" {
  column = each(0..4)
  plan = plan_for(1000, List.filled_by(252, n => n).filter(nozzle => nozzle % 4 != column))
  for nozzle, turns in plan.turns {
    expect turns == if nozzle % 4 == column { u64.max_value() } else { 0 }
  }
}

test "a weak nozzle's share goes to the teammates that are neither dead nor weak" {
  expect loads([], weak: [70]) == [22, 0, 21, 21]
  expect loads([196], weak: [7]) == [0, 32, 32, 0]
  expect loads([70], weak: [7, 70, 196]) == [0, 0, 64, 0]
}

test "weak nozzles with no sound teammate share the work as if they were sound" {
  expect loads([], weak: [7, 70, 133, 196]) == [16, 16, 16, 16]
  expect loads([70], weak: [7, 133, 196]) == [22, 0, 21, 21]
  expect loads([7, 70, 196], weak: [133]) == [0, 0, 64, 0]
}

test "weak nozzles with no sound teammate only rest on a roll that ends before their first row" {
  (dead, weak) = ([70], [3, 7, 70, 133, 196])
  expect rested_by(plan_for(each(1, 40), dead, weak)) == [3, 7, 133, 196]
  expect rested_by(plan_for(each(41, 63, 1 << 56), dead, weak)) == [3]
}

test "a team in any state has the turns that it would if its rested nozzles were dead" {
  team = [7, 70, 133, 196]
  (dead_seats, weak_seats) = (each(0..15), each(0..16))
  dead = team.filter(nozzle => (dead_seats >> (nozzle / 63)) & 1 == 1)
  weak = team.filter(nozzle => (weak_seats >> (nozzle / 63)) & 1 == 1)
  has_sound_nozzle = (dead_seats | weak_seats) != 15
  rested = weak.filter(nozzle => has_sound_nozzle and not dead.has(nozzle))
  plan = plan_for(1000, dead, weak)
  expect rested_by(plan).map(nozzle => Int(nozzle)) == rested
  expect plan.turns == plan_for(1000, dead + rested).turns

  working = loads(dead, weak).filter(load => load > 0)
  expect working.size == 4 - dead.size - rested.size and working.sum() == 64
  expect working.all(load => working.all(other => load - other <= 1))
}

// What a job's passes put on the paper. These claims go by the head's geometry, and say nothing of
// teams or owners.
part of driver

spec fn is_job(sweeps: [Sweep], plan: Plan) -> Bool {
  sweeps.size == weave.pass_count(plan.roll.length)
    and every pass in 0..sweeps.size { is_pass(sweeps[pass], plan, pass) }
}

// Whether this nozzle fires the design's dot at (x, row) in a sweep, if the design has one there.
spec fn plays(orders: Sweep, nozzle: Nozzle, x: Size, row: Size) -> Bool {
  orders.played_row(nozzle) == row and head.has_turn(orders.turns[nozzle], x)
}

// Every drop comes from a healthy nozzle, and lands on the roll, just where the design has it.
pub proof fn every_drop_lands_in_place(
  orders: Sweep,
  plan: Plan,
  pass: Size,
  nozzle: Nozzle,
  x: Size,
) {
  require is_pass(orders, plan, pass), x < plan.roll.width, head.has_turn(orders.turns[nozzle], x)

  claim not plan.dead.has(nozzle)
  claim 0 <= orders.played_row(nozzle) < plan.roll.length
  claim device.landing_row(pass * weave.advance, nozzle) == orders.played_row(nozzle)
  claim orders.landing_x(plan.roll.width, nozzle, x) == x
}

// No dot is left out, even at the roll's two ends.
pub proof fn every_dot_is_played(sweeps: [Sweep], plan: Plan, x: Size, row: Size) {
  require is_job(sweeps, plan), row < plan.roll.length

  claim any pass in 0..sweeps.size {
    any nozzle: Nozzle { plays(sweeps[pass], nozzle, x, row) }
  }

  plans.every_dot_is_assigned(plan, x, row)
}

// No dot is played twice, by two nozzles or in two passes.
pub proof fn no_dot_is_played_twice(
  sweeps: [Sweep],
  plan: Plan,
  x: Size,
  row: Size,
  pass: Size,
  nozzle: Nozzle,
  other_pass: Size,
  other_nozzle: Nozzle,
) {
  require is_job(sweeps, plan), pass < sweeps.size, other_pass < sweeps.size
  require plays(sweeps[pass], nozzle, x, row), plays(sweeps[other_pass], other_nozzle, x, row)

  claim pass == other_pass and nozzle == other_nozzle

  plans.no_dot_is_assigned_twice(plan, x, row, pass, nozzle, other_pass, other_nozzle)
}

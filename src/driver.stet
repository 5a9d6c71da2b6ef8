// Prints a roll, one pass at a time. Nothing that it holds depends on the roll's length.
part proofs/driver

import ./device { Printer, Sweep }
import ./head { Nozzle, NozzleSet, Turns }
import ./plan as plans { Plan }
import ./weave

pub type Driver {
  pub readonly plan: Plan,
  pub readonly pass: Size = 0,

  // These are kept from pass to pass, since the turns only change at the roll's ends.
  orders: Sweep,
}
  claim spares(@orders, @plan.idle)
  claim if @pass > 0 { has_turns_for(@orders.turns, @plan, @pass - 1) }

pub fn Driver.new(plan: Plan) -> Driver {
  claim result.plan == plan and result.pass == 0

  orders = Sweep {
    direction: :rightward,
    first_row: 0,
    delays: [0; head.column_count],
    turns: [0; head.nozzle_count],
  }

  Driver { plan, orders }
}

pub fn Driver.is_done(self) -> Bool { @pass >= weave.pass_count(@plan.roll.length) }

pub fn Driver.print_pass(edit self) {
  require not @is_done()

  // An idle nozzle is never fired, whether it's dead or rested.
  claim before Printer.sweep(orders) { spares(orders, (old self).plan.idle) }

  // It sends this pass's sweep, and then advances the paper, once each.
  claim before Printer.sweep(orders) { is_pass(orders, (old self).plan, (old self).pass) }
  claim before Printer.feed(rows) { rows == weave.advance and Printer.sweep called }
  claim Printer.sweep.calls.size == 1 and Printer.feed.calls.size == 1
  claim @pass == old @pass + 1 and @plan == old @plan

  direction = weave.direction_of(@pass)
  @orders.direction = direction
  @orders.first_row = weave.row_under(@pass, 0)
  for column in 0..head.column_count { @orders.delays[column] = weave.delay(direction, column) }
  if @is_near_an_end() { @orders.turns = turns_on_paper(@plan, @pass) }
  Printer.sweep(@orders)
  Printer.feed(weave.advance)
  @pass += 1
}

pub spec fn spares(orders: Sweep, nozzles: NozzleSet) -> Bool {
  every nozzle: Nozzle {
    if nozzles.has(nozzle) { orders.turns[nozzle] == 0 }
  }
}

// Whether these are the orders for a pass. proofs/driver.stet shows what such passes print.
pub spec fn is_pass(orders: Sweep, plan: Plan, pass: Size) -> Bool {
  orders.direction == weave.direction_of(pass)
    and orders.first_row == weave.row_under(pass, 0)
    and (every column in 0..head.column_count {
      orders.delays[column] == weave.delay(orders.direction, column)
    })
    and has_turns_for(orders.turns, plan, pass)
}

// A nozzle has the plan's turns if it's over the roll in this pass, and otherwise has none.
pub spec fn has_turns_for(turns: [Turns; head.nozzle_count], plan: Plan, pass: Size) -> Bool {
  every nozzle in 0..head.nozzle_count {
    is_over_roll = 0 <= weave.row_under(pass, nozzle) < plan.roll.length
    turns[nozzle] == if is_over_roll { plan.turns[nozzle] } else { 0 }
  }
}

// Whether the head hangs over an end of the roll in this pass, or did in the one before.
fn Driver.is_near_an_end(self) -> Bool {
  first_row = weave.row_under(@pass, 0)
  first_row < weave.advance or first_row + head.span >= @plan.roll.length
}

// A nozzle that's off the end of the roll has no turns.
fn turns_on_paper(plan: Plan, pass: Size) -> [Turns; head.nozzle_count] {
  claim has_turns_for(result, plan, pass)
  claim every nozzle: Nozzle {
    if plan.idle.has(nozzle) { result[nozzle] == 0 }
  }

  var turns = plan.turns
  for nozzle in 0..head.nozzle_count {
    if not (0 <= weave.row_under(pass, nozzle) < plan.roll.length) { turns[nozzle] = 0 }
  }

  turns
}

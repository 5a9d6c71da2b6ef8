// Prints a roll, one pass at a time. Nothing that it holds depends on the roll's length.
import ./device { Printer, Sweep }
import ./head { Nozzle, NozzleSet, Turns }
import ./plan as plans { Plan }
import ./weave

pub type Driver {
  pub readonly plan: Plan,
  pass: Size = 0,

  // These are kept from pass to pass, since the turns only change at the roll's ends.
  orders: Sweep,
}
  claim spares(@orders, @plan.dead)

pub fn Driver.new(plan: Plan) -> Driver {
  orders = Sweep {
    direction: :rightward,
    first_row: 0,
    delays: [0; head.column_count],
    turns: [0; head.nozzle_count],
  }

  Driver { plan, orders }
}

pub fn Driver.is_done(self) -> Bool { @pass >= weave.pass_count(@plan.roll.length) }

pub fn Driver.print_pass(edit self) {
  require not @is_done()

  // A dead nozzle is never fired.
  claim before Printer.sweep(orders) { spares(orders, (old self).plan.dead) }

  direction = weave.direction_of(@pass)
  @orders.direction = direction
  @orders.first_row = weave.row_under(@pass, 0)
  for column in 0..head.column_count { @orders.delays[column] = weave.delay(direction, column) }
  if @is_near_an_end() { @orders.turns = turns_on_paper(@plan, @pass) }
  Printer.sweep(@orders)
  Printer.feed(weave.advance)
  @pass += 1
}

pub spec fn spares(orders: Sweep, dead: NozzleSet) -> Bool {
  every nozzle: Nozzle {
    if dead.has(nozzle) { orders.turns[nozzle] == 0 }
  }
}

// Whether the head hangs over an end of the roll in this pass, or did in the one before.
fn Driver.is_near_an_end(self) -> Bool {
  first_row = weave.row_under(@pass, 0)
  first_row < weave.advance or first_row + head.span >= @plan.roll.length
}

// A nozzle that's off the end of the roll has no turns.
fn turns_on_paper(plan: Plan, pass: Size) -> [Turns; head.nozzle_count] {
  claim every nozzle: Nozzle {
    if plan.dead.has(nozzle) { result[nozzle] == 0 }
  }

  var turns = plan.turns
  for nozzle in 0..head.nozzle_count {
    if not (0 <= weave.row_under(pass, nozzle) < plan.roll.length) { turns[nozzle] = 0 }
  }

  turns
}

// The cases in which the simulator handles all of a jet's drops at once.
part of simulator

spec fn is_played(played: [u8], jet: Jet) -> Bool {
  every x: Size {
    dots.dot_at(played, x) == (x < jet.roll.width and jet.design.has_dot(x, jet.played_row))
  }
}

proof fn played_turns_are_drops(played: [u8], jet: Jet, end: Size) {
  require is_played(played, jet)

  claim dots.dots_in_turns(played, jet.turns, end) == jet.drops(min(end, jet.roll.width))

  if end > 0 { played_turns_are_drops(played, jet, end - 1) }
}

proof fn off_the_roll_all_spill(jet: Jet, paper: Paper) {
  require not (0 <= jet.row < jet.roll.length)

  claim jet.spills(jet.roll.width) == jet.drops(jet.roll.width)
  claim jet.doubles(paper, jet.roll.width) == 0

  prove every end in 0..jet.roll.width + 1 { jet.doubles(paper, end) == 0 }
}

proof fn clean_jet_has_no_mishaps(jet: Jet, paper: Paper) {
  require every x: Size {
    if jet.fires(x) {
      jet.lands(x) and not jets.is_inked(paper, x + jet.drift, jet.row)
    }
  }

  claim jet.spills(jet.roll.width) == 0 and jet.doubles(paper, jet.roll.width) == 0

  prove every end in 0..jet.roll.width + 1 { jet.doubles(paper, end) == 0 }
}

proof fn same_row_has_same_doubles(jet: Jet, paper: Paper, other: Paper, end: Size) {
  require every x: Size {
    jets.is_inked(paper, x, jet.row) == jets.is_inked(other, x, jet.row)
  }

  claim jet.doubles(paper, end) == jet.doubles(other, end)

  if end > 0 { same_row_has_same_doubles(jet, paper, other, end - 1) }
}

// Whether each nozzle is over the roll, and would put its dots where the design has them.
spec fn Simulator.is_on_target(self, orders: Sweep) -> Bool {
  every nozzle in 0..head.nozzle_count {
    jet = @live_jet(orders, nozzle)
    jet.drift == 0
      and jet.played_row == jet.row
      and 0 <= jet.row < @roll.length
      and jet.turns == orders.turns[nozzle]
  }
}

proof fn Simulator.clean_sweep_hits(self, orders: Sweep) {
  require @is_on_target(orders)

  claim every x: Size, row: Size {
    @hits(orders, head.nozzle_count, x, row)
      == (head.has_turn(papers.turns_over(orders.turns, row - @row_under(0)), x)
        and @paper.is_wanted(x, row))
  }
}

proof fn Simulator.clean_sweep_has_no_mishaps(self, orders: Sweep, end: Size) {
  require @is_on_target(orders), end <= head.nozzle_count
  require every x: Size, row: Size {
    not (@hits(orders, head.nozzle_count, x, row) and @paper.has_ink(x, row))
  }

  claim @spills(orders, end) == 0 and @doubles(orders, end) == 0

  if end > 0 {
    @clean_sweep_has_no_mishaps(orders, end - 1)
    jet = @live_jet(orders, end - 1)

    clean_jet_has_no_mishaps(jet, @paper)
  }
}

proof fn Simulator.same_jets_sweep_alike(
  self,
  orders: Sweep,
  other: Simulator,
  others: Sweep,
  end: Size,
) {
  require end <= head.nozzle_count, identical(@paper, other.paper)
  require every nozzle in 0..head.nozzle_count {
    @live_jet(orders, nozzle) == other.live_jet(others, nozzle)
  }

  claim @spills(orders, end) == other.spills(others, end)
  claim @doubles(orders, end) == other.doubles(others, end)
  claim every x: Size, row: Size {
    @hits(orders, end, x, row) == other.hits(others, end, x, row)
  }

  if end > 0 { @same_jets_sweep_alike(orders, other, others, end - 1) }
}

proof fn Simulator.no_turns_give_no_drops(self, orders: Sweep, nozzles: [Nozzle]) {
  require every nozzle in nozzles { orders.turns[nozzle] == 0 }

  claim @drops(orders, nozzles) == 0

  prove every nozzle in nozzles { @jet(orders, nozzle).drops(@roll.width) == 0 }
}

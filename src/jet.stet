// What one nozzle does in one sweep, a drop at a time. This is only for claims, and it's what the
// simulator is proved to do.
import ./design { Design }
import ./device { Sweep }
import ./head { Nozzle, Roll, Turns }
import ./paper { Paper }

pub spec data Jet {
  roll: Roll,
  design: Frozen<Design>,
  played_row: Int,  // The row of the design that it plays.
  turns: Turns,
  row: Int,    // The row of paper that it's over.
  drift: Int,  // How far to the right of its place each dot lands.
}

pub spec fn jet_of(
  roll: Roll,
  design: Frozen<Design>,
  fed: Size,
  orders: Sweep,
  nozzle: Nozzle,
) -> Jet {
  claim every x in 0..roll.width { orders.landing_x(roll.width, nozzle, x) == x + result.drift }

  Jet {
    roll,
    design,
    played_row: orders.played_row(nozzle),
    turns: orders.turns[nozzle],
    row: device.landing_row(fed, nozzle),
    drift: orders.landing_x(roll.width, nozzle, 0),
  }
}

// Whether it fires as it plays this position.
pub spec fn Jet.fires(self, x: Int) -> Bool {
  0 <= x < @roll.width and head.has_turn(@turns, x) and @design.has_dot(x, @played_row)
}

// Whether that drop lands on the paper.
pub spec fn Jet.lands(self, x: Int) -> Bool {
  @fires(x) and 0 <= @row < @roll.length and 0 <= x + @drift < @roll.width
}

// Whether one of its drops lands at this position.
pub spec fn Jet.hits(self, x: Int, row: Int) -> Bool { row == @row and @lands(x - @drift) }

// Of the positions before `end`, those that it fires at, those whose drop misses the paper, and
// those whose drop lands on ink.
pub spec fn Jet.drops(self, end: Int) -> Int { range_list(0, end).count(x => @fires(x)) }

pub spec fn Jet.spills(self, end: Int) -> Int {
  range_list(0, end).count(x => @fires(x) and not @lands(x))
}

pub spec fn Jet.doubles(self, paper: Paper, end: Int) -> Int {
  if end <= 0 { return 0 }
  x = end - 1
  @doubles(paper, x) + Int(@lands(x) and is_inked(paper, x + @drift, @row))
}

pub spec fn is_inked(paper: Paper, x: Int, row: Int) -> Bool {
  0 <= x < head.max_width and 0 <= row < 1 << 56 and paper.has_ink(x, row)
}

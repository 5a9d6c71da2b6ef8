// What a driver can tell the printer to do.
//
// A job starts with the design in the printer's memory, the carriage on the left, and the paper
// loaded so that the last nozzle is over row 0.
import ./head { Delay, Direction, Nozzle, Turns, Width }

// The orders for one trip of the carriage. Each nozzle plays a row of the design, tiled to the
// roll's width, a dot at each tick. It fires at the dots that are in its turns.
pub data Sweep {
  direction: Direction,
  first_row: Int,                      // Nozzle 0's row. Each next nozzle's is a pitch on.
  delays: [Delay; head.column_count],  // The ticks that each column waits before it starts.
  turns: [Turns; head.nozzle_count],
}

// The row of the design that a nozzle plays.
pub spec fn Sweep.played_row(self, nozzle: Nozzle) -> Int { @first_row + nozzle * head.pitch }

// Where a nozzle is, along its row, when it plays the dot at x.
pub spec fn Sweep.landing_x(self, width: Width, nozzle: Nozzle, x: Size) -> Int {
  require x < width

  column = nozzle % head.column_count
  head.x_at(width, @direction, column, head.firing_tick(width, @direction, @delays[column], x))
}

// The row of paper that a nozzle is over, once so many rows have been fed.
pub spec fn landing_row(fed: Int, nozzle: Nozzle) -> Int { fed - head.span + nozzle * head.pitch }

pub port Printer {
  // Moves the carriage to the other side, firing on the way.
  sweep(orders: Sweep)

  // Moves the paper on, so that the head is over later rows. The paper can't be moved back.
  feed(rows: Size)
}

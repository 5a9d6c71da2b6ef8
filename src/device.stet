// What a driver can tell the printer to do.
//
// A job starts with the design in the printer's memory, the carriage on the left, and the paper
// loaded so that the last nozzle is over row 0.
import ./head { Delay, Direction, Turns }

// The orders for one trip of the carriage. Each nozzle plays a row of the design, tiled to the
// roll's width, a dot at each tick. It fires at the dots that are in its turns.
pub data Sweep {
  direction: Direction,
  first_row: Int,                      // Nozzle 0's row. Each next nozzle's is a pitch on.
  delays: [Delay; head.column_count],  // The ticks that each column waits before it starts.
  turns: [Turns; head.nozzle_count],
}

pub port Printer {
  // Moves the carriage to the other side, firing on the way.
  sweep(orders: Sweep)

  // Moves the paper on, so that the head is over later rows. The paper can't be moved back.
  feed(rows: Size)
}

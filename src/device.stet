// What a driver can tell the printer to do.
//
// A job starts with the carriage on the left, and the paper loaded so that the last nozzle is over
// row 0.
import ./head { Direction, NozzleSet }

pub port Printer {
  // Moves the carriage to the other side, and fires one set of nozzles at each tick of the way.
  sweep(direction: Direction, firings: [NozzleSet])

  // Moves the paper on, so that the head is over later rows. The paper can't be moved back.
  feed(rows: Size)
}

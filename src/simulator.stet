// A simulated printer. It knows the head's geometry, and nothing of the weave: ink lands wherever a
// nozzle is when it fires. It holds only the rows that are under the head.
//
// It counts the mistakes that would spoil a roll, and panics on an order that no printer could
// obey.
import ./device { Printer, Sweep }
import ./dots
import ./head { Column, Direction, Nozzle, NozzleSet, Roll }
import ./pattern { Pattern }

const rows_under_head = head.span + 1

// The drops that the finished paper can't show.
pub data Mishaps {
  doubled: Int = 0,   // They landed on ink that was already there.
  spilled: Int = 0,   // They missed the paper.
  misfired: Int = 0,  // They were asked of a dead nozzle, so they never left it.
}

pub type Simulator {
  roll: Roll,
  dead: NozzleSet,
  design: Frozen<Pattern>,
  carriage_heading: Direction = :rightward,
  fed: Size = 0,       // This is also the row that the last nozzle is over.
  unloaded: Size = 0,  // The rows before this one are gone.

  // A ring of rows with a bit for each dot.
  paper: List<u8>,
  drops: List<u8>,  // This is only kept so that each nozzle can reuse its memory.
  pub readonly mishaps: Mishaps = Mishaps {},
}

pub fn Simulator.new(roll: Roll, dead: NozzleSet, design: Frozen<Pattern>) -> Simulator {
  drops = dots.blank_row(roll.width)
  Simulator { roll, dead, design, paper: List.filled(rows_under_head * drops.size, u8(0)), drops }
}

pub Simulator is Printer {
  fn sweep(edit self, orders: Sweep) {
    direction = orders.direction
    if direction != @carriage_heading { panic("the carriage is already on that side") }
    if @unloaded < @finished_rows() { panic("the finished rows haven't been unloaded") }
    for nozzle in 0..head.nozzle_count { @fire(nozzle, orders) }
    @carriage_heading = if direction is :rightward { :leftward } else { :rightward }
  }

  fn feed(edit self, rows: Size) { @fed += rows }
}

// Hands over the rows that the head has left behind, in order, and forgets them. They're padded to
// whole words. Call it between a feed and the next sweep.
pub fn Simulator.unload<E>(edit self, take_row: fn([u8]) fails E) fails E {
  while @unloaded < @finished_rows() {
    start = @row_start(@unloaded)
    edit row = @paper[start..start + @drops.size]
    take_row(row)
    row.fill(0)
    @unloaded += 1
  }
}

fn Simulator.finished_rows(self) -> Int { min(@fed - head.span, @roll.length) }

fn Simulator.row_start(self, row: Size) -> Size { row % rows_under_head * @drops.size }

// How far to the right of their place in the design a column's dots land.
fn drift(width: head.Width, orders: Sweep, column: Column) -> Int {
  tick = head.firing_tick(width, orders.direction, orders.delays[column], 0)
  head.x_at(width, orders.direction, column, tick)
}

fn Simulator.fire(edit self, nozzle: Nozzle, orders: Sweep) {
  width = @roll.width
  turns = orders.turns[nozzle]
  row = @fed - head.span + nozzle * head.pitch
  start = @row_start(max(row, 0))
  shift = drift(width, orders, nozzle % head.column_count)
  @design.tile(orders.first_row + nozzle * head.pitch, width, edit @drops)
  edit ink = @paper[start..start + @drops.size]
  if @dead.has(nozzle) {
    @mishaps.misfired += dots.count_in(@drops, turns)
  } else if not (0 <= row < @roll.length) {
    @mishaps.spilled += dots.count_in(@drops, turns)
  } else if shift == 0 {
    dots.keep(edit @drops, turns)
    @mishaps.doubled += land(@drops, edit ink)
  } else {
    for x in 0..width {
      if not (dots.has(@drops, x) and head.has_turn(turns, x)) { continue }
      if 0 <= x + shift < width {
        if dots.has(ink, x + shift) { @mishaps.doubled += 1 }
        dots.add(edit ink, x + shift)
      } else {
        @mishaps.spilled += 1
      }
    }
  }
}

// Returns the number of drops that landed on ink.
simd fn land(drops: [u8], edit ink: [u8]) -> Int {
  require ink.size == drops.size

  var doubled = 0
  for at in 0..drops.size by 8 {
    doubled += (ink.load_le64(at) & drops.load_le64(at)).count_ones()
    ink.store_le64(at, ink.load_le64(at) | drops.load_le64(at))
  }

  doubled
}

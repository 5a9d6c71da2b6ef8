// A simulated printer. It knows the head's geometry, and nothing of the weave or the pattern: ink
// lands wherever a nozzle is when it fires. It holds only the rows that are under the head.
//
// It counts the mistakes that would spoil a roll, and panics on an order that no printer could
// obey.
import ./device { Printer }
import ./head { Column, Direction, Nozzle, NozzleSet, Roll }
import ./pattern
import ./squares { Squares }

const rows_under_head = head.span + 1
const dots_per_block = 64 * squares.lanes

// The drops that the finished paper can't show.
pub data Mishaps {
  doubled: Int = 0,   // They landed on ink that was already there.
  spilled: Int = 0,   // They missed the paper.
  misfired: Int = 0,  // They were asked of a dead nozzle, so they never left it.
}

pub type Simulator {
  roll: Roll,
  dead: NozzleSet,
  carriage_heading: Direction = :rightward,
  fed: Size = 0,       // This is also the row that the last nozzle is over.
  unloaded: Size = 0,  // The rows before this one are gone.

  // A ring of rows with a bit for each dot, in which each row is padded to whole blocks.
  paper: List<u64>,
  pub readonly mishaps: Mishaps = Mishaps {},
}

// Where one nozzle's drops go in a sweep.
type Target = nowhere | off_paper | row_at(Size)

pub fn Simulator.new(roll: Roll, dead: NozzleSet) -> Simulator {
  Simulator { roll, dead, paper: List.filled(rows_under_head * stride(roll), u64(0)) }
}

pub Simulator is Printer {
  fn sweep(edit self, direction: Direction, firings: [NozzleSet]) {
    if direction != @carriage_heading { panic("the carriage is already on that side") }
    if firings.size != head.ticks_per_sweep(@roll.width) { panic("each tick needs one firing") }
    if @unloaded < @finished_rows() { panic("the finished rows haven't been unloaded") }
    for column in 0..head.column_count { @fire_column(direction, column, firings) }
    @carriage_heading = if direction is :rightward { :leftward } else { :rightward }
  }

  fn feed(edit self, rows: Size) { @fed += rows }
}

// Hands over the rows that the head has left behind, in order, and forgets them. They're laid out
// as a Pattern's rows are. Call it between a feed and the next sweep.
pub fn Simulator.unload<E>(edit self, take_row: fn([u64]) fails E) fails E {
  while @unloaded < @finished_rows() {
    start = @row_start(@unloaded)
    edit row = @paper[start..start + pattern.words_for(@roll.width)]
    take_row(row)
    row.fill(0)
    @unloaded += 1
  }
}

fn Simulator.finished_rows(self) -> Int { min(@fed - head.span, @roll.length) }

fn stride(roll: Roll) -> Size { roll.width.ceil_div(dots_per_block) * squares.lanes }

fn Simulator.row_start(self, row: Size) -> Size { row % rows_under_head * stride(@roll) }

fn Simulator.target(self, nozzle: Nozzle) -> Target {
  if @dead.has(nozzle) { return :nowhere }
  row = @fed - head.span + nozzle * head.pitch
  if 0 <= row < @roll.length { :row_at(@row_start(row)) } else { :off_paper }
}

fn Simulator.fire_column(edit self, direction: Direction, column: Column, firings: [NozzleSet]) {
  width = @roll.width
  first_x = head.x_at(width, direction, column, 0)
  arrival = if direction is :rightward { -first_x } else { first_x - (width - 1) }
  @fire_beside_paper(column, firings[..arrival])
  @fire_beside_paper(column, firings[arrival + width..])

  var targets = [Target.nowhere; head.nozzles_per_column]
  for bit in 0..targets.size { targets[bit] = @target(head.nozzle_at(column, bit)) }

  over_paper = firings[arrival..arrival + width]
  for start in 0..width by dots_per_block {
    var block = squares.blank
    for i in 0..min(dots_per_block, width - start) {
      x = start + i
      tick = if direction is :rightward { x } else { width - 1 - x }
      block[i % 64][i / 64] = over_paper[tick].words[column]
    }

    squares.transpose(edit block)
    land(block, targets, edit @paper[start / 64..], edit @mishaps)
  }
}

fn Simulator.fire_beside_paper(edit self, column: Column, firings: [NozzleSet]) {
  dead = @dead.words[column]
  for firing in firings {
    fired = firing.words[column]
    if fired >> head.nozzles_per_column != 0 { panic("no nozzle has bit 63") }
    @mishaps.misfired += (fired & dead).count_ones()
    @mishaps.spilled += (fired & ~dead).count_ones()
  }
}

// Each line of the block has one nozzle's drops, and `paper` starts at the block's first x.
simd fn land(
  block: Squares,
  targets: [Target; head.nozzles_per_column],
  edit paper: [u64],
  edit mishaps: Mishaps,
) {
  if count_drops(block[head.nozzles_per_column]) > 0 { panic("no nozzle has bit 63") }
  for bit, target in targets {
    drops = block[bit]
    match target {
      :nowhere => mishaps.misfired += count_drops(drops)
      :off_paper => mishaps.spilled += count_drops(drops)
      :row_at(start) => {
        edit ink = paper[start..start + squares.lanes]
        var doubled = [u64(0); squares.lanes]
        for lane in 0..squares.lanes { doubled[lane] = ink[lane] & drops[lane] }
        for lane in 0..squares.lanes { ink[lane] |= drops[lane] }
        mishaps.doubled += count_drops(doubled)
      }
    }
  }
}

inline fn count_drops(drops: [u64; squares.lanes]) -> Int { drops.sum(word => word.count_ones()) }

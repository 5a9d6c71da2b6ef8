// The printhead's geometry, which the driver and the printer both go by.
//
// Rows run across the paper, and are counted from the start of the roll. The carriage sweeps the
// head along the rows, and `x` counts dots from the paper's left edge. The head's nozzles take
// turns among four staggered columns:
//
//     x from column 0:   0    11          46   57
//     row 0              0     .           .    .
//     row 5              .     1           .    .
//     row 10             .     .           2    .
//     row 15             .     .           .    3
//     row 20             4     .           .    .      and so on, to nozzle 251 at row 1255
import masks

pub const column_count = 4
pub const nozzles_per_column = 63
pub const nozzle_count = column_count * nozzles_per_column

// The rows from one nozzle to the next, and from the first to the last.
pub const pitch = 5
pub const span = (nozzle_count - 1) * pitch

// The dots from the first column to the last.
pub const stagger = 57

// The carriage's rail has room for this many dots, which is 5.5 m at 300 to the inch.
pub const max_width = 65_536

pub type Nozzle = Int where 0 <= it < nozzle_count
pub type Column = Int where 0 <= it < column_count
pub type Direction = rightward | leftward
pub type Delay = Int where 0 <= it <= stagger

pub type Width = Int where 1 <= it <= max_width
pub type Length = Int where 1 <= it <= 1 << 56
pub data Roll { width: Width, length: Length }

// A count of dots or drops over a whole roll, which can have more positions than an Int can count.
pub type Tally = i128

// How many dots a column is to the right of column 0.
pub table column_offset(column: Column) -> Size {
  0    => 0
  1    => 11
  2    => 46
  else => stagger
}

// The nozzle that has this bit of its column's word.
fn nozzle_at(column: Column, bit: Int) -> Nozzle {
  require 0 <= bit < nozzles_per_column

  bit * column_count + column
}

// The carriage moves one dot in each tick. It starts with the leading column over the paper's edge,
// and stops with the trailing column over the other edge.
pub fn ticks_per_sweep(width: Width) -> Size { width + stagger }

// The tick at which a column plays the dot at x of its rows. Going left, it plays them backward.
pub fn firing_tick(width: Width, direction: Direction, delay: Delay, x: Size) -> Size {
  require x < width

  claim result < ticks_per_sweep(width)

  dots_before = match direction {
    :rightward => x
    :leftward => width - 1 - x
  }

  delay + dots_before
}

// Where a column is at a tick of a sweep. That's off the paper for some ticks at either end.
pub fn x_at(width: Width, direction: Direction, column: Column, tick: Size) -> Int {
  carriage = match direction {
    :rightward => tick - stagger
    :leftward => width - 1 - tick
  }

  carriage + column_offset(column)
}

// The positions along a row at which a nozzle may fire. Position x has bit x % 64.
pub type Turns = u64

pub const every_turn: Turns = 0xffff_ffff_ffff_ffff

pub fn has_turn(turns: Turns, x: Size) -> Bool { (turns >> (x % 64)) & 1 == 1 }

// A word for each column, in which bit 0 is the column's first nozzle.
pub data NozzleSet { words: [u64; column_count] = [0; column_count] }

pub fn NozzleSet.where_true(is_in: fn(Nozzle) -> Bool) -> NozzleSet {
  claim every nozzle: Nozzle { result.has(nozzle) == is_in(nozzle) }

  NozzleSet {
    words: [
      column_word(0, is_in),
      column_word(1, is_in),
      column_word(2, is_in),
      column_word(3, is_in),
    ],
  }
}

fn column_word(column: Column, is_in: fn(Nozzle) -> Bool) -> u64 {
  masks.bitmask_x64(bit => bit < nozzles_per_column and is_in(nozzle_at(column, bit)))
}

pub fn NozzleSet.has(self, nozzle: Nozzle) -> Bool {
  (@words[nozzle % column_count] >> (nozzle / column_count)) & 1 == 1
}

pub fn NozzleSet.list(self) -> List<Nozzle> {
  claim every nozzle: Nozzle { result.count_of(nozzle) == Int(@has(nozzle)) }

  var nozzles = List<Nozzle>()
  for nozzle in 0..nozzle_count {
    invariant every other: Nozzle {
      nozzles.count_of(other) == Int(other < nozzle and @has(other))
    }

    if @has(nozzle) { nozzles.push(nozzle) }
  }

  nozzles
}

// A *pattern* is the picture that's repeated. With a drop it makes a *tiling* (./tiling), and laid
// along a roll, whole or as a wall's strips, that makes a *design* (./design). In this module the
// pattern repeats with no drop, from the roll's first row and its left edge.
part proofs/pattern

import ./dots
import ./head
import ./row_sum { RowSum }
import ./stopping

pub type Extent = Size where it >= 1

// Each row starts a new byte, so these are the bytes of a P4 file.
pub type Pattern { pub readonly width: Extent, pub readonly height: Extent, rows: List<u8> }
  claim @rows.size == @height * dots.bytes_for(@width)
  claim every row in 0..@height { dots.ends_by(row_of(@rows, @width, row), @width) }

// One of the rows of a P4 file.
pub spec fn row_of(rows: [u8], width: Extent, row: Int) -> [u8] {
  row_size = dots.bytes_for(width)
  if 0 <= row and (row + 1) * row_size <= rows.size {
    rows[row * row_size..(row + 1) * row_size]
  } else {
    []
  }
}

// Whether the pattern, repeated across and along the roll, has a dot here.
pub spec fn Pattern.has_dot(self, x: Int, row: Int) -> Bool {
  dots.dot_at(row_of(@rows, @width, row.floor_mod(@height)), x % @width)
}

// Takes the rows of a P4 file, whose padding may be anything.
pub fn Pattern.new(width: Extent, height: Extent, take rows: List<u8>) -> Pattern {
  claim if succeeds { result.width == width and result.height == height }
  claim if succeeds {
    every row in 0..height {
      every x in 0..width {
        result.has_dot(x, row) == dots.dot_at(row_of(rows, width, row), x)
      }
    }
  }

  row_size = dots.bytes_for(width)
  if rows.size != height * row_size { panic("the rows don't fit the pattern's size") }
  var trimmed = rows
  if width % 8 != 0 {
    for row in 0..height {
      invariant every other in 0..height {
        every x: Size {
          dots.dot_at(row_of(trimmed, width, other), x)
            == (dots.dot_at(row_of(old rows, width, other), x) and (x < width or other >= row))
        }
      }

      stopping.check_at(row)
      spec before = trimmed
      dots.trim(edit trimmed.chunk(row, row_size), width)
      prove every other in 0..height {
        if other != row {
          row_of(trimmed, width, other) == row_of(before, width, other)
        }
      }
    }
  }

  Pattern { width, height, rows: trimmed }
}

// One repeat of what belongs in a row of the roll. The pattern goes on before row 0 too.
pub fn Pattern.row(self, row: Int) -> [u8] {
  claim result == row_of(@rows, @width, row.floor_mod(@height))
  claim every x: Size { dots.dot_at(result, x) == (x < @width and @has_dot(x, row)) }

  // On many processors a narrow division is several times quicker.
  index = if u32.of(row) is some(narrow) and u32.of(@height) is some(height) {
    Int(narrow % height)
  } else {
    row.floor_mod(@height)
  }

  @rows.chunk(index, dots.bytes_for(@width))
}

// As many of the `count` rows from this one as come before the pattern starts again.
pub fn Pattern.rows_from(self, row: Size, count: Size) -> [u8] {
  spec taken = min(count, @height - row % @height)
  claim result.size == taken * dots.bytes_for(@width)
  claim every i in 0..taken {
    every x: Size {
      dots.dot_at(row_of(result, @width, i), x) == (x < @width and @has_dot(x, row + i))
    }
  }

  first = row % @height
  row_size = dots.bytes_for(@width)
  rows = @rows[first * row_size..min(first + count, @height) * row_size]
  prove every i in 0..taken {
    row_of(rows, @width, i) == row_of(@rows, @width, (row + i) % @height)
  } by {
    remainder_of(row / @height, @height, first + i)
  }

  rows
}

pub spec fn Pattern.dots_across(self, width: Int, row: Int) -> Int {
  range_list(0, width).count(x => @has_dot(x, row))
}

// The dots that belong in a roll's first rows, counted one at a time.
pub spec fn Pattern.dots_down_to(self, width: Int, end: Int) -> Int {
  range_list(0, end).sum(row => @dots_across(width, row))
}

// The dots that belong on a whole roll.
pub fn Pattern.count_on(self, roll: head.Roll) -> head.Tally {
  claim if succeeds { result == @dots_down_to(roll.width, roll.length) }

  (across, dots_left) = (roll.width / @width, roll.width % @width)
  row_size = dots.bytes_for(@width)
  var sum = RowSum(@height, roll.length)
  for row in 0..sum.different_rows() {
    invariant sum.has_added(row, y => @dots_across(roll.width, y))

    stopping.check_at(row)
    repeat = @rows.chunk(row, row_size)
    proof @repeats_across(row, across, dots_left)
    var in_row = dots.count_before(repeat, dots_left)
    if across > 0 { in_row += across * dots.count_before(repeat, @width) }
    prove in_row == @dots_across(roll.width, row)
    sum.add(row, in_row)
  }

  proof @counts_come_round(roll.width, roll.length)
  proof sum.has_every_row(y => @dots_across(roll.width, y))
  sum.total
}

// Fills a padded row with copies of one of the pattern's.
pub fn Pattern.tile(self, row: Int, width: Extent, edit tiled: [u8]) {
  claim every x: Size { dots.dot_at(tiled, x) == (x < width and @has_dot(x, row)) }

  dots.tile(@row(row), @width, width, edit tiled)
}

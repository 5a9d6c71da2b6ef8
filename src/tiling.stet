// A pattern that's repeated without end, with each repeat some rows lower than the one to its left.
part proofs/tiling

import ./dots
import ./head { Tally, Width }
import ./pattern as patterns { Pattern }
import ./row_sum { RowSum }
import ./stopping

// Whether a pattern that's repeated with this drop has a dot at (x, y).
pub spec fn has_dropped_dot(pattern: Pattern, drop: Int, x: Int, y: Int) -> Bool {
  pattern.has_dot(x, y - drop * (x / pattern.width))
}

pub type Tiling { pub readonly pattern: Pattern, pub readonly drop: Size }
  claim @drop < @pattern.height

pub spec fn Tiling.has_dot(self, x: Int, y: Int) -> Bool { has_dropped_dot(@pattern, @drop, x, y) }

pub fn Tiling.new(take pattern: Pattern, drop: Size) -> Tiling {
  claim every x: Size, y: Int { result.has_dot(x, y) == has_dropped_dot(pattern, drop, x, y) }

  reduced = drop % pattern.height
  prove every x: Size, y: Int {
    has_dropped_dot(pattern, reduced, x, y) == has_dropped_dot(pattern, drop, x, y)
  }

  Tiling { pattern, drop: reduced }
}

// A row is drawn a repeat at a time, which is slow if a repeat has fewer dots across than a word.
const least_quick_width = 64

// The same tiling, from a pattern that's wide enough to be drawn quickly.
pub fn Tiling.widened(take self) -> Tiling {
  claim if succeeds {
    every x: Size, y: Int { result.has_dot(x, y) == @has_dot(x, y) }
  }

  var wide = self
  while wide.pattern.width < least_quick_width { wide = wide.doubled() }
  wide
}

// Two repeats side by side make one that's twice as wide, and drops twice as far.
fn Tiling.doubled(self) -> Tiling {
  require @pattern.width < least_quick_width

  claim if succeeds {
    every x: Size, y: Int { result.has_dot(x, y) == @has_dot(x, y) }
  }

  (width, height) = (2 * @pattern.width, @pattern.height)
  row_size = dots.bytes_for(width)
  var rows = List.filled(height * row_size, u8(0)), drawn = dots.blank_row(width)
  for y in 0..height {
    invariant every done in 0..y {
      every x in 0..width {
        dots.dot_at(patterns.row_of(rows, width, done), x) == @has_dot(x, done)
      }
    }

    stopping.check_at(y)
    spec before = rows
    @draw(0, y, width, edit drawn)
    rows.chunk(y, row_size).copy_from(drawn[..row_size])
    prove every done in 0..y {
      patterns.row_of(rows, width, done) == patterns.row_of(before, width, done)
    }
  }

  pair = Pattern(width, height, rows)
  prove every x: Size, y: Int { has_dropped_dot(pair, 2 * @drop, x, y) == @has_dot(x, y) } by {
    @pairs_drop_twice_as_far(pair, x, y)
  }

  Tiling(pair, 2 * @drop)
}

// Fills a padded row with the `width` dots that start at (left, y).
pub fn Tiling.draw(self, left: Size, y: Int, width: Width, edit drawn: [u8]) {
  require width <= drawn.size * 8
  proved require drawn.size % 8 == 0

  claim every x: Size {
    dots.dot_at(drawn, x) == (x < width and @has_dot(left + x, y))
  }

  drawn.fill(0)
  var x: Size = 0, column = left % @pattern.width, row = @row_in(left / @pattern.width, y)
  spec var repeat = left / @pattern.width
  while x < width {
    invariant x <= width and 0 <= column < @pattern.width and repeat >= 0
    invariant x == width or left + x == repeat * @pattern.width + column
    invariant @is_row_in(row, repeat, y)
    invariant every at in 0..width {
      dots.dot_at(drawn, at) == (at < x and @has_dot(left + at, y))
    }

    prove every at in x..x + @pattern.width - column {
      @has_dot(left + at, y) == @pattern.has_dot(column + at - x, row)
    } by {
      @repeat_has_dot(row, repeat, y, column + at - x)
    }

    spec repeat += 1
    dots.paste(edit drawn, x, @pattern.row(row), column)
    x = min(x + @pattern.width - column, width)
    column = 0
    row += if row < @drop { @pattern.height - @drop } else { -@drop }
  }

  dots.trim(edit drawn, width)
}

// The row of the pattern that a repeat, counted from the left, has at this height.
fn Tiling.row_in(self, repeat: Size, y: Int) -> Int {
  claim result == (y - @drop * repeat).floor_mod(@pattern.height)

  Int((y - i128(@drop) * repeat).floor_mod(@pattern.height))
}

pub spec fn Tiling.dots_across(self, left: Int, width: Int, y: Int) -> Int {
  range_list(0, width).count(x => @has_dot(left + x, y))
}

// The dots in a rectangle that starts at (left, 0), counted one at a time.
pub spec fn Tiling.dots_down_to(self, left: Int, width: Int, end: Int) -> Int {
  range_list(0, end).sum(y => @dots_across(left, width, y))
}

// Counts them by drawing the rows until they come round again.
pub fn Tiling.count_in(self, left: Size, width: Width, height: Size) -> Tally {
  claim if succeeds { result == @dots_down_to(left, width, height) }

  var sum = RowSum(@pattern.height, height), drawn = dots.blank_row(width)
  for y in 0..sum.different_rows() {
    invariant drawn.size == dots.padded_size(width)
    invariant sum.has_added(y, row => @dots_across(left, width, row))

    stopping.check_at(y)
    @draw(left, y, width, edit drawn)
    proof @drawn_row_has_same_count(left, width, y, drawn)
    in_row = dots.count_before(drawn, width)
    prove in_row == @dots_across(left, width, y)
    sum.add(y, in_row)
  }

  proof @counts_come_round(left, width, height)
  proof sum.has_every_row(row => @dots_across(left, width, row))
  sum.total
}

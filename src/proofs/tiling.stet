// The arithmetic of drops, and of counting rows that come round again.
part of tiling

// Whether `row` is the row of the pattern that a repeat has at this height.
spec fn Tiling.is_row_in(self, row: Int, repeat: Int, y: Int) -> Bool {
  row == (y - @drop * repeat).floor_mod(@pattern.height)
}

proof fn Tiling.repeat_has_dot(self, row: Int, repeat: Int, y: Int, column: Int) {
  require @is_row_in(row, repeat, y), 0 <= repeat, 0 <= column < @pattern.width

  claim @has_dot(repeat * @pattern.width + column, y) == @pattern.has_dot(column, row)
}

// Moving right by whole repeats, and down by their drops, comes to the same dot.
proof fn Tiling.repeats_line_up(self, x: Int, y: Int, repeats: Int) {
  require 0 <= x, 0 <= repeats

  claim @has_dot(x + repeats * @pattern.width, y) == @has_dot(x, y - @drop * repeats)
}

proof fn Tiling.rows_come_round(self, x: Int, y: Int, times: Int) {
  claim @has_dot(x, y + times * @pattern.height) == @has_dot(x, y)
}

// Whether a pattern is two of the tiling's repeats, side by side.
spec fn Tiling.has_pair(self, pair: Pattern) -> Bool {
  pair.width == 2 * @pattern.width
    and pair.height == @pattern.height
    and every y in 0..pair.height {
      every x in 0..pair.width { pair.has_dot(x, y) == @has_dot(x, y) }
    }
}

proof fn Tiling.pairs_drop_twice_as_far(self, pair: Pattern, x: Size, y: Int) {
  require @has_pair(pair)

  claim has_dropped_dot(pair, 2 * @drop, x, y) == @has_dot(x, y)

  (pairs, column) = (x / pair.width, x % pair.width)
  lowered = y - 2 * @drop * pairs
  row = lowered.floor_mod(pair.height)
  prove column % pair.width == column and row.floor_mod(pair.height) == row
  @rows_come_round(column, row, lowered.floor_div(pair.height))
  @repeats_line_up(column, y, 2 * pairs)
}

proof fn Tiling.drawn_row_has_same_count(self, left: Int, width: Int, y: Int, drawn: [u8]) {
  require every x in 0..width { dots.dot_at(drawn, x) == @has_dot(left + x, y) }

  claim dots.dots_before(drawn, width) == @dots_across(left, width, y)
}

proof fn Tiling.counts_come_round(self, left: Int, width: Int, end: Int) {
  claim every y in 0..end {
    @dots_across(left, width, y) == @dots_across(left, width, y % @pattern.height)
  } by {
    prove every x in 0..width {
      @has_dot(left + x, y) == @has_dot(left + x, y % @pattern.height)
    }
  }
}

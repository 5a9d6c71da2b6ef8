// Adding each different row as often as it comes round gives the same as adding every row.
part of row_sum

spec fn sum_to(end: Int, dots_in: fn(Int) -> Int) -> Int { range_list(0, end).sum(dots_in) }

// Whether just the different rows before `end` have been added.
pub spec fn RowSum.has_added(self, end: Int, dots_in: fn(Int) -> Int) -> Bool {
  @total == @rounds * sum_to(end, dots_in) + sum_to(min(end, @rows_left), dots_in)
}

pub proof fn RowSum.has_every_row(self, dots_in: fn(Int) -> Int) {
  require @has_added(@different_rows(), dots_in)
  require every row in 0..@rows { dots_in(row) == dots_in(row % @period) }

  claim @total == sum_to(@rows, dots_in)

  repeats_along(@period, @rounds, @rows_left, dots_in)
}

proof fn repeats_along(period: Int, times: Int, rest: Int, dots_in: fn(Int) -> Int) {
  require 0 < period, 0 <= times, 0 <= rest <= period
  require every row in 0..times * period + rest { dots_in(row) == dots_in(row % period) }
  decreases (times, rest)

  claim sum_to(times * period + rest, dots_in)
    == times * sum_to(period, dots_in) + sum_to(rest, dots_in)

  if rest > 0 {
    repeats_along(period, times, rest - 1, dots_in)
    index_splits(times, rest - 1, period)
  } else if times > 0 {
    repeats_along(period, times - 1, period, dots_in)
  }
}

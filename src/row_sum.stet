// Adds up the dots of rows that come round again, from a count of each different row.
part proofs/row_sum

import ./head { Tally }

// The rows are so many whole rounds of `period` rows, and then the first few again.
pub type RowSum {
  period: Size,
  rows: Size,
  rounds: Size,
  rows_left: Size,
  pub readonly total: Tally = 0,
}
  claim @rows_left < @period and @rows == @rounds * @period + @rows_left

pub inline fn RowSum.new(period: Size, rows: Size) -> RowSum {
  proved require period > 0

  RowSum { period, rows, rounds: rows / period, rows_left: rows % period }
}

// The rows before this one each have to be added once.
pub inline fn RowSum.different_rows(self) -> Size { min(@period, @rows) }

// Adds a row's dots as many times as that row comes round.
pub inline fn RowSum.add(edit self, row: Size, dots: Int) {
  @total += i128(dots) * (@rounds + Int(row < @rows_left))
}

// So many whole repeats and a part of one have the dots of each, added up.
part of pattern

proof fn remainder_of(times: Int, period: Int, rest: Int) {
  require 0 <= times, 0 <= rest < period

  claim (times * period + rest) % period == rest
}

proof fn Pattern.repeats_across(self, row: Int, times: Int, rest: Int) {
  require 0 <= row < @height, 0 <= times, 0 <= rest <= @width
  decreases (times, rest)

  spec repeat = row_of(@rows, @width, row)
  claim @dots_across(times * @width + rest, row)
    == times * dots.dots_before(repeat, @width) + dots.dots_before(repeat, rest)

  if rest > 0 {
    @repeats_across(row, times, rest - 1)
    remainder_of(times, @width, rest - 1)
  } else if times > 0 {
    @repeats_across(row, times - 1, @width)
  }
}

proof fn Pattern.counts_come_round(self, width: Int, end: Int) {
  claim every row in 0..end {
    @dots_across(width, row) == @dots_across(width, row % @height)
  }
}

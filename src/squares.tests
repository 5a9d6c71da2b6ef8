import random

test "matches a transposition done a bit at a time" (seed: u8) {
  var rng = random.new(seed), squares = blank, expected = blank
  for lane in 0..lanes {
    for line in 0..64 {
      for bit in 0..64 {
        value = u64(rng.below(2))
        squares[line][lane] |= value << bit
        expected[bit][lane] |= value << line
      }
    }
  }

  transpose(edit squares)
  expect squares == expected
}

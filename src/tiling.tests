import ./model { Noise }

type TestWidth = Int where 1 <= it <= 700
type Few = Int where 0 <= it <= 70

fn drawn_digits(tiling: Tiling, left: Size, y: Int, width: Width) -> Text {
  var drawn = List.filled(width.ceil_div(64) * 8 + 8, u8(0xff))
  tiling.draw(left, y, width, edit drawn)
  for x in width..drawn.size * 8 { expect not dots.has(drawn, x) }
  List.filled_by(width, x => "{Int(dots.has(drawn, x))}").join("")
}

fn draws_like_the_model(noise: Noise, drop: Size, left: Size, y: Int, width: Width) -> Bool {
  tiling = Tiling(noise.pattern(), drop)
  plain = List.filled_by(width, x => "{Int(noise.has_dropped_dot(drop, left + x, y))}").join("")
  drawn_digits(tiling, left, y, width) == plain
    and drawn_digits(tiling.widened(), left, y, width) == plain
}

test "each repeat is lower than the one to its left, worked by hand" {
  tiling = Tiling(model.draw(2, 3, (x, row) => x == 0 and row == 0), each(1, 4))
  expect List.filled_by(4, y => drawn_digits(tiling, 0, y, 8))
    == ["10000010", "00100000", "00001000", "10000010"]
}

test "any stretch of any row is drawn" (
  noise: Noise,
  drop: Size,
  left: Size,
  y: Int,
  width: TestWidth,
) {
  expect draws_like_the_model(noise, drop, left, y, width)
}

test "repeats that end at a word's edge are drawn, with the largest drops and the farthest starts" {
  noise = Noise { width: each(1, 7, 32, 63, 64, 65), height: 11, seed: 3 }
  expect draws_like_the_model(noise, each(0, 1, 1 << 56), each(0, 63, (1 << 56) - 1), 5, 200)
}

test "only a narrow pattern is widened, and to less than two words" {
  (width, widened) = each((1, 64), (7, 112), (63, 126), (64, 64), (65, 65))
  expect Tiling(Noise { width, height: 5, seed: 1 }.pattern(), 2).widened().pattern.width == widened
}

test "a rectangle's dots are counted" (
  noise: Noise,
  drop: Size,
  left: Size,
  width: TestWidth,
  height: Few,
) {
  short = Noise { ..noise, height: 1 + noise.height % 90 }
  var count = 0
  for y in 0..height {
    for x in left..left + width { count += Int(short.has_dropped_dot(drop, x, y)) }
  }

  expect Tiling(short.pattern(), drop).count_in(left, width, height) == count
}

test "the largest rectangle's dots are counted" {
  tiling = Tiling(model.draw(1, 2, (_, row) => row == 0), 1)
  expect tiling.count_in(1, 65_536, 1 << 56) == i128(1 << 56) * 32_768
}

import ./model { Noise }

type TestWidth = Int where 1 <= it <= 1500

fn plain_row(width: Size, has_dot: fn(Size) -> Bool) -> List<u8> {
  var row = List.filled((width + 63) / 64 * 8, u8(0))
  for x in 0..width {
    if has_dot(x) { row[x / 8] += [u8(128), 64, 32, 16, 8, 4, 2, 1][x % 8] }
  }

  row
}

fn tiles_like_the_plain_row(noise: Noise, width: TestWidth) -> Bool {
  repeat = plain_row(noise.width, x => noise.has_dot(x, 0))
  var row = plain_row(width, _ => true)
  tile(repeat[..bytes_for(noise.width)], noise.width, width, edit row)
  row == plain_row(width, x => noise.has_dot(x, 0))
}

test "a repeat of any width tiles a row" (noise: Noise, width: TestWidth) {
  expect tiles_like_the_plain_row(noise, width)
}

test "a repeat tiles a row when either ends at the edge of a byte or a word" {
  noise = Noise { width: each(1, 7, 8, 9, 63, 64, 65, 127, 130), height: 1, seed: 6 }
  expect tiles_like_the_plain_row(noise, each(1, 8, 30, 63, 64, 65, 128, 129, 1100))
}

test "turns pick out the same dots as one at a time" (noise: Noise, width: TestWidth, turns: u64) {
  var row = plain_row(width, x => noise.has_dot(x, 0))
  is_picked = List.filled_by(width, x => noise.has_dot(x, 0) and head.has_turn(turns, x))
  expect count_in(row, turns) == is_picked.count(picked => picked)
  keep(edit row, turns)
  expect row == plain_row(width, x => is_picked[x])
}

// Pastes the noise's first row onto a row that already has every third dot.
fn pastes_like_the_plain_row(noise: Noise, from: Size, width: TestWidth, at: Size) -> Bool {
  source = plain_row(noise.width, x => noise.has_dot(x, 0))
  var row = plain_row(width, x => x % 3 == 0)
  paste(edit row, at, source[..bytes_for(noise.width)], from)
  row == plain_row(row.size * 8, x => {
    is_pasted = at <= x < at + noise.width - from and noise.has_dot(from + x - at, 0)
    is_pasted or (x < width and x % 3 == 0)
  })
}

test "any part of a row is pasted anywhere" (noise: Noise, from: u8, width: TestWidth, at: u8) {
  expect pastes_like_the_plain_row(noise, from, width, at)
}

test "a paste can start and end at the edges of a byte or a word" {
  noise = Noise { width: each(1, 8, 64, 65, 72, 73, 200), height: 1, seed: 6 }
  expect pastes_like_the_plain_row(noise, each(0, 1, 7, 8, 63, 64), 128, each(0, 1, 63, 64, 127))
}

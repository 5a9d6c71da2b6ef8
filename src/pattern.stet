// One repeat of the wallpaper's design, which tiles the roll from its first row and its left edge.

pub type Extent = Size where it >= 1

// Each row starts a new word, and has its leftmost dot in bit 0. The bits after its last dot are 0.
pub type Pattern { pub readonly width: Extent, pub readonly height: Extent, words: List<u64> }

// The words that hold a row of this many dots.
pub fn words_for(dots: Size) -> Size { dots.ceil_div(64) }

// Asks about each position in turn, a row at a time.
pub fn Pattern.draw<E>(
  width: Extent,
  height: Extent,
  has_dot: fn(Size, Size) -> Bool fails E,
) -> Pattern fails E {
  var words = List<u64>()
  for row in 0..height {
    for start in 0..width by 64 {
      var word = u64(0)
      for bit in 0..min(64, width - start) { word |= u64(Int(has_dot(start + bit, row))) << bit }
      words.push(word)
    }
  }

  Pattern { width, height, words }
}

// One repeat of what belongs in a row of the roll. The design goes on before row 0 too.
pub fn Pattern.row(self, row: Int) -> [u64] {
  @words.chunk(row.floor_mod(@height), words_for(@width))
}

// Repeats a design's rows across a roll, and reuses its memory for each.
pub type Tiler { wrapped: List<u64> = [], tiled: List<u64> = [] }

pub fn Tiler.new() -> Tiler { Tiler {} }

pub fn Tiler.tile(edit self, design: Pattern, row: Int, width: Extent) -> edit [u64] {
  period = min(design.width, width)
  wrap_around(design.row(row), period, edit @wrapped)
  tile(@wrapped, period, width, edit @tiled)
  @tiled[..]
}

// Copies the first `period` dots, and repeats them for at least 64 more. A word can then be read
// from anywhere in the period.
fn wrap_around(dots: [u64], period: Extent, edit wrapped: List<u64>) {
  wrapped.clear()
  wrapped.extend(dots[..words_for(period)])
  trim_last_word(edit wrapped, period)
  wrapped.grow_by(2, 0)

  // A short period doubles until it fills a word, which is then added once more.
  var filled = period
  while filled < period + 64 {
    start = wrapped[0]
    wrapped[filled / 64] |= start <<% (filled % 64)
    wrapped[filled / 64 + 1] |= start >> 1 >> (63 - filled % 64)
    filled += min(filled, 64)
  }
}

fn tile(wrapped: [u64], period: Extent, width: Extent, edit row: List<u64>) {
  row.grow_to(words_for(width), 0)
  step = 64 % period
  var at: Size = 0
  for edit word in row {
    // Shifting twice gives 0 when `at` starts a word, where one shift would have to be by 64.
    word = (wrapped[at / 64] >> (at % 64)) | (wrapped[at / 64 + 1] <<% 1 <<% (63 - at % 64))
    at = if at + step >= period { at + step - period } else { at + step }
  }

  trim_last_word(edit row, width)
}

// Clears the bits after the last of this many dots.
fn trim_last_word(edit words: [u64], dots: Size) {
  if dots % 64 != 0 { words[dots / 64] &= (u64(1) << (dots % 64)) - 1 }
}

pub simd fn count_dots(words: [u64]) -> Int { words.sum(word => word.count_ones()) }

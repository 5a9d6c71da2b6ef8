// One repeat of the wallpaper's design, which tiles the roll from its first row and its left edge.

pub type Extent = Size where it >= 1

// Each row starts a new word, and has its leftmost dot in bit 0. The bits after its last dot are 0.
pub type Pattern { pub readonly width: Extent, pub readonly height: Extent, words: List<u64> }

// The words that hold a row of this many dots.
pub fn words_for(dots: Size) -> Size { dots.ceil_div(64) }

// Asks about each position in turn, a row at a time.
pub fn Pattern.draw<E>(
  width: Extent,
  height: Extent,
  has_dot: fn(Size, Size) -> Bool fails E,
) -> Pattern fails E {
  var words = List<u64>()
  for row in 0..height {
    for start in 0..width by 64 {
      var word = u64(0)
      for bit in 0..min(64, width - start) { word |= u64(Int(has_dot(start + bit, row))) << bit }
      words.push(word)
    }
  }

  Pattern { width, height, words }
}

// One repeat of what belongs in a row of the roll.
pub fn Pattern.row(self, row: Size) -> [u64] { @words.chunk(row % @height, words_for(@width)) }

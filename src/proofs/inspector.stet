// Counting a row's flaws a word at a time gives the same as counting them dot by dot.
part of inspector

// How many of the first `end` positions have a dot in this row, and none in the other.
spec fn only_in(row: [u8], other: [u8], end: Int) -> Int {
  range_list(0, end).count(x => dots.dot_at(row, x) and not dots.dot_at(other, x))
}

proof fn word_adds_its_ones(row: [u8], other: [u8], word: Int) {
  require 0 <= word, word * 8 + 8 <= row.size == other.size

  claim only_in(row, other, word * 64 + 64)
    == only_in(row, other, word * 64)
      + (row.load_be64(word * 8) & ~other.load_be64(word * 8)).count_ones()

  (a, b) = (row.load_be64(word * 8), other.load_be64(word * 8))
  dots.be_word_has_dots(row, word)
  dots.be_word_has_dots(other, word)
  dots.ones_are_dots(a & ~b)
  prove every k in 0..64 {
    dots.be_has(a & ~b, k) == (dots.be_has(a, k) and not dots.be_has(b, k))
  }

  prove every n in 0..65 {
    only_in(row, other, word * 64 + n)
      == only_in(row, other, word * 64) + range_list(0, n).count(k => dots.be_has(a & ~b, k))
  }
}

proof fn right_row_has_no_flaws(paper: Paper, row: Size) {
  require paper.is_right(row)

  claim paper.missing_in(row) == 0 and paper.stray_in(row) == 0
}

proof fn drawn_row_has_same_flaws(paper: Paper, row: Size, inked: [u8], expected: [u8]) {
  require inked.size == dots.padded_size(paper.roll.width)
  require every x: Size { dots.dot_at(inked, x) == paper.has_ink(x, row) }
  require every x: Size { dots.dot_at(expected, x) == paper.is_wanted(x, row) }

  claim only_in(expected, inked, inked.size * 8) == paper.missing_in(row)
  claim only_in(inked, expected, inked.size * 8) == paper.stray_in(row)

  width = paper.roll.width
  prove every end in 0..width + 1 {
    only_in(expected, inked, end)
      == range_list(0, end).count(x => paper.is_wanted(x, row) and not paper.has_ink(x, row))
  }

  prove every end in 0..width + 1 {
    only_in(inked, expected, end)
      == range_list(0, end).count(x => paper.has_ink(x, row) and not paper.is_wanted(x, row))
  }

  padding_adds_none(expected, inked, width, inked.size * 8)
  padding_adds_none(inked, expected, width, inked.size * 8)
}

proof fn padding_adds_none(row: [u8], other: [u8], width: Size, end: Size) {
  require dots.ends_by(row, width), width <= end

  claim only_in(row, other, end) == only_in(row, other, width)
}

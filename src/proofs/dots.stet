// How a row's dots lie in its words.
part of dots

// A word that `load_le64` gives has each byte's dots in turn, from its lowest byte.
spec fn le_has(word: u64, k: Int) -> Bool {
  0 <= k < 64 and (word >> (k / 8 * 8 + 7 - k % 8)) & 1 == 1
}

proof fn le_word_has_dots(row: [u8], index: Int) {
  require 0 <= index, index * 8 + 8 <= row.size

  claim every x in index * 64..index * 64 + 64 {
    dot_at(row, x) == le_has(row.load_le64(index * 8), x - index * 64)
  }

  loaded_word_has_bytes(row, index * 8)
}

proof fn mask_picks_turns(word: u64, turns: Turns) {
  claim every k in 0..64 {
    le_has(word & word_mask(turns), k) == (le_has(word, k) and head.has_turn(turns, k))
  }
}

// A word that `load_be64` gives has its first dot in its highest bit.
pub spec fn be_has(word: u64, k: Int) -> Bool { 0 <= k < 64 and (word >> (63 - k)) & 1 == 1 }

pub proof fn be_word_has_dots(row: [u8], index: Int) {
  require 0 <= index, index * 8 + 8 <= row.size

  claim every x in index * 64..index * 64 + 64 {
    dot_at(row, x) == be_has(row.load_be64(index * 8), x - index * 64)
  }

  le_word_has_dots(row, index)
  swapping_keeps_dots(row.load_le64(index * 8))
}

proof fn swapping_keeps_dots(word: u64) {
  claim every k in 0..64 { be_has(word.swap_bytes(), k) == le_has(word, k) }
}

// The row has copies of the repeat up to `filled`, or as far as it goes, and then nothing.
spec fn is_tiled_to(row: [u8], repeat: [u8], period: Size, filled: Int) -> Bool {
  period > 0 and every x in 0..row.size * 8 {
    dot_at(row, x) == (x < filled and dot_at(repeat, x % period))
  }
}

// The same for a row of one word.
spec fn is_word_tiled_to(word: u64, repeat: [u8], period: Size, filled: Int) -> Bool {
  period > 0 and every x in 0..64 {
    be_has(word, x) == (x < filled and dot_at(repeat, x % period))
  }
}

// The dots before `filled` have been copied to the blank after them.
spec fn is_doubled(row: [u8], before: [u8], filled: Int) -> Bool {
  row.size == before.size and every x in 0..row.size * 8 {
    dot_at(row, x) == (dot_at(before, x) or dot_at(before, x - filled))
  }
}

// The positions from `at` to `end` have gained the source's dots from `from` on.
pub spec fn is_pasted_to(
  row: [u8],
  before: [u8],
  source: [u8],
  at: Int,
  from: Int,
  end: Int,
) -> Bool {
  every x: Size {
    dot_at(row, x) == (dot_at(before, x) or (at <= x < end and dot_at(source, from + x - at)))
  }
}

proof fn whole_repeats_line_up(period: Size, filled: Size) {
  require period > 0, filled % period == 0

  claim filled * 2 % period == 0
  claim every x: Size {
    if x >= filled { (x - filled) % period == x % period }
  }
}

proof fn shifts_move_dots(word: u64, shift: Int) {
  require 0 < shift < 64

  claim every k in 0..64 { be_has(word >> shift, k) == be_has(word, k - shift) }
  claim every k in 0..64 {
    be_has(word <<% (64 - shift), k) == be_has(word, k + 64 - shift)
  }
}

proof fn next_byte_fills_word(word: u64, next: u8, shift: Int) {
  require 0 <= shift < 8

  claim every k in 0..64 {
    be_has((word <<% shift) | (u64(next) >> (8 - shift)), k)
      == if k + shift < 64 { be_has(word, k + shift) } else { be_has(u64(next), k + shift - 8) }
  }
}

proof fn or_joins_dots(word: u64, other: u64) {
  claim every k in 0..64 {
    be_has(word | other, k) == (be_has(word, k) or be_has(other, k))
  }
}

pub proof fn ones_are_dots(word: u64) {
  claim word.count_ones() == range_list(0, 64).count(k => be_has(word, k))
}

proof fn word_adds_its_ones(row: [u8], word: Int, turns: Turns) {
  require 0 <= word, word * 8 + 8 <= row.size

  claim dots_in_turns(row, turns, word * 64 + 64)
    == dots_in_turns(row, turns, word * 64)
      + (row.load_le64(word * 8) & word_mask(turns)).count_ones()

  picked = row.load_le64(word * 8) & word_mask(turns)
  le_word_has_dots(row, word)
  mask_picks_turns(row.load_le64(word * 8), turns)
  swapping_keeps_dots(picked)
  ones_are_dots(picked.swap_bytes())
  prove picked.swap_bytes().count_ones() == picked.count_ones()
  picked_dots_add_up(row, word, turns, picked.swap_bytes(), 64)
}

proof fn picked_dots_add_up(row: [u8], word: Int, turns: Turns, picked: u64, count: Int) {
  require 0 <= word, 0 <= count <= 64
  require every k in 0..64 {
    be_has(picked, k) == (dot_at(row, word * 64 + k) and head.has_turn(turns, k))
  }

  claim dots_in_turns(row, turns, word * 64 + count)
    == dots_in_turns(row, turns, word * 64) + range_list(0, count).count(k => be_has(picked, k))

  if count > 0 { picked_dots_add_up(row, word, turns, picked, count - 1) }
}

proof fn every_turn_has_all(row: [u8], end: Int) {
  claim dots_in_turns(row, head.every_turn, end) == dots_before(row, end)
}

// The same for a byte's first few dots.
proof fn byte_adds_its_ones(row: [u8], index: Int, count: Int) {
  require 0 <= index < row.size, 1 <= count <= 8

  claim dots_before(row, index * 8 + count)
    == dots_before(row, index * 8) + (row[index] >> (8 - count)).count_ones()

  if count > 1 { byte_adds_its_ones(row, index, count - 1) }
}

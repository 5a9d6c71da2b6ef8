// How a row's dots lie in its words.
part of dots

// A word that `load_le64` gives has each byte's dots in turn, from its lowest byte.
spec fn le_has(word: u64, k: Int) -> Bool {
  0 <= k < 64 and (word >> (k / 8 * 8 + 7 - k % 8)) & 1 == 1
}

proof fn le_word_has_dots(row: [u8], index: Int) {
  require 0 <= index, index * 8 + 8 <= row.size

  claim every x in index * 64..index * 64 + 64 {
    dot_at(row, x) == le_has(row.load_le64(index * 8), x - index * 64)
  }

  loaded_word_has_bytes(row, index * 8)
}

proof fn mask_picks_turns(word: u64, turns: Turns) {
  claim every k in 0..64 {
    le_has(word & word_mask(turns), k) == (le_has(word, k) and head.has_turn(turns, k))
  }
}

// A word that `load_be64` gives has its first dot in its highest bit.
pub spec fn be_has(word: u64, k: Int) -> Bool { 0 <= k < 64 and (word >> (63 - k)) & 1 == 1 }

pub proof fn be_word_has_dots(row: [u8], index: Int) {
  require 0 <= index, index * 8 + 8 <= row.size

  claim every x in index * 64..index * 64 + 64 {
    dot_at(row, x) == be_has(row.load_be64(index * 8), x - index * 64)
  }

  le_word_has_dots(row, index)
  swapping_keeps_dots(row.load_le64(index * 8))
}

proof fn swapping_keeps_dots(word: u64) {
  claim every k in 0..64 { be_has(word.swap_bytes(), k) == le_has(word, k) }
}

// The row has copies of the repeat up to `filled`, or as far as it goes, and then nothing.
spec fn is_tiled_to(row: [u8], repeat: [u8], period: Size, filled: Int) -> Bool {
  period > 0 and every x in 0..row.size * 8 {
    dot_at(row, x) == (x < filled and dot_at(repeat, x % period))
  }
}

// The same for a row of one word.
spec fn is_word_tiled_to(word: u64, repeat: [u8], period: Size, filled: Int) -> Bool {
  period > 0 and every x in 0..64 {
    be_has(word, x) == (x < filled and dot_at(repeat, x % period))
  }
}

// The dots before `filled` have been copied to the blank after them.
spec fn is_doubled(row: [u8], before: [u8], filled: Int) -> Bool {
  row.size == before.size and every x in 0..row.size * 8 {
    dot_at(row, x) == (dot_at(before, x) or dot_at(before, x - filled))
  }
}

proof fn whole_repeats_line_up(period: Size, filled: Size) {
  require period > 0, filled % period == 0

  claim filled * 2 % period == 0
  claim every x: Size {
    if x >= filled { (x - filled) % period == x % period }
  }
}

proof fn doubling_tiles(row: [u8], before: [u8], repeat: [u8], period: Size, filled: Size) {
  require is_tiled_to(before, repeat, period, filled), filled % period == 0
  require is_doubled(row, before, filled), row.size <= 1 << 48

  claim is_tiled_to(row, repeat, period, filled * 2)

  whole_repeats_line_up(period, filled)
}

proof fn shifts_move_dots(word: u64, shift: Int) {
  require 0 < shift < 64

  claim every k in 0..64 { be_has(word >> shift, k) == be_has(word, k - shift) }
  claim every k in 0..64 {
    be_has(word <<% (64 - shift), k) == be_has(word, k + 64 - shift)
  }
}

proof fn or_joins_dots(word: u64, other: u64) {
  claim every k in 0..64 {
    be_has(word | other, k) == (be_has(word, k) or be_has(other, k))
  }
}

pub proof fn ones_are_dots(word: u64) {
  claim word.count_ones() == range_list(0, 64).count(k => be_has(word, k))
}

// How a row's dots lie in its words.
part of dots

// A word that `load_le64` gives has each byte's dots in turn, from its lowest byte.
spec fn le_has(word: u64, k: Int) -> Bool {
  0 <= k < 64 and (word >> (k / 8 * 8 + 7 - k % 8)) & 1 == 1
}

proof fn le_word_has_dots(row: [u8], index: Int) {
  require 0 <= index, index * 8 + 8 <= row.size

  claim every x in index * 64..index * 64 + 64 {
    dot_at(row, x) == le_has(row.load_le64(index * 8), x - index * 64)
  }

  loaded_word_has_bytes(row, index * 8)
}

proof fn mask_picks_turns(word: u64, turns: Turns) {
  claim every k in 0..64 {
    le_has(word & word_mask(turns), k) == (le_has(word, k) and head.has_turn(turns, k))
  }
}

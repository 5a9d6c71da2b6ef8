// A row of dots, laid out as in a P4 file: a bit for each, highest first. The bits after its last
// dot are 0.
part proofs/dots

import ./head { Turns }

// Whether a row has a dot at x. It has none outside its bytes.
pub spec fn dot_at(row: [u8], x: Int) -> Bool {
  0 <= x < row.size * 8 and (row[x / 8] >> (7 - x % 8)) & 1 == 1
}

// Whether a row has no dots from this x on.
pub spec fn ends_by(row: [u8], width: Int) -> Bool {
  every x: Size {
    if dot_at(row, x) { x < width }
  }
}

pub fn bytes_for(dots: Size) -> Size { dots.ceil_div(8) }

// A row of the roll is padded to whole words, so that it can be handled a word at a time.
pub spec fn padded_size(width: Int) -> Int { (width + 63) / 64 * 8 }

pub fn padded_bytes_for(width: Size) -> Size {
  claim result == padded_size(width)

  // This runs for each row that's drawn, and `ceil_div` takes more instructions.
  (width + 63) / 64 * 8
}

pub fn blank_row(width: Size) -> List<u8> {
  claim result.size == padded_size(width) and ends_by(result, 0)

  List.filled(padded_bytes_for(width), u8(0))
}

pub fn has(row: [u8], x: Size) -> Bool {
  claim result == dot_at(row, x)

  (row[x / 8] >> (7 - x % 8)) & 1 == 1
}

pub fn add(edit row: [u8], x: Size) {
  claim every other: Size { dot_at(row, other) == (other == x or dot_at(old row, other)) }

  row[x / 8] |= u8(0x80) >> (x % 8)
}

// Clears the bits from this x on.
pub inline fn trim(edit row: [u8], width: Size) {
  claim every x: Size { dot_at(row, x) == (x < width and dot_at(old row, x)) }

  if width % 8 != 0 { row[width / 8] &= ~(u8(0xff) >> (width % 8)) }
  row[bytes_for(width)..].fill(0)
}

pub spec fn dots_before(row: [u8], end: Int) -> Int {
  range_list(0, end).count(x => dot_at(row, x))
}

// Counts the dots to the left of x.
pub simd fn count_before(row: [u8], x: Size) -> Int {
  require bytes_for(x) <= row.size

  claim result == dots_before(row, x)

  var count = 0
  for word in 0..x / 64 {
    invariant count == dots_before(row, word * 64)

    proof word_adds_its_ones(row, word, head.every_turn)
    proof every_turn_has_all(row, word * 64)
    proof every_turn_has_all(row, word * 64 + 64)
    count += row.load_le64(word * 8).count_ones()
  }

  for done, byte in row[x / 64 * 8..x / 8] {
    invariant count == dots_before(row, x / 64 * 64 + done * 8)

    proof byte_adds_its_ones(row, x / 64 * 8 + done, 8)
    count += byte.count_ones()
  }

  if x % 8 != 0 {
    proof byte_adds_its_ones(row, x / 8, x % 8)
    count += (row[x / 8] >> (8 - x % 8)).count_ones()
  }

  count
}

// The same positions, in the order in which `load_le64` gives a word of a row.
fn word_mask(turns: Turns) -> u64 { turns.reverse_bits().swap_bytes() }

pub spec fn dots_in_turns(row: [u8], turns: Turns, end: Int) -> Int {
  range_list(0, end).count(x => dot_at(row, x) and head.has_turn(turns, x % 64))
}

// Counts the dots of a padded row that are in these turns.
pub simd fn count_in(row: [u8], turns: Turns) -> Int {
  claim result == dots_in_turns(row, turns, row.size / 8 * 64)

  mask = word_mask(turns)
  var count = 0
  for word in 0..row.size / 8 {
    proof word_adds_its_ones(row, word, turns)
    count += (row.load_le64(word * 8) & mask).count_ones()
  }

  count
}

// Clears the dots of a padded row that aren't in these turns.
pub simd fn keep(edit row: [u8], turns: Turns) {
  proved require row.size % 8 == 0
  claim every x: Size {
    dot_at(row, x) == (dot_at(old row, x) and head.has_turn(turns, x))
  }

  mask = word_mask(turns)
  for word in 0..row.size / 8 {
    invariant every x: Size {
      dot_at(row, x) == (dot_at(old row, x) and (x >= word * 64 or head.has_turn(turns, x)))
    }

    spec before = row
    proof le_word_has_dots(row, word)
    proof mask_picks_turns(row.load_le64(word * 8), turns)
    row.store_le64(word * 8, row.load_le64(word * 8) & mask)
    proof le_word_has_dots(row, word)
    prove row.load_le64(word * 8) == before.load_le64(word * 8) & mask

    prove every x: Size {
      if x / 64 != word { dot_at(row, x) == dot_at(before, x) }
    }
  }
}

// Fills a padded row with copies of a repeat, up to `width` dots.
pub fn tile(repeat: [u8], period: Size, width: Size, edit row: [u8]) {
  require period > 0,
    width > 0,
    repeat.size == bytes_for(period),
    row.size == padded_bytes_for(width)
  proved require ends_by(repeat, period)

  claim every x: Size { dot_at(row, x) == (x < width and dot_at(repeat, x % period)) }

  if width <= 64 {
    row.store_be64(0, tile_word(repeat, period, width))
    proof be_word_has_dots(row, 0)
    return
  }

  size = min(repeat.size, row.size)
  row[..size].copy_from(repeat[..size])
  row[size..].fill(0)

  // What's there is doubled until it's wide enough. After three doublings, it's whole bytes.
  var filled = period
  while filled < width {
    invariant filled > 0 and filled % period == 0 and is_tiled_to(row, repeat, period, filled)

    spec before = row
    if filled % 8 == 0 {
      row.copy_items(0, filled / 8, min(filled / 8, row.size - filled / 8))
      prove is_doubled(row, before, filled)
    } else {
      repeat_bits(edit row, filled)
    }

    // What's there is a whole number of repeats, so its copy carries the pattern on.
    proof whole_repeats_line_up(period, filled)
    filled *= 2
  }

  trim(edit row, width)
}

// The same for a row of one word, whose first dot is its highest bit.
fn tile_word(repeat: [u8], period: Size, width: Size) -> u64 {
  require period > 0, 0 < width <= 64
  proved require ends_by(repeat, period)

  claim is_word_tiled_to(result, repeat, period, width)

  var word = repeat.load_le64_padded().swap_bytes(), filled = period
  proof swapping_keeps_dots(repeat.load_le64_padded())
  prove every x in 0..64 { be_has(word, x) == dot_at(repeat, x) }
  while filled < width {
    invariant filled > 0 and filled % period == 0 and is_word_tiled_to(word, repeat, period, filled)

    proof shifts_move_dots(word, filled)
    proof or_joins_dots(word, word >> filled)

    // As in `tile`, the copy carries the pattern on.
    proof whole_repeats_line_up(period, filled)
    word |= word >> filled
    filled *= 2
  }

  word & (u64.max_value() <<% (64 - width))
}

// Copies the first `filled` dots to the blank that follows them, as far as there's room.
fn repeat_bits(edit row: [u8], filled: Size) {
  require filled % 64 != 0
  proved require row.size % 8 == 0, filled < row.size * 8, ends_by(row, filled)

  claim is_doubled(row, old row, filled)

  shift = filled % 64
  start = filled / 64 * 8

  // Going backward, the word that the copy starts in is read before it's changed.
  for index in reverse 0..min(start + 8, row.size - start) / 8 {
    invariant every x in 0..row.size * 8 {
      dot_at(row, x)
        == (dot_at(old row, x) or (x - filled >= index * 64 and dot_at(old row, x - filled)))
    }

    word = row.load_be64(index * 8)
    proof be_word_has_dots(row, index)
    proof shifts_move_dots(word, shift)
    at = start + index * 8
    add_word(edit row, at, word >> shift)
    if at + 8 < row.size { add_word(edit row, at + 8, word <<% (64 - shift)) }
  }
}

// Adds a source's dots, from `from` on, to a padded row from `at` on, as far as there's room.
pub inline fn paste(edit row: [u8], at: Size, source: [u8], from: Size) {
  proved require row.size % 8 == 0

  claim is_pasted_to(row, old row, source, at, from, row.size * 8)

  end = min(at + source.size * 8 - from, row.size * 8)
  var x: Size = at
  while x < end {
    invariant x >= at and is_pasted_to(row, old row, source, at, from, x)

    add_word(edit row, x / 64 * 8, word_from(source, from + x - at) >> (x % 64))
    x = x / 64 * 64 + 64
  }
}

// The 64 dots from this x on, with the first in the highest bit.
inline fn word_from(row: [u8], x: Size) -> u64 {
  require x < row.size * 8

  claim every k in 0..64 { be_has(result, k) == dot_at(row, x + k) }

  first = row[x / 8..].load_le64_padded().swap_bytes()
  ninth = if x / 8 + 8 < row.size { row[x / 8 + 8] } else { 0 }
  proof swapping_keeps_dots(row[x / 8..].load_le64_padded())
  prove every k in 0..64 { be_has(first, k) == dot_at(row[x / 8..], k) }
  proof next_byte_fills_word(first, ninth, x % 8)
  (first <<% (x % 8)) | (u64(ninth) >> (8 - x % 8))
}

// Adds a word's dots to those of the word that starts at this byte.
inline fn add_word(edit row: [u8], at: Size, word: u64) {
  proved require at % 8 == 0, at + 8 <= row.size

  claim every x: Size {
    dot_at(row, x) == (dot_at(old row, x) or be_has(word, x - at * 8))
  }

  proof be_word_has_dots(row, at / 8)
  proof or_joins_dots(row.load_be64(at), word)
  row.store_be64(at, row.load_be64(at) | word)
  proof be_word_has_dots(row, at / 8)
}

// The ink on the stretch of paper that's in the printer.
//
// Nearly all ink lands just where the design has it, so a row is held as one word: the positions,
// modulo 64, at which it has the design's dots. A row that gets ink in any other way is *smudged*,
// and is held dot by dot from then on. Either way, `draw_row` gives exactly what landed.
part proofs/paper

import ./design { Design }
import ./dots
import ./head { Roll, Turns }
import ./pattern

// The paper leaves the printer this many rows at a time. It's a multiple of the pitch.
pub const band_rows = 1260

// The rows under the head are a pitch apart, so they're dealt into that many strands, where they
// lie side by side. There's room for a band and a head's span.
const band_words = band_rows / head.pitch
const strand_words = band_words + head.nozzle_count - 1
const held_rows = strand_words * head.pitch

// What was wrong with the rows that are gone, counted dot by dot as they were cut off.
pub spec data Flaws { missing: Int, stray: Int }

pub type Paper {
  pub readonly roll: Roll,
  pub readonly design: Frozen<Design>,
  pub readonly first_row: Size = 0,  // The rows before this one are gone.
  strands: [[Turns; strand_words]; head.pitch] = [[0; strand_words]; head.pitch],
  smudged: Map<Size, List<u8>> = Map(),
  pub readonly gone: ProofOnly<Flaws> = proof_only(Flaws { missing: 0, stray: 0 }),
}
  claim @first_row <= @roll.length

  // Only rows that are near the head are held, so a longer roll takes no more memory.
  claim every row, _ in @smudged { @first_row <= row < @first_row + held_rows }
  claim every _, ink in @smudged {
    ink.size == dots.padded_size(@roll.width) and dots.ends_by(ink, @roll.width)
  }

// Whether there's ink at this position. Each operation's claims are in these terms.
pub spec fn Paper.has_ink(self, x: Size, row: Size) -> Bool {
  if @smudged.get(row) is some(ink) {
    dots.dot_at(ink, x)
  } else {
    @is_wanted(x, row) and head.has_turn(@turns_at(row), x)
  }
}

// Whether there should be.
pub spec fn Paper.is_wanted(self, x: Size, row: Size) -> Bool {
  x < @roll.width and @design.has_dot(x, row)
}

// Whether a row has all of its dots of the design, and no other ink.
pub spec fn Paper.is_right(self, row: Size) -> Bool {
  every x: Size { @has_ink(x, row) == @is_wanted(x, row) }
}

// The dots that a row lacks, and those that it shouldn't have.
pub spec fn Paper.missing_in(self, row: Size) -> Int {
  range_list(0, @roll.width).count(x => @is_wanted(x, row) and not @has_ink(x, row))
}

pub spec fn Paper.stray_in(self, row: Size) -> Int {
  range_list(0, @roll.width).count(x => @has_ink(x, row) and not @is_wanted(x, row))
}

spec fn Paper.turns_at(self, row: Int) -> Turns {
  held = row - @first_row
  if 0 <= held < held_rows { @strands[held % head.pitch][held / head.pitch] } else { 0 }
}

// Whether it's the same stretch of the same roll, whatever ink is on it.
pub spec fn Paper.is_same_stretch(self, other: Paper) -> Bool {
  @roll == other.roll
    and @design == other.design
    and @first_row == other.first_row
    and @gone == other.gone
}

pub fn Paper.new(roll: Roll, design: Frozen<Design>) -> Paper {
  claim result.roll == roll and result.design == design and result.first_row == 0
  claim result.gone.missing == 0 and result.gone.stray == 0
  claim every x: Size, row: Size { not result.has_ink(x, row) }

  Paper { roll, design }
}

// Where the next band ends. The roll's last may be short.
pub fn Paper.band_end(self) -> Int { min(@first_row + band_rows, @roll.length) }

fn Paper.printed(self, row: Size) -> edit Turns {
  held = row - @first_row
  @strands[held % head.pitch][held / head.pitch]
}

// Gives a row its own dots of the design, at these positions. It returns false, and does nothing,
// if they might land on ink.
pub fn Paper.try_print(edit self, row: Size, turns: Turns) -> Bool {
  claim @is_same_stretch(old self)
  claim if not result { identical(self, old self) }
  claim if result {
    every x: Size, other: Size {
      is_hit = other == row and head.has_turn(turns, x) and @is_wanted(x, row)
      had_ink = (old self).has_ink(x, other)
      @has_ink(x, other) == (had_ink or is_hit) and not (had_ink and is_hit)
    }
  }

  if @printed(row) & turns != 0 or @smudged.has(row) { return false }
  @printed(row) |= turns
  true
}

// Does the same for each of the rows under a head, or for none of them.
pub fn Paper.try_print_all(edit self, first_row: Size, turns: [Turns; head.nozzle_count]) -> Bool {
  claim @is_same_stretch(old self)
  claim if not result { identical(self, old self) }
  claim if result {
    every x: Size, row: Size {
      is_hit = head.has_turn(turns_over(turns, row - first_row), x) and @is_wanted(x, row)
      had_ink = (old self).has_ink(x, row)
      @has_ink(x, row) == (had_ink or is_hit) and not (had_ink and is_hit)
    }
  }

  if not @smudged.is_empty() { return false }
  held = first_row - @first_row
  start = held / head.pitch
  edit rows = @strands[held % head.pitch][start..start + head.nozzle_count]
  has_overlap = toggle(edit rows, turns)
  if has_overlap { _ = toggle(edit rows, turns) }
  not has_overlap
}

// The turns of the nozzle that's so many rows past the first one, if there's a nozzle there.
pub spec fn turns_over(turns: [Turns; head.nozzle_count], offset: Int) -> Turns {
  if 0 <= offset <= head.span and offset % head.pitch == 0 { turns[offset / head.pitch] } else { 0 }
}

// Returns whether it cleared any bit. With arrays, the loop would be unrolled and would spill.
simd fn toggle(edit rows: [Turns], turns: [Turns]) -> Bool {
  require rows.size == turns.size

  claim every i in 0..rows.size { rows[i] == (old rows)[i] ^ turns[i] }
  claim if not result {
    every i in 0..rows.size { (old rows)[i] & turns[i] == 0 }
  }

  var overlap = u64(0)
  for i in 0..rows.size {
    overlap |= rows[i] & turns[i]
    rows[i] ^= turns[i]
  }

  overlap != 0
}

// Lands one drop anywhere, and returns whether there was ink there already.
pub fn Paper.add_drop(edit self, row: Size, x: Size) -> Bool {
  proved require x < @roll.width

  claim @is_same_stretch(old self) and result == (old self).has_ink(x, row)
  claim every other_x: Size, other_row: Size {
    @has_ink(other_x, other_row)
      == ((old self).has_ink(other_x, other_row) or (other_x == x and other_row == row))
  }

  if not @smudged.has(row) {
    var drawn = dots.blank_row(@roll.width)
    @draw_row(row, edit drawn)
    @smudged[row] = drawn
  }

  edit ink = @smudged.get(row) else panic("the row has just been smudged")
  was_inked = dots.has(ink, x)
  dots.add(edit ink, x)
  was_inked
}

// A row that's right may still not be whole, as when it's smudged.
pub fn Paper.is_row_whole(self, row: Size) -> Bool {
  claim if result { @is_right(row) }

  @printed(row) == head.every_turn and not @smudged.has(row)
}

pub simd fn Paper.is_band_whole(self) -> Bool {
  claim if result {
    every row in @first_row..@band_end() { @is_right(row) }
  }

  var common = head.every_turn
  for strand in 0..head.pitch {
    invariant if common == head.every_turn {
      every done in 0..strand { @is_full(done, band_words) }
    }

    for i in 0..band_words {
      invariant if common == head.every_turn {
        @is_full(strand, i) and every done in 0..strand { @is_full(done, band_words) }
      }

      common &= @strands[strand][i]
    }
  }

  common == head.every_turn and @smudged.is_empty()
}

// Fills a padded row with the ink that's on a row of the paper.
pub fn Paper.draw_row(self, row: Size, edit ink: [u8]) {
  claim ink.size == dots.padded_size(@roll.width)
  claim every x: Size { dots.dot_at(ink, x) == @has_ink(x, row) }
  claim @first_row <= row < @first_row + held_rows

  if @smudged.get(row) is some(drawn) {
    ink.copy_from(drawn)
  } else {
    @design.tile(row, @roll.width, edit ink)
    if @printed(row) != head.every_turn { dots.keep(edit ink, @printed(row)) }
  }
}

// Passes on the next band's ink as the rows of a P4 file, one or more at a time.
pub fn Paper.draw_band<E>(self, take_rows: fn([u8]) fails E) fails E {
  // Each piece starts where the one before ended, and together they're the whole band.
  claim before Paper.pass_on(_, first, _, _, _) { has_reached(@first_row, first) }
  claim if succeeds { has_reached(@first_row, @band_end()) }

  row_size = dots.bytes_for(@roll.width)
  var row = @first_row
  if @design.has_ready_rows(@roll.width) and @is_band_whole() {
    // A whole band's ink is just the design. Passing on the design's own rows saves copying each.
    while row < @band_end() {
      invariant @first_row <= row <= @band_end() and has_reached(@first_row, row)

      rows = @design.ready_rows(@roll.width, row, @band_end() - row)
      row = @pass_on(row, rows.size / row_size, rows, take_rows)
    }
  } else {
    var ink = dots.blank_row(@roll.width)
    while row < @band_end() {
      invariant @first_row <= row <= @band_end() and has_reached(@first_row, row)

      @draw_row(row, edit ink)
      row = @pass_on(row, 1, ink[..row_size], take_rows)
    }
  }
}

// Passes on so many rows from `first`, and returns the row after them.
fn Paper.pass_on<E>(self, first: Size, count: Size, rows: [u8], take_rows: fn([u8]) fails E) -> Size
    fails E {
  // The picture has just the ink that's on the paper.
  proved require first + count <= @band_end(), rows.size == count * dots.bytes_for(@roll.width)
  proved require every i in 0..count {
    every x: Size {
      dots.dot_at(pattern.row_of(rows, @roll.width, i), x) == @has_ink(x, first + i)
    }
  }

  claim if succeeds { result == first + count }

  take_rows(rows)
  first + count
}

spec fn has_reached(start: Int, row: Int) -> Bool {
  (not Paper.pass_on called and row == start) or (last Paper.pass_on returned next and next == row)
}

// The flaws of the rows that are gone, and of the next band too.
pub spec fn Paper.flaws_to_band_end(self) -> Flaws {
  rows = range_list(@first_row, @band_end())
  Flaws {
    missing: @gone.missing + rows.sum(row => @missing_in(row)),
    stray: @gone.stray + rows.sum(row => @stray_in(row)),
  }
}

// Whether the rows that are left have the ink that they had.
pub spec fn Paper.has_rest_of(self, before: Paper) -> Bool {
  @first_row >= before.first_row and every row: Size, x: Size {
    if @first_row <= row < @roll.length { @has_ink(x, row) == before.has_ink(x, row) }
  }
}

// Forgets the next band, and makes room for as much blank paper.
pub fn Paper.cut_band(edit self) {
  claim @roll == old @roll and @design == old @design and @first_row == (old self).band_end()
  claim @gone == (old self).flaws_to_band_end()
  claim @has_rest_of(old self)

  spec gone = @flaws_to_band_end()
  for edit strand in @strands {
    strand.copy_items(band_words, 0, strand_words - band_words)
    strand[strand_words - band_words..].fill(0)
  }

  end = @band_end()
  @smudged.retain((row, _) => row >= end)
  @first_row = end
  @gone = proof_only(gone)
}

// Compares the rows that come out of the printer with the design, a word at a time.
//
// It tiles the design in its own way, and uses nothing of the driver's, so that a slip in the
// driver can't hide itself.
import ./head { Roll }
import ./pattern { Pattern }

pub data Position { row: Size, x: Size }

pub data Findings {
  rows: Size = 0,
  wanted: Int = 0,   // The dots that the design has in those rows.
  missing: Int = 0,  // Those of them that have no ink.
  stray: Int = 0,    // The other positions that have ink.
  first_flaw: Position? = none,
}

pub type Inspector {
  roll: Roll,
  design: read Pattern,
  pub readonly findings: Findings = Findings {},

  // These two are only kept so that each row can reuse their memory.
  wrapped: List<u64> = [],
  expected: List<u64> = [],
}

pub fn Inspector.new(roll: Roll, design: read Pattern) -> Inspector { Inspector { roll, design } }

pub fn Inspector.check_next_row(edit self, inked: [u64]) {
  require inked.size == pattern.words_for(@roll.width)

  row = @findings.rows
  period = min(@design.width, @roll.width)
  wrap_around(@design.row(row), period, edit @wrapped)
  tile(@wrapped, period, @roll.width, edit @expected)
  @findings.wanted += count_dots(@expected)
  if inked != @expected { @findings.note_flaws(row, inked, @expected) }
  @findings.rows += 1
}

fn Findings.note_flaws(edit self, row: Size, inked: [u64], expected: [u64]) {
  for i, ink in inked {
    @missing += (expected[i] & ~ink).count_ones()
    @stray += (ink & ~expected[i]).count_ones()
    if @first_flaw is none and ink != expected[i] {
      @first_flaw = Position { row, x: 64 * i + (ink ^ expected[i]).trailing_zeros() }
    }
  }
}

// Copies the first `period` dots, and repeats them for at least 64 more. A word can then be read
// from anywhere in the period.
fn wrap_around(dots: [u64], period: pattern.Extent, edit wrapped: List<u64>) {
  wrapped.clear()
  wrapped.extend(dots[..pattern.words_for(period)])
  trim_last_word(edit wrapped, period)
  wrapped.grow_by(2, 0)

  // A short period doubles until it fills a word, which is then added once more.
  var filled = period
  while filled < period + 64 {
    start = wrapped[0]
    wrapped[filled / 64] |= start <<% (filled % 64)
    wrapped[filled / 64 + 1] |= start >> 1 >> (63 - filled % 64)
    filled += min(filled, 64)
  }
}

fn tile(wrapped: [u64], period: pattern.Extent, width: head.Width, edit row: List<u64>) {
  row.grow_to(pattern.words_for(width), 0)
  step = 64 % period
  var at: Size = 0
  for edit word in row {
    // Shifting twice gives 0 when `at` starts a word, where one shift would have to be by 64.
    word = (wrapped[at / 64] >> (at % 64)) | (wrapped[at / 64 + 1] <<% 1 <<% (63 - at % 64))
    at = if at + step >= period { at + step - period } else { at + step }
  }

  trim_last_word(edit row, width)
}

// Clears the bits after the last of this many dots.
fn trim_last_word(edit words: [u64], dots: Size) {
  if dots % 64 != 0 { words[dots / 64] &= (u64(1) << (dots % 64)) - 1 }
}

simd fn count_dots(words: [u64]) -> Int { words.sum(word => word.count_ones()) }

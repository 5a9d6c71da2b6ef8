// Compares the rows that come out of the printer with the design, a word at a time.
import ./head { Roll }
import ./pattern { Pattern, Tiler }

pub data Position { row: Size, x: Size }

pub data Findings {
  rows: Size = 0,
  wanted: Int = 0,   // The dots that the design has in those rows.
  missing: Int = 0,  // Those of them that have no ink.
  stray: Int = 0,    // The other positions that have ink.
  first_flaw: Position? = none,
}

pub type Inspector {
  roll: Roll,
  design: read Pattern,
  pub readonly findings: Findings = Findings {},
  tiler: Tiler = Tiler(),
}

pub fn Inspector.new(roll: Roll, design: read Pattern) -> Inspector { Inspector { roll, design } }

pub fn Inspector.check_next_row(edit self, inked: [u64]) {
  require inked.size == pattern.words_for(@roll.width)

  row = @findings.rows
  expected = @tiler.tile(@design, row, @roll.width)
  @findings.wanted += pattern.count_dots(expected)
  if inked != expected { @findings.note_flaws(row, inked, expected) }
  @findings.rows += 1
}

fn Findings.note_flaws(edit self, row: Size, inked: [u64], expected: [u64]) {
  for i, ink in inked {
    @missing += (expected[i] & ~ink).count_ones()
    @stray += (ink & ~expected[i]).count_ones()
    if @first_flaw is none and ink != expected[i] {
      @first_flaw = Position { row, x: 64 * i + (ink ^ expected[i]).trailing_zeros() }
    }
  }
}

// Compares the rows that come out of the printer with the design, a word at a time.
import ./dots
import ./head { Roll }
import ./pattern { Pattern }

pub data Position { row: Size, x: Size }

pub data Findings {
  rows: Size = 0,
  wanted: Int = 0,   // The dots that the design has in those rows.
  missing: Int = 0,  // Those of them that have no ink.
  stray: Int = 0,    // The other positions that have ink.
  first_flaw: Position? = none,
}

pub type Inspector {
  roll: Roll,
  design: read Pattern,
  pub readonly findings: Findings = Findings {},
  expected: List<u8>,  // This is only kept so that each row can reuse its memory.
}

pub fn Inspector.new(roll: Roll, design: read Pattern) -> Inspector {
  Inspector { roll, design, expected: dots.blank_row(roll.width) }
}

pub fn Inspector.check_next_row(edit self, inked: [u8]) {
  row = @findings.rows
  @design.tile(row, @roll.width, edit @expected)
  @findings.wanted += dots.count_in(@expected, head.every_turn)
  if inked != @expected { @findings.note_flaws(row, inked, @expected) }
  @findings.rows += 1
}

simd fn Findings.note_flaws(edit self, row: Size, inked: [u8], expected: [u8]) {
  require inked.size == expected.size

  for word in 0..inked.size / 8 {
    ink = inked.load_be64(word * 8)
    wanted = expected.load_be64(word * 8)
    @missing += (wanted & ~ink).count_ones()
    @stray += (ink & ~wanted).count_ones()
    if @first_flaw is none and ink != wanted {
      @first_flaw = Position { row, x: 64 * word + (ink ^ wanted).leading_zeros() }
    }
  }
}

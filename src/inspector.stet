// Compares the rows that come out of the printer with the design.
import ./dots
import ./head { Roll }
import ./paper { Paper }
import ./pattern { Pattern }

pub data Position { row: Size, x: Size }

pub data Findings {
  rows: Size = 0,
  wanted: Int = 0,   // The dots that the design has on the whole roll.
  missing: Int = 0,  // Those of them that have no ink.
  stray: Int = 0,    // The other positions that have ink.
  first_flaw: Position? = none,
}

pub type Inspector {
  roll: Roll,
  design: read Pattern,
  flaws: Findings = Findings {},

  // These two are only kept so that each row can reuse their memory.
  inked: List<u8>,
  expected: List<u8>,
}

pub fn Inspector.new(roll: Roll, design: read Pattern) -> Inspector {
  blank = dots.blank_row(roll.width)
  Inspector { roll, design, inked: blank, expected: blank }
}

// The paper has to have been loaded with the same design, since its whole rows aren't drawn.
pub fn Inspector.check_next_band(edit self, paper: Paper) {
  if paper.first_row != @flaws.rows { panic("a band was skipped") }
  if not paper.is_band_whole() {
    for row in paper.first_row..paper.band_end() {
      if paper.is_row_whole(row) { continue }
      paper.draw_row(row, edit @inked)
      @design.tile(row, @roll.width, edit @expected)
      @flaws.note_flaws(row, @inked, @expected)
    }
  }

  @flaws.rows = paper.band_end()
}

pub fn Inspector.findings(self) -> Findings {
  Findings { ..@flaws, wanted: @design.count_on(@roll) }
}

simd fn Findings.note_flaws(edit self, row: Size, inked: [u8], expected: [u8]) {
  require inked.size == expected.size

  for word in 0..inked.size / 8 {
    ink = inked.load_be64(word * 8)
    wanted = expected.load_be64(word * 8)
    @missing += (wanted & ~ink).count_ones()
    @stray += (ink & ~wanted).count_ones()
    if @first_flaw is none and ink != wanted {
      @first_flaw = Position { row, x: 64 * word + (ink ^ wanted).leading_zeros() }
    }
  }
}

// Compares the rows that come out of the printer with the design.
part proofs/inspector

import ./design { Design }
import ./dots
import ./head { Roll, Tally }
import ./paper { Paper }

pub data Position { row: Size, x: Size }

// What's wrong with the rows that have been inspected so far.
pub data Findings {
  rows: Size = 0,
  missing: Tally = 0,  // The design's dots that have no ink.
  stray: Tally = 0,    // The other positions that have ink.
  first_flaw: Position? = none,
}

pub type Inspector {
  pub readonly roll: Roll,
  pub readonly design: read Design,
  pub readonly findings: Findings = Findings {},

  // These two are only kept so that each row can reuse their memory.
  inked: List<u8>,
  expected: List<u8>,
}
  claim @inked.size == @expected.size == dots.padded_size(@roll.width)

pub fn Inspector.new(roll: Roll, design: read Design) -> Inspector {
  claim result.roll == roll and result.design == design and result.findings == Findings {}

  blank = dots.blank_row(roll.width)
  Inspector { roll, design, inked: blank, expected: blank }
}

pub fn Inspector.check_next_band(edit self, paper: Paper) {
  // Whole rows aren't drawn, so the paper has to have been loaded with the same design.
  proved require paper.roll == @roll and paper.design == @design

  claim @roll == old @roll and @design == old @design
  claim old @findings.rows == paper.first_row and @findings.rows == paper.band_end()
  claim has_flaws_of(@findings, old @findings, paper, paper.band_end())

  if paper.first_row != @findings.rows { panic("a band was skipped") }
  if not paper.is_band_whole() {
    for row in paper.first_row..paper.band_end() {
      invariant has_flaws_of(@findings, old @findings, paper, row)

      if paper.is_row_whole(row) {
        proof right_row_has_no_flaws(paper, row)
        continue
      }

      paper.draw_row(row, edit @inked)
      @design.tile(row, @roll.width, edit @expected)
      proof drawn_row_has_same_flaws(paper, row, @inked, @expected)
      @findings.note_flaws(row, @inked, @expected)
    }
  } else {
    prove every row in paper.first_row..paper.band_end() {
      paper.missing_in(row) == 0 and paper.stray_in(row) == 0
    }
  }

  @findings.rows = paper.band_end()
}

// Whether `found` is `before`, with just the flaws of the band's rows up to `end` added.
pub spec fn has_flaws_of(found: Findings, before: Findings, paper: Paper, end: Size) -> Bool {
  rows = range_list(paper.first_row, end)
  found.missing == before.missing + rows.sum(row => paper.missing_in(row))
    and found.stray == before.stray + rows.sum(row => paper.stray_in(row))
}

simd fn Findings.note_flaws(edit self, row: Size, inked: [u8], expected: [u8]) {
  require inked.size == expected.size
  proved require inked.size % 8 == 0

  claim @missing == old @missing + only_in(expected, inked, inked.size * 8)
  claim @stray == old @stray + only_in(inked, expected, inked.size * 8)

  for word in 0..inked.size / 8 {
    invariant @missing == old @missing + only_in(expected, inked, word * 64)
    invariant @stray == old @stray + only_in(inked, expected, word * 64)

    proof word_adds_its_ones(expected, inked, word)
    proof word_adds_its_ones(inked, expected, word)
    ink = inked.load_be64(word * 8)
    wanted = expected.load_be64(word * 8)
    @missing += (wanted & ~ink).count_ones()
    @stray += (ink & ~wanted).count_ones()
    if @first_flaw is none and ink != wanted {
      @first_flaw = Position { row, x: 64 * word + (ink ^ wanted).leading_zeros() }
    }
  }
}

part of paper

// All else in a Paper has a fixed size, so this bounds its memory, whatever the roll's length.
pub proof fn few_rows_are_held(paper: Paper) {
  claim paper.smudged.size <= 2515
  claim every _, ink in paper.smudged { ink.size <= 8192 }

  pigeonhole_in_range(
    paper.smudged.keys(),
    row => row,
    paper.first_row,
    paper.first_row + held_rows,
  )
}

// Whether a strand's first rows have every turn.
spec fn Paper.is_full(self, strand: Int, count: Int) -> Bool {
  require 0 <= strand < head.pitch, count <= strand_words

  every i in 0..count { @strands[strand][i] == head.every_turn }
}

import ./model { Noise }

// These are written out again, so that a slip in the paper's own sizes shows.
const rows_in_band = 1260
const rows_held = 1260 + 1255

const noise = Noise { width: 7, height: 11, seed: 1 }

fn blank_paper(width: head.Width) -> Paper {
  Paper(Roll { width, length: 1_000_000 }, noise.design())
}

// Prints all of the next band, but for one row's first turn.
fn print_band(edit paper: Paper, short_row: Int? = none) {
  for row in paper.first_row..paper.first_row + rows_in_band {
    expect paper.try_print(row, if row == short_row { ~u64(1) } else { head.every_turn })
  }
}

test "a band isn't whole if any one of its rows lacks a turn" {
  for row in 0..rows_in_band {
    var paper = blank_paper(9)
    print_band(edit paper, short_row: row)
    expect not paper.is_row_whole(row) and not paper.is_band_whole()
    expect paper.try_print(row, 1)
    expect paper.is_row_whole(row) and paper.is_band_whole()
  }
}

test "a stray drop on a row that has all its turns spoils the row and its band" {
  var whole = blank_paper(9)
  print_band(edit whole)
  for row in 0..rows_in_band {
    var paper = copy whole
    gap = List.filled_by(9, x => x).first_where(x => not noise.has_dot(x, row)) else continue
    expect not paper.add_drop(row, gap)
    expect not paper.is_row_whole(row) and not paper.is_band_whole()
  }
}

test "smudged rows are kept until their band is cut, and no longer" {
  var paper = blank_paper(9)
  for band in 0..4 {
    for row in paper.first_row..paper.first_row + rows_held {
      was_held = band > 0 and row < paper.first_row + rows_held - rows_in_band
      expect paper.add_drop(row, 3) == was_held
    }

    expect paper.smudged.size == rows_held
    paper.cut_band()
    expect paper.smudged.size == rows_held - rows_in_band
  }
}

// The claims allow this shortcut to refuse every sweep, which would only show as lost speed.
test "a sweep that lands on no ink is printed all at once" {
  first_row = each(0, 1, 4, 1259)
  var paper = blank_paper(9)
  expect paper.try_print_all(first_row, [0xff; 252])
  expect not paper.try_print_all(first_row, [0x180; 252])
  expect paper.try_print_all(first_row, [~u64(0xff); 252])
  expect paper.is_row_whole(first_row) and paper.is_row_whole(first_row + 1255)
}

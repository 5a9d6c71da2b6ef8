test "every row is crossed by its team, with one nozzle from each column" {
  length = each(1, 62, 63, 64, 1255, 1256, 1400)
  var crossers = List.filled(length, List<Nozzle>())
  for pass in 0..pass_count(length) {
    for nozzle in 0..head.nozzle_count {
      row = row_under(pass, nozzle)
      if 0 <= row < length { crossers[row].push(nozzle) }
    }
  }

  for row, nozzles in crossers {
    first = team_for_row(row)
    expect nozzles == [first + 189, first + 126, first + 63, first]
    expect first_row_of(first) == row % 63
    expect nozzles.map(nozzle => nozzle % 4).sorted() == [0, 1, 2, 3]
  }
}

fn ticks_to_hit(direction: Direction, x: Size) -> List<Size> {
  [0, 1, 2, 3].map(column => head.firing_tick(100, direction, delay(direction, column), x))
}

test "the column that leads going right trails going left" {
  expect ticks_to_hit(:rightward, 0) == [57, 46, 11, 0]
  expect ticks_to_hit(:leftward, 99) == [0, 11, 46, 57]
}

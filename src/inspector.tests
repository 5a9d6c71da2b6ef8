import ./model { Noise }

type TestWidth = Int where 1 <= it <= 700

// Inspects three rows of the design, in which each of `flips` has gained or lost its ink.
fn matches_plain_count(noise: Noise, width: TestWidth, flips: [(Int, Int)]) -> Bool {
  design = noise.design()
  roll = Roll { width, length: 3 }
  var paper = Paper(roll, design), plain = Findings { rows: 3 }, wanted = 0
  for row in 0..3 {
    is_whole = flips.all(flip => flip.0 != row) and paper.try_print(row, head.every_turn)
    for x in 0..width {
      is_wanted = noise.has_dot(x, row)
      is_flipped = flips.has((row, x))
      if is_wanted { wanted += 1 }
      if is_wanted != is_flipped and not is_whole { _ = paper.add_drop(row, x) }
      if is_flipped {
        if is_wanted { plain.missing += 1 } else { plain.stray += 1 }
        if plain.first_flaw is none { plain.first_flaw = Position { row, x } }
      }
    }
  }

  var inspector = Inspector(roll, design)
  inspector.check_next_band(paper)
  inspector.findings == plain and design.count_on(roll) == wanted
}

test "a good roll has no flaws, whatever the pattern's width" {
  expect matches_plain_count(Noise { width: each(1..=200), height: 2, seed: 3 }, 450, [])
}

test "a pattern may be as wide as the roll, or wider" {
  noise = Noise { width: each(64, 65, 128, 300), height: 2, seed: 4 }
  expect matches_plain_count(noise, each(1, 63, 64, 65, 128), [(2, 0)])
}

test "every flaw is found" (noise: Noise, width: TestWidth, flips: List<(u8, u16)>) {
  places = flips.map(((row, x)) => (Int(row) % 3, Int(x) % width))
  expect matches_plain_count(noise, width, places)
}

// The inspector skips rows and bands that are whole, so these flaws are in ones that nearly are.
test "one flaw is found in a band that's otherwise whole" {
  noise = Noise { width: 13, height: 7, seed: 2 }
  (flawed_row, is_stray) = (each(0, 4, 5, 1254, 1255, 1259), each(false, true))
  x = List.filled_by(13, i => i).first_where(i => noise.has_dot(i, flawed_row) != is_stray)
    else panic("each row of this pattern has a dot and a gap")
  design = noise.design()
  roll = Roll { width: 13, length: 1260 }
  var paper = Paper(roll, design)
  for row in 0..1260 {
    is_short = row == flawed_row and not is_stray
    expect paper.try_print(row, if is_short { ~(u64(1) << x) } else { head.every_turn })
  }

  if is_stray { _ = paper.add_drop(flawed_row, x) }
  var inspector = Inspector(roll, design)
  inspector.check_next_band(paper)
  expect design.count_on(roll) == noise.dots(roll).size
  expect inspector.findings == Findings {
    rows: 1260,
    missing: Int(not is_stray),
    stray: Int(is_stray),
    first_flaw: Position { row: flawed_row, x },
  }
}

test "flaws are counted past the largest Int" {
  var findings = Findings { missing: Int.max_value(), stray: Int.max_value() }
  findings.note_flaws(0, [0x0f; 8], [0xf0; 8])
  expect findings.missing - 32 == Int.max_value() and findings.stray - 32 == Int.max_value()
}

import ./model { Noise }

type TestWidth = Int where 1 <= it <= 700

// Inspects three rows of the design, in which each of `flips` has gained or lost its ink.
fn matches_plain_count(noise: Noise, width: TestWidth, flips: [(Int, Int)]) -> Bool {
  design = Frozen.of(noise.pattern())
  roll = Roll { width, length: 3 }
  var paper = Paper(roll, design), plain = Findings { rows: 3 }
  for row in 0..3 {
    is_whole = flips.all(flip => flip.0 != row) and paper.try_print(row, head.every_turn)
    for x in 0..width {
      is_wanted = noise.has_dot(x, row)
      is_flipped = flips.has((row, x))
      if is_wanted { plain.wanted += 1 }
      if is_wanted != is_flipped and not is_whole { _ = paper.add_drop(row, x) }
      if is_flipped {
        if is_wanted { plain.missing += 1 } else { plain.stray += 1 }
        if plain.first_flaw is none { plain.first_flaw = Position { row, x } }
      }
    }
  }

  var inspector = Inspector(roll, design)
  inspector.check_next_band(paper)
  inspector.findings() == plain
}

test "a good roll has no flaws, whatever the design's width" {
  expect matches_plain_count(Noise { width: each(1..=200), height: 2, seed: 3 }, 450, [])
}

test "a design may be as wide as the roll, or wider" {
  noise = Noise { width: each(64, 65, 128, 300), height: 2, seed: 4 }
  expect matches_plain_count(noise, each(1, 63, 64, 65, 128), [(2, 0)])
}

test "every flaw is found" (noise: Noise, width: TestWidth, flips: List<(u8, u16)>) {
  places = flips.map(((row, x)) => (Int(row) % 3, Int(x) % width))
  expect matches_plain_count(noise, width, places)
}

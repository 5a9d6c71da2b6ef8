import ./model { Noise }

type TestWidth = Int where 1 <= it <= 300
type TestLength = Int where 1 <= it <= 70

fn is_printed_perfectly(noise: Noise, roll: Roll, dead: NozzleSet) -> Bool {
  var inked = List<(Int, Int)>(), row = 0
  report = print_roll(Plan(roll, dead), Frozen.of(noise.pattern()), NozzleSet {}, bytes => {
    for x in 0..roll.width {
      if (bytes[x / 8] >> (7 - x % 8)) & 1 == 1 { inked.push((row, x)) }
    }

    row += 1
  })

  inked == noise.dots(roll) and report.findings.wanted == inked.size and report.is_perfect()
}

test "the paper has the design on it" (noise: Noise, width: TestWidth, length: TestLength) {
  dead = NozzleSet.where_true(nozzle => nozzle % 4 != 2 and noise.has_dot(nozzle, 0))
  expect is_printed_perfectly(noise, Roll { width, length }, dead)
}

test "a roll that goes round the printer's ring of rows twice" {
  noise = Noise { width: 37, height: 41, seed: 5 }
  expect is_printed_perfectly(noise, Roll { width: 70, length: 2600 }, model.set_of([0, 63, 251]))
}

test "a clog that the driver doesn't know of leaves stripes, and the report says so" {
  solid = Frozen.of(Pattern.draw(1, 1, (_, _) => true))
  plan = Plan(Roll { width: 100, length: 127 }, NozzleSet {})

  // Nozzle 125 has every fourth dot of rows 0, 63 and 126, from x = 1.
  expect print_roll(plan, solid, model.set_of([125]), _ => {}).text() == """
    roll: 100 dots wide, 127 long
    passes: 22
    dots in the pattern: 12,700
    dots landed in place: 12,625
    dots missing: 75
    stray dots: 0
    drops on top of another: 0
    drops off the paper: 0
    dead nozzle firings: 75
    first flaw: row 0, x 1
    result: spoiled

    """
}

test "any one kind of mistake spoils a roll, and has its own line" {
  roll = Roll { width: 1, length: 1 }
  good = Report { roll, passes: 20, findings: Findings { wanted: 9 }, mishaps: Mishaps {} }
  (bad, line) = each(
    (Report { ..good, findings: Findings { wanted: 9, missing: 1 } }, "dots missing"),
    (Report { ..good, findings: Findings { wanted: 9, stray: 1 } }, "stray dots"),
    (Report { ..good, mishaps: Mishaps { doubled: 1 } }, "drops on top of another"),
    (Report { ..good, mishaps: Mishaps { spilled: 1 } }, "drops off the paper"),
    (Report { ..good, mishaps: Mishaps { misfired: 1 } }, "dead nozzle firings"),
  )

  expect good.is_perfect() and not bad.is_perfect()
  expect bad.text().contains("\n{line}: 1\n") and bad.text().ends_with("result: spoiled\n")
}

import tasks
import ./model { Noise, PlainPrinter }
import ./weave

type TestWidth = Int where 1 <= it <= 300
type TestLength = Int where 1 <= it <= 70

// The report, and each (row, x) that has ink.
fn print(design: Frozen<Design>, plan: Plan, clogged: NozzleSet) -> (Report, List<(Int, Int)>) {
  var picture = List<u8>()
  report =
    print_roll(plan, design, clogged, paper => { paper.draw_band(rows => picture.extend(rows)) })

  (report, model.dots_in(picture, plan.roll))
}

// The same, worked out from each drop that the plain printer follows.
fn plain_print(noise: Noise, plan: Plan, clogged: NozzleSet) -> (Report, List<(Int, Int)>) {
  roll = plan.roll
  var head_driver = Driver(plan), printer = PlainPrinter { width: roll.width, design: noise }
  with Printer = edit printer {
    while not head_driver.is_done() { head_driver.print_pass() }
  }

  var inked = List<(Int, Int)>(), lost = List<(Int, Int)>()
  for drop in printer.drops {
    if clogged.has(drop.nozzle) {
      lost.push((drop.row, drop.x))
    } else {
      inked.push((drop.row, drop.x))
    }
  }

  first_flaw = lost.min().map(((row, x)) => inspector.Position { row, x })
  wanted = noise.dots(roll).size
  findings = Findings { rows: roll.length, wanted, missing: lost.size, first_flaw }
  passes = weave.pass_count(roll.length)
  (Report { roll, passes, findings, mishaps: Mishaps { misfired: lost.size } }, inked.sorted())
}

fn is_printed_perfectly(noise: Noise, roll: Roll, dead: NozzleSet, drop: Size = 0) -> Bool {
  (report, inked) = print(noise.design(drop), Plan(roll, dead), NozzleSet {})
  inked == noise.dots(roll, drop) and report.findings.wanted == inked.size and report.is_perfect()
}

test "the paper has the design on it" (noise: Noise, width: TestWidth, length: TestLength) {
  dead = NozzleSet.where_true(nozzle => nozzle % 4 != 2 and noise.has_dot(nozzle, 0))
  expect is_printed_perfectly(noise, Roll { width, length }, dead)
}

test "so it does with any drop" (noise: Noise, width: TestWidth, length: TestLength, drop: Size) {
  expect is_printed_perfectly(noise, Roll { width, length }, model.set_of([3, 17, 80]), drop)
}

test "a roll of several bands, with a small repeat or a full-width one" {
  noise = Noise { width: each(7, 20), height: 41, seed: 5 }
  expect is_printed_perfectly(noise, Roll { width: 20, length: 5100 }, model.set_of([0, 63, 251]))
}

test "a drop on a roll of several bands, with a small repeat or a full-width one" {
  noise = Noise { width: each(7, 20), height: 41, seed: 5 }
  expect is_printed_perfectly(noise, Roll { width: 20, length: 2600 }, NozzleSet {}, each(20, 41))
}

test "any clogs do what they would on the plain printer" (
  noise: Noise,
  width: TestWidth,
  length: TestLength,
  clogs: List<head.Nozzle>,
) {
  plan = Plan(Roll { width, length }, model.set_of([3, 17, 80]))
  expect print(noise.design(), plan, model.set_of(clogs))
    == plain_print(noise, plan, model.set_of(clogs))
}

test "so do clogs on a roll that's longer than the head" {
  noise = Noise { width: 9, height: 41, seed: 8 }
  plan = Plan(Roll { width: 9, length: each(2519, 2520, 2521) }, model.set_of([3, 17, 80]))
  clogged = model.set_of([0, 3, 143, 251])
  expect print(noise.design(), plan, clogged) == plain_print(noise, plan, clogged)
}

test "a clog that the driver doesn't know of leaves stripes, and the report says so" {
  solid = Frozen.of(Design(model.draw(1, 1, (_, _) => true)))
  plan = Plan(Roll { width: 100, length: 127 }, NozzleSet {})

  // Nozzle 125 has every fourth dot of rows 0, 63 and 126, from x = 1.
  expect print_roll(plan, solid, model.set_of([125]), _ => {}).text() == """
    roll: 100 dots wide, 127 long
    passes: 22
    dots in the pattern: 12,700
    dots landed in place: 12,625
    dots missing: 75
    stray dots: 0
    drops on top of another: 0
    drops off the paper: 0
    dead nozzle firings: 75
    first flaw: row 0, x 1
    result: spoiled

    """
}

test "any one kind of mistake spoils a roll, and has its own line" {
  roll = Roll { width: 1, length: 1 }
  good = Report { roll, passes: 20, findings: Findings { wanted: 9 }, mishaps: Mishaps {} }
  (bad, line) = each(
    (Report { ..good, findings: Findings { wanted: 9, missing: 1 } }, "dots missing"),
    (Report { ..good, findings: Findings { wanted: 9, stray: 1 } }, "stray dots"),
    (Report { ..good, mishaps: Mishaps { doubled: 1 } }, "drops on top of another"),
    (Report { ..good, mishaps: Mishaps { spilled: 1 } }, "drops off the paper"),
    (Report { ..good, mishaps: Mishaps { misfired: 1 } }, "dead nozzle firings"),
  )

  expect good.is_perfect() and not bad.is_perfect()
  expect bad.text().contains("\n{line}: 1\n") and bad.text().ends_with("result: spoiled\n")
}

// A job may hold a few bands' worth, which is far less than a byte for each row of these rolls.
const memory_limit = 512 << 10

test "a long roll fits in a little memory, whether or not it's spoiled or drawn" {
  set_time_limit(120s)
  (length, clogs) = each((4_000_000, List<Int>()), (1_000_000, [17, 80]))
  (report, picture_size) = tasks.isolated(limits: tasks.Limits { memory: memory_limit }, () => {
    design = Noise { width: 8, height: 41, seed: 5 }.design()
    plan = Plan(Roll { width: 8, length }, model.set_of([3]))
    var size = 0
    printed = print_roll(plan, design, model.set_of(clogs), paper => {
      paper.draw_band(rows => { size += rows.size })
    })

    (printed, size)
  })

  expect picture_size == length and report.is_perfect() == clogs.is_empty()
}

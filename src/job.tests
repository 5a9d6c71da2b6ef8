import tasks
import ./model { Noise }
import ./wall { Wall }
import ./weave

type TestWidth = Int where 1 <= it <= 300
type TestLength = Int where 1 <= it <= 70

// The report, and each (row, x) that has ink.
fn print(design: Frozen<Design>, plan: Plan, clogged: NozzleSet) -> (Report, List<(Int, Int)>) {
  var picture = List<u8>()
  report =
    print_roll(plan, design, clogged, paper => { paper.draw_band(rows => picture.extend(rows)) })

  (report, model.dots_in(picture, plan.roll))
}

// The same, worked out from each drop that the plain printer follows.
fn plain_print(noise: Noise, plan: Plan, clogged: NozzleSet) -> (Report, List<(Int, Int)>) {
  roll = plan.roll
  var inked = List<(Int, Int)>(), lost = List<(Int, Int)>()
  for drop in model.drops_for(:noise(noise), plan) {
    if clogged.has(drop.nozzle) {
      lost.push((drop.row, drop.x))
    } else {
      inked.push((drop.row, drop.x))
    }
  }

  first_flaw = lost.min().map(((row, x)) => inspector.Position { row, x })
  wanted = noise.dots(roll).size
  findings = Findings { rows: roll.length, missing: lost.size, first_flaw }
  passes = weave.pass_count(roll.length)
  (
    Report { roll, passes, wanted, findings, mishaps: Mishaps { misfired: lost.size } },
    inked.sorted(),
  )
}

fn is_printed_perfectly(noise: Noise, roll: Roll, dead: NozzleSet, drop: Size = 0) -> Bool {
  (report, inked) = print(noise.design(drop), Plan(roll, dead), NozzleSet {})
  inked == noise.dots(roll, drop) and report.wanted == inked.size and report.is_perfect()
}

test "the paper has the design on it" (noise: Noise, width: TestWidth, length: TestLength) {
  dead = NozzleSet.where_true(nozzle => nozzle % 4 != 2 and noise.has_dot(nozzle, 0))
  expect is_printed_perfectly(noise, Roll { width, length }, dead)
}

test "the paper has the design on it, with any drop" (
  noise: Noise,
  width: TestWidth,
  length: TestLength,
  drop: Size,
) {
  expect is_printed_perfectly(noise, Roll { width, length }, model.set_of([3, 17, 80]), drop)
}

test "a roll of several bands is perfect, with a small repeat or a full-width one" {
  noise = Noise { width: each(7, 20), height: 41, seed: 5 }
  expect is_printed_perfectly(noise, Roll { width: 20, length: 5100 }, model.set_of([0, 63, 251]))
}

test "a drop carries on over several bands, with a small repeat or a full-width one" {
  noise = Noise { width: each(7, 20), height: 41, seed: 5 }
  expect is_printed_perfectly(noise, Roll { width: 20, length: 2600 }, NozzleSet {}, each(20, 41))
}

test "any clogs do what they would on the plain printer" (
  noise: Noise,
  width: TestWidth,
  length: TestLength,
  clogs: List<head.Nozzle>,
) {
  plan = Plan(Roll { width, length }, model.set_of([3, 17, 80]))
  expect print(noise.design(), plan, model.set_of(clogs))
    == plain_print(noise, plan, model.set_of(clogs))
}

test "clogs on a roll that's longer than the head do what they would on the plain printer" {
  noise = Noise { width: 9, height: 41, seed: 8 }
  plan = Plan(Roll { width: 9, length: each(2519, 2520, 2521) }, model.set_of([3, 17, 80]))
  clogged = model.set_of([0, 3, 143, 251])
  expect print(noise.design(), plan, clogged) == plain_print(noise, plan, clogged)
}

type Few = Int where 1 <= it <= 12

// Hangs strips from left to right until the wall is covered, as a decorator would. Each has to show
// just the design that's behind it, and the roll can have no other ink.
fn hangs_as_the_design(noise: Noise, drop: Size, strips: Strips, inked: [(Int, Int)]) -> Bool {
  (wall, width) = (strips.wall, strips.roll.width)
  var expected = List<(Int, Int)>(), left = 0, top = 0
  loop {
    for y in 0..wall.height {
      for x in left..min(left + width, wall.width) {
        if noise.has_dropped_dot(drop, x, y) { expected.push((top + y, x - left)) }
      }
    }

    if left + width >= wall.width { break }
    left += width - strips.overlap
    top += wall.height + strips.gap
  }

  inked == expected and strips.roll.length == top + wall.height
}

fn is_wall_printed_perfectly(noise: Noise, drop: Size, strips: Strips, dead: NozzleSet) -> Bool {
  (report, inked) = print(noise.design(drop, strips), Plan(strips.roll, dead), NozzleSet {})
  hangs_as_the_design(noise, drop, strips, inked)
    and report.wanted == inked.size
    and report.is_perfect()
}

test "any wall's strips hang as the design, with no ink between them or past the edge" (
  noise: Noise,
  drop: Size,
  width: TestWidth,
  shared: u16,
  count: Few,
  spare: u16,
  height: Few,
  gap: u8,
) {
  overlap = Int(shared) % width
  wall_width = (count - 1) * (width - overlap) + 1 + Int(spare) % width
  strips = Strips(Wall { width: wall_width, height }, width, overlap, gap)
  dead = NozzleSet.where_true(nozzle => nozzle % 4 != 2 and noise.has_dot(nozzle, 0))
  expect is_wall_printed_perfectly(noise, drop, strips, dead)
}

test "strips and gaps can be longer than a band, with a small repeat or a full-width one" {
  noise = Noise { width: each(7, 64), height: 41, seed: 5 }
  (height, gap) = each((1300, 0), (50, 2600))
  strips = Strips(Wall { width: 150, height }, 64, 3, gap)
  expect is_wall_printed_perfectly(noise, each(0, 20), strips, model.set_of([0, 63, 251]))
}

test "clogs take just their own dots from a wall" (noise: Noise, drop: Size, clogs: List<Nozzle>) {
  strips = Strips(Wall { width: 170, height: 9 }, 70, 5, 20)
  (design, plan) = (noise.design(drop, strips), Plan(strips.roll, model.set_of([3, 17, 80])))
  (_, wanted) = print(design, plan, NozzleSet {})
  expect hangs_as_the_design(noise, drop, strips, wanted)

  // A solid roll shows which positions the other nozzles reach.
  landed = model.drops_for(:solid, plan).filter(fired => not clogs.has(fired.nozzle))
  is_reached = Set.of(landed.map(fired => (fired.row, fired.x)))
  lost = wanted.filter(dot => not is_reached.has(dot))
  (report, inked) = print(design, plan, model.set_of(clogs))
  first_flaw = lost.first().map(((row, x)) => inspector.Position { row, x })
  expect inked == wanted.filter(dot => is_reached.has(dot))
  expect report.wanted == wanted.size
  expect report.findings == Findings { rows: 67, missing: lost.size, first_flaw }
  expect report.mishaps == Mishaps { misfired: lost.size }
}

test "a clog that the driver doesn't know of leaves stripes, and the report says so" {
  solid = model.solid_design()
  plan = Plan(Roll { width: 100, length: 127 }, NozzleSet {})

  // Nozzle 125 has every fourth dot of rows 0, 63 and 126, from x = 1.
  expect print_roll(plan, solid, model.set_of([125]), _ => {}).text() == """
    roll: 100 dots wide, 127 long
    passes: 22
    dots in the pattern: 12,700
    dots landed in place: 12,625
    dots missing: 75
    stray dots: 0
    drops on top of another: 0
    drops off the paper: 0
    dead nozzle firings: 75
    first flaw: row 0, x 1
    result: spoiled

    """
}

test "any one kind of mistake spoils a roll, and has its own line" {
  roll = Roll { width: 1, length: 1 }
  good = Report { roll, passes: 20, wanted: 9, findings: Findings {}, mishaps: Mishaps {} }
  (bad, line) = each(
    (Report { ..good, findings: Findings { missing: 1 } }, "dots missing"),
    (Report { ..good, findings: Findings { stray: 1 } }, "stray dots"),
    (Report { ..good, mishaps: Mishaps { doubled: 1 } }, "drops on top of another"),
    (Report { ..good, mishaps: Mishaps { spilled: 1 } }, "drops off the paper"),
    (Report { ..good, mishaps: Mishaps { misfired: 1 } }, "dead nozzle firings"),
  )

  expect good.is_perfect() and not bad.is_perfect()
  expect bad.text().contains("\n{line}: 1\n") and bad.text().ends_with("result: spoiled\n")
}

// A job may hold a few bands' worth, which is far less than a byte for each row of these rolls.
const memory_limit = 512 << 10

// Prints and draws a whole roll within that limit.
fn check_in_little_memory(noise: Noise, drop: Size, roll: Roll, strips: Strips?, clogs: [Int]) {
  (report, picture_size) = tasks.isolated(limits: tasks.Limits { memory: memory_limit }, () => {
    (design, plan) = (noise.design(drop, strips), Plan(roll, model.set_of([3])))
    var size = 0
    printed = print_roll(plan, design, model.set_of(clogs), paper => {
      paper.draw_band(rows => { size += rows.size })
    })

    (printed, size)
  })

  expect picture_size == roll.width.ceil_div(8) * roll.length
  expect report.is_perfect() == clogs.is_empty()
}

test "a long roll fits in a little memory, whether or not it's spoiled or drawn" {
  set_time_limit(120s)
  (length, clogs) = each((4_000_000, List<Int>()), (1_000_000, [17, 80]))
  noise = Noise { width: 8, height: 41, seed: 5 }
  check_in_little_memory(noise, 0, Roll { width: 8, length }, none, clogs)
}

test "a wall fits in a little memory, however tall or however many its strips" {
  set_time_limit(120s)
  (wall, clogs) = each<(Wall, List<Int>)>(
    (Wall { width: 20, height: 700_000 }, []),
    (Wall { width: 4_000_000, height: 1 }, []),
    (Wall { width: 1_000_000, height: 3 }, [17, 80]),
  )

  (noise, strips) = (Noise { width: 5, height: 41, seed: 5 }, Strips(wall, 8, 2, 1))
  check_in_little_memory(noise, 20, strips.roll, strips, clogs)
}

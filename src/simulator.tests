import random
import sim
import tasks
import ./model { Noise, PlainPrinter }
import ./weave

type TestWidth = Int where 1 <= it <= 600
type TestLength = Int where 1 <= it <= 4000
type Feed = Int where 0 <= it <= 1500

// What a run leaves: each (row, x) that has ink, in order, and the other drops.
data Outcome { inked: List<(Int, Int)>, mishaps: Mishaps }

// A few nozzles do most of the firing, and half their turns are at x = 0, so drops often meet. Half
// the sweeps play the right rows at the right time, and the others get one or both wrong.
fn careless_orders(direction: Direction, fed: Size, edit rng: random.Rng) -> Sweep {
  var orders = Sweep { direction, first_row: fed - 1255, delays: [0; 4], turns: [0; 252] }
  for column in 0..4 { orders.delays[column] = weave.delay(direction, column) }
  if rng.below(4) == 0 { orders.first_row += rng.below(21) - 10 }
  if rng.below(4) == 0 { orders.delays[rng.below(4)] = rng.below(58) }
  for _ in 0..20 {
    nozzle = [0, 1, 2, 126, 127, 251, rng.below(252)][rng.below(7)]
    for _ in 0..rng.below(12) {
      orders.turns[nozzle] |= u64(1) << [0, rng.below(64)][rng.below(2)]
    }
  }

  orders
}

fn expected_outcome(plain: PlainPrinter, roll: Roll, blocked: NozzleSet) -> Outcome {
  var inked = Set<(Int, Int)>(), mishaps = Mishaps {}
  for drop in plain.drops {
    if blocked.has(drop.nozzle) {
      mishaps.misfired += 1
    } else if not (0 <= drop.x < roll.width and 0 <= drop.row < roll.length) {
      mishaps.spilled += 1
    } else if inked.has((drop.row, drop.x)) {
      mishaps.doubled += 1
    } else {
      inked.add((drop.row, drop.x))
    }
  }

  Outcome { inked: inked.keys().sorted(), mishaps }
}

// Sends both printers the same sweeps, each followed by its feed, and then feeds the roll out.
fn compare(roll: Roll, blocked: NozzleSet, feeds: [Feed], seed: u8) -> Outcome {
  noise = Noise { width: 1 + Int(seed) * 7 % 300, height: 11, seed }
  design = noise.design()
  var simulator = Simulator(roll, blocked, design)
  var plain = PlainPrinter { width: roll.width, design: :noise(noise) }
  var rng = random.new(seed), picture = List<u8>()
  for pass in 0..=feeds.size {
    direction: Direction = if pass % 2 == 0 { :rightward } else { :leftward }
    orders = careless_orders(direction, plain.fed, edit rng)
    rows = if pass < feeds.size { feeds[pass] } else { roll.length + 1255 }
    with Printer = edit plain {
      Printer.sweep(orders)
      Printer.feed(rows)
    }

    with Printer = edit simulator {
      Printer.sweep(orders)
      Printer.feed(rows)
    }

    simulator.unload(band => band.draw_band(bytes => picture.extend(bytes)))
  }

  outcome = Outcome { inked: model.dots_in(picture, roll), mishaps: simulator.mishaps }
  expect outcome == expected_outcome(plain, roll, blocked)
  outcome
}

test "a careless driver gets what the plain printer gives" (
  width: TestWidth,
  length: TestLength,
  blocked: List<Nozzle>,
  feeds: [Feed; 3],
  seed: u8,
) {
  _ = compare(
    Roll { width, length },
    NozzleSet.where_true(nozzle => blocked.has(nozzle)),
    feeds,
    seed,
  )
}

test "every kind of mishap is counted, at the edges of a word and from band to band" {
  roll = Roll { width: each(1, 64, 255, 256, 257), length: 5100 }
  outcome = compare(roll, model.set_of([1, 126]), [1255, 0, 0, 1, 0, 0, 1256, 0, 0, 600, 662, 1], 7)
  expect outcome.inked.size > 0 and outcome.mishaps.doubled > 0
  expect outcome.mishaps.spilled > 0 and outcome.mishaps.misfired > 0
}

test "a sweep that's in register lands once, and is doubled if it's repeated" {
  noise = Noise { width: 9, height: 11, seed: 9 }
  roll = Roll { width: 70, length: 1300 }
  repeated = each(0, 1, 250, 251)
  var simulator = Simulator(roll, NozzleSet {}, noise.design()), picture = List<u8>()
  var plain = PlainPrinter { width: roll.width, design: :noise(noise) }
  for pass in 0..3 {
    direction = weave.direction_of(pass)
    delays: [head.Delay; 4] = if pass == 1 { [0, 11, 46, 57] } else { [57, 46, 11, 0] }
    var orders = Sweep { direction, first_row: 2, delays, turns: [u64(0xff) << (8 * pass); 252] }
    if pass == 1 { orders.turns[repeated] = 0xffff }
    with Printer = edit plain {
      feed_and_sweep(if pass == 0 { 1257 } else { 0 }, orders)
    }

    with Printer = edit simulator {
      feed_and_sweep(if pass == 0 { 1257 } else { 0 }, orders)
    }
  }

  with Printer = edit simulator { Printer.feed(1300) }
  simulator.unload(band => band.draw_band(bytes => picture.extend(bytes)))
  outcome = Outcome { inked: model.dots_in(picture, roll), mishaps: simulator.mishaps }
  expect outcome == expected_outcome(plain, roll, NozzleSet {}) and outcome.mishaps.doubled > 0
}

test "mishaps are counted past the largest Int" {
  solid = model.solid_design()
  most = Int.max_value()
  var simulator = Simulator(Roll { width: 1, length: 1 }, model.set_of([0]), solid)
  simulator.mishaps = Mishaps { doubled: most, spilled: most, misfired: most }

  // Only nozzle 251 is over the paper.
  orders = Sweep { direction: :rightward, first_row: -1255, delays: [0; 4], turns: [1; 252] }
  with Printer = edit simulator {
    Printer.sweep(orders)
    Printer.sweep(Sweep { ..orders, direction: :leftward, delays: [57; 4] })
  }

  Mishaps { doubled, spilled, misfired } = simulator.mishaps
  expect doubled - 1 == most and spilled - 500 == most and misfired - 2 == most
}

fn feed_and_sweep(rows: Size, orders: Sweep) {
  Printer.feed(rows)
  Printer.sweep(orders)
}

fn obeys(direction: Direction, fed: Size = 0) -> Bool {
  tasks.isolated(() => {
    design = model.solid_design()
    with Printer = Simulator(Roll { width: 10, length: 10 }, NozzleSet {}, design) {
      Printer.feed(fed)
      Printer.sweep(Sweep { direction, first_row: 0, delays: [0; 4], turns: [0; 252] })
    }

    true
  }) catch tasks.StopReport(_) {
    false
  }
}

test "an impossible order panics" {
  sim.allow_panics(2)
  expect obeys(:rightward, fed: 1264)
  expect not obeys(:rightward, fed: 1265)  // The whole roll has left the head.
  expect not obeys(:leftward)
}

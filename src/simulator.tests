import random
import sim
import tasks
import ./model { Noise, PlainPrinter }
import ./weave

type TestWidth = Int where 1 <= it <= 600
type TestLength = Int where 1 <= it <= 2000
type Feed = Int where 0 <= it <= 1500

// What a run leaves: each (row, x) that has ink, in order, and the other drops.
data Outcome { inked: List<(Int, Int)>, mishaps: Mishaps }

// A few nozzles do most of the firing, and half their turns are at x = 0, so drops often meet. Half
// the sweeps play the right rows at the right time, and the others get one or both wrong.
fn careless_orders(direction: Direction, fed: Size, edit rng: random.Rng) -> Sweep {
  var orders = Sweep { direction, first_row: fed - 1255, delays: [0; 4], turns: [0; 252] }
  for column in 0..4 { orders.delays[column] = weave.delay(direction, column) }
  if rng.below(4) == 0 { orders.first_row += rng.below(21) - 10 }
  if rng.below(4) == 0 { orders.delays[rng.below(4)] = rng.below(58) }
  for _ in 0..20 {
    nozzle = [0, 1, 2, 126, 127, 251, rng.below(252)][rng.below(7)]
    for _ in 0..rng.below(12) {
      orders.turns[nozzle] |= u64(1) << [0, rng.below(64)][rng.below(2)]
    }
  }

  orders
}

fn expected_outcome(plain: PlainPrinter, roll: Roll, dead: NozzleSet) -> Outcome {
  var inked = Set<(Int, Int)>(), mishaps = Mishaps {}
  for drop in plain.drops {
    if dead.has(drop.nozzle) {
      mishaps.misfired += 1
    } else if not (0 <= drop.x < roll.width and 0 <= drop.row < roll.length) {
      mishaps.spilled += 1
    } else if inked.has((drop.row, drop.x)) {
      mishaps.doubled += 1
    } else {
      inked.add((drop.row, drop.x))
    }
  }

  Outcome { inked: inked.keys().sorted(), mishaps }
}

// Sends both printers the same sweeps, each followed by its feed, and then feeds the roll out.
fn compare(roll: Roll, dead: NozzleSet, feeds: [Feed], seed: u8) -> Outcome {
  noise = Noise { width: 1 + Int(seed) * 7 % 300, height: 11, seed }
  design = Frozen.of(noise.pattern())
  var simulator = Simulator(roll, dead, design)
  var plain = PlainPrinter { width: roll.width, design: noise }
  var rng = random.new(seed), inked = List<(Int, Int)>(), row = 0
  for pass in 0..=feeds.size {
    direction: Direction = if pass % 2 == 0 { :rightward } else { :leftward }
    orders = careless_orders(direction, plain.fed, edit rng)
    rows = if pass < feeds.size { feeds[pass] } else { roll.length + 1255 }
    with Printer = edit plain {
      Printer.sweep(orders)
      Printer.feed(rows)
    }

    with Printer = edit simulator {
      Printer.sweep(orders)
      Printer.feed(rows)
    }

    simulator.unload(bytes => {
      for i, byte in bytes {
        if byte == 0 { continue }
        for bit in 0..8 {
          if (byte >> (7 - bit)) & 1 == 1 { inked.push((row, i * 8 + bit)) }
        }
      }

      row += 1
    })
  }

  outcome = Outcome { inked, mishaps: simulator.mishaps }
  expect row == roll.length
  expect outcome == expected_outcome(plain, roll, dead)
  outcome
}

test "a careless driver gets what the plain printer gives" (
  width: TestWidth,
  length: TestLength,
  dead: List<Nozzle>,
  feeds: [Feed; 3],
  seed: u8,
) {
  _ = compare(Roll { width, length }, NozzleSet.where_true(nozzle => dead.has(nozzle)), feeds, seed)
}

test "every kind of mishap is counted, at the edges of a block and round the ring" {
  roll = Roll { width: each(1, 64, 255, 256, 257), length: 3000 }
  outcome = compare(roll, model.set_of([1, 126]), [1255, 0, 0, 1, 0, 0, 1256, 0, 0, 600], 7)
  expect outcome.inked.size > 0 and outcome.mishaps.doubled > 0
  expect outcome.mishaps.spilled > 0 and outcome.mishaps.misfired > 0
}

fn obeys(direction: Direction, fed: Size = 0) -> Bool {
  tasks.isolated(() => {
    design = Frozen.of(Pattern.draw(1, 1, (_, _) => true))
    with Printer = Simulator(Roll { width: 10, length: 10 }, NozzleSet {}, design) {
      Printer.feed(fed)
      Printer.sweep(Sweep { direction, first_row: 0, delays: [0; 4], turns: [0; 252] })
    }

    true
  }) catch tasks.StopReport(_) {
    false
  }
}

test "an impossible order panics" {
  sim.allow_panics(2)
  expect obeys(:rightward, fed: 1255)
  expect not obeys(:rightward, fed: 1256)
  expect not obeys(:leftward)
}

import random
import sim
import tasks
import ./model { PlainPrinter }
import ./weave

type TestWidth = Int where 1 <= it <= 600
type TestLength = Int where 1 <= it <= 2000
type Feed = Int where 0 <= it <= 1500

// What a run leaves: each (row, x) that has ink, in order, and the other drops.
data Outcome { inked: List<(Int, Int)>, mishaps: Mishaps }

// A few nozzles do most of the firing, and half the drops are aimed at one x, so drops often meet.
fn careless_firings(width: Int, direction: Direction, edit rng: random.Rng) -> List<NozzleSet> {
  var firings = List.filled(width + 57, NozzleSet {})
  for _ in 0..60 {
    column = rng.below(4)
    aimed = weave.firing_tick(width, direction, column, width / 2)
    tick = if rng.below(2) == 0 { aimed } else { rng.below(firings.size) }
    firings[tick].words[column] |= u64(1) << [0, 1, 31, 62, rng.below(63)][rng.below(5)]
  }

  firings
}

fn expected_outcome(plain: PlainPrinter, roll: Roll, dead: NozzleSet) -> Outcome {
  var inked = Set<(Int, Int)>(), mishaps = Mishaps {}
  for drop in plain.drops {
    if dead.has(drop.nozzle) {
      mishaps.misfired += 1
    } else if not (0 <= drop.x < roll.width and 0 <= drop.row < roll.length) {
      mishaps.spilled += 1
    } else if inked.has((drop.row, drop.x)) {
      mishaps.doubled += 1
    } else {
      inked.add((drop.row, drop.x))
    }
  }

  Outcome { inked: inked.keys().sorted(), mishaps }
}

// Sends both printers the same sweeps, each followed by its feed, and then feeds the roll out.
fn compare(roll: Roll, dead: NozzleSet, feeds: [Feed], seed: u8) -> Outcome {
  var simulator = Simulator(roll, dead), plain = PlainPrinter { width: roll.width }
  var rng = random.new(seed), inked = List<(Int, Int)>(), row = 0
  for pass in 0..=feeds.size {
    direction: Direction = if pass % 2 == 0 { :rightward } else { :leftward }
    firings = careless_firings(roll.width, direction, edit rng)
    rows = if pass < feeds.size { feeds[pass] } else { roll.length + 1255 }
    with Printer = edit plain {
      Printer.sweep(direction, firings)
      Printer.feed(rows)
    }

    with Printer = edit simulator {
      Printer.sweep(direction, firings)
      Printer.feed(rows)
    }

    simulator.unload(words => {
      for i, word in words {
        if word == 0 { continue }
        for bit in 0..64 {
          if (word >> bit) & 1 == 1 { inked.push((row, i * 64 + bit)) }
        }
      }

      row += 1
    })
  }

  outcome = Outcome { inked, mishaps: simulator.mishaps }
  expect row == roll.length
  expect outcome == expected_outcome(plain, roll, dead)
  outcome
}

test "a careless driver gets what the plain printer gives" (
  width: TestWidth,
  length: TestLength,
  dead: List<Nozzle>,
  feeds: [Feed; 3],
  seed: u8,
) {
  _ = compare(Roll { width, length }, NozzleSet.where_true(nozzle => dead.has(nozzle)), feeds, seed)
}

test "every kind of mishap is counted, at the edges of a block and round the ring" {
  roll = Roll { width: each(1, 64, 255, 256, 257), length: 3000 }
  outcome = compare(roll, model.set_of([1, 126]), [1255, 0, 0, 1, 0, 0, 1256, 0, 0, 600], 7)
  expect outcome.inked.size > 0 and outcome.mishaps.doubled > 0
  expect outcome.mishaps.spilled > 0 and outcome.mishaps.misfired > 0
}

fn obeys(direction: Direction, ticks: Size, spare_bit_tick: Size? = none, fed: Size = 0) -> Bool {
  tasks.isolated(() => {
    var firings = List.filled(ticks, NozzleSet {})
    if spare_bit_tick is some(tick) { firings[tick].words[0] = 1 << 63 }
    with Printer = Simulator(Roll { width: 10, length: 10 }, NozzleSet {}) {
      Printer.feed(fed)
      Printer.sweep(direction, firings)
    }

    true
  }) catch tasks.StopReport(_) {
    false
  }
}

test "an impossible order panics" {
  sim.allow_panics(4)
  expect obeys(:rightward, 67, fed: 1255)
  expect not obeys(:rightward, 67, fed: 1256)
  expect not obeys(:leftward, 67)
  expect not obeys(:rightward, each(66, 68))
  expect not obeys(:rightward, 67, each(0, 60))
}

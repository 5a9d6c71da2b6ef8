// Prints a roll, one pass at a time. Nothing that it holds depends on the roll's length.
import ./device { Printer }
import ./head { Direction, Nozzle, NozzleSet }
import ./pattern { Pattern }
import ./plan as plans { Plan }
import ./squares
import ./weave

pub type Driver {
  pub readonly plan: Plan,
  design: read Pattern,
  pass: Size = 0,

  // These two are only kept so that each pass can reuse their memory.
  repeat: List<NozzleSet> = [],
  firings: List<NozzleSet> = [],
}

pub fn Driver.new(plan: Plan, design: read Pattern) -> Driver { Driver { plan, design } }

pub fn Driver.is_done(self) -> Bool { @pass >= weave.pass_count(@plan.roll.length) }

pub fn Driver.print_pass(edit self) {
  require not @is_done()

  // A dead nozzle is never fired.
  claim before Printer.sweep(_, firings) { spares(firings, (old self).plan.dead) }

  direction = weave.direction_of(@pass)
  read_repeat(@design, @plan.roll, @pass, edit @repeat)
  schedule(@plan, @repeat, direction, edit @firings)
  Printer.sweep(direction, @firings)
  Printer.feed(weave.advance)
  @pass += 1
}

pub spec fn spares(firings: [NozzleSet], dead: NozzleSet) -> Bool {
  every firing in firings {
    every nozzle: Nozzle { not (firing.has(nozzle) and dead.has(nozzle)) }
  }
}

// For each x in one repeat of the design, finds the nozzles whose row has a dot there. A nozzle
// that's off the end of the roll has none.
fn read_repeat(design: Pattern, roll: head.Roll, pass: Size, edit repeat: List<NozzleSet>) {
  width = min(design.width, roll.width)
  repeat.clear()
  for word in 0..pattern.words_for(width) {
    var block = squares.blank
    for column in 0..head.column_count {
      for bit in 0..head.nozzles_per_column {
        row = weave.row_under(pass, head.nozzle_at(column, bit))
        if 0 <= row < roll.length { block[bit][column] = design.row(row)[word] }
      }
    }

    squares.transpose(edit block)
    for words in block { repeat.push(NozzleSet { words }) }
  }

  repeat.truncate(width)
}

// Lays the repeat across the roll, keeps the dots of the nozzles whose turn it is, and delays each
// column until it's over them.
fn schedule(plan: Plan, repeat: [NozzleSet], direction: Direction, edit firings: List<NozzleSet>) {
  require repeat.size > 0

  claim spares(firings, plan.dead)

  width = plan.roll.width
  firings.clear()
  firings.grow_to(head.ticks_per_sweep(width), NozzleSet {})
  var x_in_repeat = 0
  for x in 0..width {
    invariant spares(firings, plan.dead)

    for column in 0..head.column_count {
      invariant spares(firings, plan.dead)

      tick = weave.firing_tick(width, direction, column, x)
      turns = plan.turns[x % plans.period].words[column]
      firings[tick].words[column] = repeat[x_in_repeat].words[column] & turns
    }

    x_in_repeat = if x_in_repeat + 1 == repeat.size { 0 } else { x_in_repeat + 1 }
  }
}

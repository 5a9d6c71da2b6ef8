// A simulated printer. It knows the head's geometry, and nothing of the weave: ink lands wherever a
// nozzle is when it fires. It holds only the rows that are near the head.
//
// It counts the mistakes that would spoil a roll, and panics on an order that no printer could
// obey.
part proofs/simulator

import ./design { Design }
import ./device { Printer, Sweep }
import ./dots
import ./head { Column, Direction, Nozzle, NozzleSet, Roll, Tally }
import ./jet as jets { Jet }
import ./paper as papers { Paper }

// The drops that the finished paper can't show.
pub data Mishaps {
  doubled: Tally = 0,   // They landed on ink that was already there.
  spilled: Tally = 0,   // They missed the paper.
  misfired: Tally = 0,  // They were asked of a blocked nozzle, so they never left it.
}

pub type Simulator {
  roll: Roll,
  blocked: List<Nozzle>,  // These give no ink. The printer can't tell dead from clogged.
  design: Frozen<Design>,
  carriage_heading: Direction = :rightward,
  pub readonly fed: Size = 0,  // This is also the row that the last nozzle is over.
  pub readonly paper: Paper,
  played: List<u8>,  // This is only kept so that each nozzle can reuse its memory.
  pub readonly mishaps: Mishaps = Mishaps {},
}
  claim @paper.roll == @roll and @paper.design == @design
  claim @played.size == dots.padded_size(@roll.width)

pub fn Simulator.new(roll: Roll, blocked: NozzleSet, design: Frozen<Design>) -> Simulator {
  claim result.paper == Paper(roll, design) and result.fed == 0 and result.mishaps == Mishaps {}
  claim every nozzle: Nozzle { result.blocked.count_of(nozzle) == Int(blocked.has(nozzle)) }

  played = dots.blank_row(roll.width)
  Simulator { roll, blocked: blocked.list(), design, paper: Paper(roll, design), played }
}

pub Simulator is Printer {
  fn sweep(edit self, orders: Sweep) {
    // Whatever the orders, each drop lands where its nozzle is, or is counted as a mishap.
    claim @has_swept(old self, orders, head.nozzle_count)
    claim @mishaps.misfired == old @mishaps.misfired + (old self).drops(orders, @blocked)

    if orders.direction != @carriage_heading { panic("the carriage is already on that side") }
    if @has_finished_band() { panic("the finished rows haven't been unloaded") }
    if @blocked.all(nozzle => orders.turns[nozzle] == 0) {
      proof @no_turns_give_no_drops(orders, @blocked)
      @fire_all(orders)
    } else {
      var obeyed = orders
      for done, nozzle in copy @blocked {
        invariant @mishaps.misfired
          == old @mishaps.misfired + (old self).drops(orders, @blocked[..done])

        @mishaps.misfired += @count_drops(orders, nozzle)
        obeyed.turns[nozzle] = 0
      }

      proof @same_jets_sweep_alike(obeyed, old self, orders, head.nozzle_count)
      @fire_all(obeyed)
    }

    @carriage_heading = if orders.direction is :rightward { :leftward } else { :rightward }
  }

  fn feed(edit self, rows: Size) {
    claim identical(self, Simulator { ..old self, fed: old @fed + rows })

    @fed += rows
  }
}

// Shows the paper to `take_band` for each band that the head has left behind, in order, and forgets
// the band. Call it between a feed and the next sweep.
pub inline fn Simulator.unload<E>(edit self, take_band: fn(Paper) fails E) fails E {
  while @has_finished_band() {
    take_band(@paper)
    @paper.cut_band()
  }
}

pub fn Simulator.has_finished_band(self) -> Bool {
  @paper.first_row < @paper.band_end() <= @row_under(0)
}

fn Simulator.row_under(self, nozzle: Nozzle) -> Int { @fed - head.span + nozzle * head.pitch }

// How far to the right of their place in the design a column's dots land.
fn drift(width: head.Width, orders: Sweep, column: Column) -> Int {
  tick = head.firing_tick(width, orders.direction, orders.delays[column], 0)
  head.x_at(width, orders.direction, column, tick)
}

// Whether a column's dots land just where the design has them.
fn Simulator.is_in_register(self, orders: Sweep, column: Column) -> Bool {
  orders.first_row == @row_under(0) and drift(@roll.width, orders, column) == 0
}

fn Simulator.fire_all(edit self, orders: Sweep) {
  proved require every nozzle in @blocked { orders.turns[nozzle] == 0 }

  claim @has_swept(old self, orders, head.nozzle_count)
  claim @mishaps.misfired == old @mishaps.misfired

  spec before = self
  is_over_paper = @row_under(0) >= 0 and @row_under(head.nozzle_count - 1) < @roll.length
  is_in_register = every column in 0..head.column_count { @is_in_register(orders, column) }
  if is_over_paper and is_in_register and @paper.try_print_all(@row_under(0), orders.turns) {
    proof before.clean_sweep_hits(orders)
    proof before.clean_sweep_has_no_mishaps(orders, head.nozzle_count)
    return
  }

  for nozzle, turns in orders.turns {
    invariant @has_swept(old self, orders, nozzle) and @mishaps.misfired == old @mishaps.misfired

    spec jet = (old self).live_jet(orders, nozzle)
    prove jet == @jet(orders, nozzle)

    // The nozzles before this one were over other rows.
    prove every x: Size {
      jets.is_inked(@paper, x, jet.row) == jets.is_inked((old self).paper, x, jet.row)
    }

    proof same_row_has_same_doubles(jet, @paper, (old self).paper, @roll.width)
    proof if turns == 0 { clean_jet_has_no_mishaps(jet, @paper) }
    if turns != 0 { @fire(orders, nozzle) }
  }
}

fn Simulator.fire(edit self, orders: Sweep, nozzle: Nozzle) {
  claim @has_fired(old self, (old self).jet(orders, nozzle), @roll.width)

  spec jet = @jet(orders, nozzle)
  row = @row_under(nozzle)
  turns = orders.turns[nozzle]
  column = nozzle % head.column_count
  if not (0 <= row < @roll.length) {
    proof off_the_roll_all_spill(jet, @paper)
    @mishaps.spilled += @count_drops(orders, nozzle)
  } else if not (@is_in_register(orders, column) and @paper.try_print(row, turns)) {
    shift = drift(@roll.width, orders, column)
    @play(orders, nozzle)
    for x in 0..@roll.width {
      invariant @paper.roll == @roll and @paper.design == @design
      invariant @played.size == dots.padded_size(@roll.width) and is_played(@played, jet)
      invariant @has_fired(old self, jet, x)

      if not (dots.has(@played, x) and head.has_turn(turns, x)) { continue }
      if not (0 <= x + shift < @roll.width) {
        @mishaps.spilled += 1
      } else if @paper.add_drop(row, x + shift) {
        @mishaps.doubled += 1
      }
    }
  } else {
    proof clean_jet_has_no_mishaps(jet, (old self).paper)
  }
}

fn Simulator.play(edit self, orders: Sweep, nozzle: Nozzle) {
  claim is_played(@played, @jet(orders, nozzle))
  claim identical(self, Simulator { ..old self, played: @played })

  @design.tile(orders.first_row + nozzle * head.pitch, @roll.width, edit @played)
}

fn Simulator.count_drops(edit self, orders: Sweep, nozzle: Nozzle) -> Int {
  claim result == @jet(orders, nozzle).drops(@roll.width)
  claim identical(self, Simulator { ..old self, played: @played })

  if orders.turns[nozzle] == 0 { return 0 }
  @play(orders, nozzle)
  proof played_turns_are_drops(@played, @jet(orders, nozzle), @played.size * 8)
  dots.count_in(@played, orders.turns[nozzle])
}

// What a nozzle does in a sweep that starts now.
spec fn Simulator.jet(self, orders: Sweep, nozzle: Nozzle) -> Jet {
  jets.jet_of(@roll, @design, @fed, orders, nozzle)
}

// The same, but a blocked nozzle gives no ink.
spec fn Simulator.live_jet(self, orders: Sweep, nozzle: Int) -> Jet {
  named = Nozzle.of(nozzle) else 0
  Jet { ..@jet(orders, named), turns: if @blocked.has(named) { 0 } else { orders.turns[named] } }
}

// Whether nothing has changed but the ink and the mishaps.
spec fn Simulator.is_same_pass(self, before: Simulator) -> Bool {
  @roll == before.roll
    and @design == before.design
    and @blocked == before.blocked
    and @fed == before.fed
    and @paper.is_same_stretch(before.paper)
}

// Whether this is `before`, once a jet has played the positions up to `end`.
spec fn Simulator.has_fired(self, before: Simulator, jet: Jet, end: Int) -> Bool {
  @is_same_pass(before)
    and @mishaps.misfired == before.mishaps.misfired
    and @mishaps.spilled == before.mishaps.spilled + jet.spills(end)
    and @mishaps.doubled == before.mishaps.doubled + jet.doubles(before.paper, end)
    and every x: Size, row: Size {
      @paper.has_ink(x, row)
        == (before.paper.has_ink(x, row) or (jet.hits(x, row) and x - jet.drift < end))
    }
}

// Whether this has the ink, spills and doubles of `before`, and of a sweep's nozzles up to `end`.
spec fn Simulator.has_swept(self, before: Simulator, orders: Sweep, end: Int) -> Bool {
  @is_same_pass(before)
    and @mishaps.spilled == before.mishaps.spilled + before.spills(orders, end)
    and @mishaps.doubled == before.mishaps.doubled + before.doubles(orders, end)
    and every x: Size, row: Size {
      @paper.has_ink(x, row) == (before.paper.has_ink(x, row) or before.hits(orders, end, x, row))
    }
}

spec fn Simulator.hits(self, orders: Sweep, end: Int, x: Int, row: Int) -> Bool {
  any nozzle in 0..end { @live_jet(orders, nozzle).hits(x, row) }
}

spec fn Simulator.spills(self, orders: Sweep, end: Int) -> Int {
  if end <= 0 { return 0 }
  @spills(orders, end - 1) + @live_jet(orders, end - 1).spills(@roll.width)
}

spec fn Simulator.doubles(self, orders: Sweep, end: Int) -> Int {
  if end <= 0 { return 0 }
  @doubles(orders, end - 1) + @live_jet(orders, end - 1).doubles(@paper, @roll.width)
}

// The drops that a sweep asks of these nozzles.
spec fn Simulator.drops(self, orders: Sweep, nozzles: [Nozzle]) -> Int {
  nozzles.sum(nozzle => @jet(orders, nozzle).drops(@roll.width))
}

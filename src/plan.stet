// Which nozzle prints each dot of a roll.
//
// The four nozzles of a team take turns along their row. An idle nozzle's turns are dealt out
// evenly to its working teammates, who also keep their own.
//
// The whole program uses these words for a nozzle:
//
//     dead      It's in --dead. It gives no ink, and the driver knows that.
//     weak      It's in --weak. It gives ink, unless it's dead or clogged too.
//     clogged   It's in --clogged. It gives no ink, but the driver and its plan aren't told.
//     healthy   It isn't dead. A job is refused if a row has no healthy nozzle.
//     sound     It's neither dead nor weak, so it can cover for a weak teammate.
//     rested    It's weak but not dead, and it has a sound teammate or never crosses the roll.
//     idle      It's dead or rested, so it gets no turns.
//     working   It isn't idle.
//     blocked   It's dead or clogged, which is all that the simulator knows of it.
part proofs/plan

import masks
import ./head { Nozzle, NozzleSet, Roll, Turns }
import ./weave { Team }

// The turns repeat after this many dots.
pub const period = 64

pub type Plan {
  pub readonly roll: Roll,
  pub readonly dead: NozzleSet,
  pub readonly weak: NozzleSet?,  // This is none if no list was given, not even an empty one.
  pub readonly idle: NozzleSet,
  pub readonly turns: [Turns; head.nozzle_count],
}
  claim every row in 0..min(@roll.length, weave.advance) {
    has_member_outside(@idle, weave.team_for_row(row))
  }
  claim every nozzle in 0..head.nozzle_count { are_turns_of(@turns[nozzle], @idle, nozzle) }
  claim every nozzle: Nozzle {
    if @idle.has(nozzle) { @turns[nozzle] == 0 }
  }
  claim every nozzle: Nozzle {
    @idle.has(nozzle) == (@dead.has(nozzle) or is_to_rest(@roll, @dead, @weak, nozzle))
  }

pub spec fn is_weak(weak: NozzleSet?, nozzle: Nozzle) -> Bool {
  weak is some(listed) and listed.has(nozzle)
}

spec fn is_to_rest(roll: Roll, dead: NozzleSet, weak: NozzleSet?, nozzle: Nozzle) -> Bool {
  team = weave.team_of(nozzle)
  has_cover = any seat in 0..weave.team_size {
    not dead.has(weave.member(team, seat)) and not is_weak(weak, weave.member(team, seat))
  }

  is_weak(weak, nozzle) and (has_cover or weave.first_row_of(team) >= roll.length)
}

spec fn are_turns_of(turns: Turns, idle: NozzleSet, nozzle: Nozzle) -> Bool {
  every x in 0..period {
    head.has_turn(turns, x) == (owner(idle, weave.team_of(nozzle), x) == nozzle)
  }
}

// The first row that no healthy nozzle crosses.
pub data UnprintableRow { row: Size }

UnprintableRow is Shown {
  fn text(self) -> Text {
    team = weave.team_for_row(@row)
    nozzles = List.filled_by(weave.team_size, seat => "{weave.member(team, seat)}")
    "row {@row} has no healthy nozzle, since {nozzles.join(", ")} are all dead"
  }
}

pub fn Plan.new(roll: Roll, dead: NozzleSet, weak: NozzleSet? = none) -> Plan fails UnprintableRow {
  claim if succeeds {
    result.roll == roll and result.dead == dead and result.weak == weak
  }

  // A job is only refused for a row of the roll that no healthy nozzle would cross in any pass.
  claim if fails UnprintableRow { row } {
    row < roll.length and every pass: Size, nozzle: Nozzle {
      if weave.row_under(pass, nozzle) == row { dead.has(nozzle) }
    }
  }

  // After one advance, the teams come round again in the same order.
  for row in 0..min(roll.length, weave.advance) {
    if not has_member_outside(dead, weave.team_for_row(row)) { fail UnprintableRow { row } }
  }

  idle = idle_nozzles(roll, dead, weak)
  prove every row in 0..min(roll.length, weave.advance) {
    has_member_outside(idle, weave.team_for_row(row))
  } by {
    resting_leaves_a_worker(roll, dead, weak, idle, row)
  }

  var turns = [u64(0); head.nozzle_count]
  for nozzle in 0..head.nozzle_count { turns[nozzle] = turns_of(idle, nozzle) }

  Plan { roll, dead, weak, idle, turns }
}

// Every dot has to land, so a team with only weak and dead nozzles keeps its weak ones at work,
// unless the roll ends before that team's first row.
fn idle_nozzles(roll: Roll, dead: NozzleSet, weak: NozzleSet?) -> NozzleSet {
  claim every nozzle: Nozzle {
    result.has(nozzle) == (dead.has(nozzle) or is_to_rest(roll, dead, weak, nozzle))
  }

  listed = weak else return dead
  dead_or_weak = NozzleSet.where_true(nozzle => dead.has(nozzle) or listed.has(nozzle))
  NozzleSet.where_true(nozzle => {
    team = weave.team_of(nozzle)
    has_sound_member = has_member_outside(dead_or_weak, team)
    can_rest = has_sound_member or weave.first_row_of(team) >= roll.length
    dead.has(nozzle) or (listed.has(nozzle) and can_rest)
  })
}

pub fn Plan.rests(self, nozzle: Nozzle) -> Bool { @idle.has(nozzle) and not @dead.has(nozzle) }

pub fn Plan.rested(self) -> NozzleSet {
  claim every nozzle: Nozzle {
    result.has(nozzle) == (not @dead.has(nozzle) and is_to_rest(@roll, @dead, @weak, nozzle))
  }

  NozzleSet.where_true(nozzle => @rests(nozzle))
}

fn turns_of(idle: NozzleSet, nozzle: Nozzle) -> Turns {
  claim are_turns_of(result, idle, nozzle)
  claim if idle.has(nozzle) { result == 0 }

  if idle.has(nozzle) { return 0 }
  masks.bitmask_x64(x => owner(idle, weave.team_of(nozzle), x) == nozzle)
}

fn has_member_outside(nozzles: NozzleSet, team: Team) -> Bool {
  any seat in 0..weave.team_size { not nozzles.has(weave.member(team, seat)) }
}

fn working_members(idle: NozzleSet, team: Team) -> List<Nozzle> {
  var working = List<Nozzle>()
  for seat in 0..weave.team_size {
    nozzle = weave.member(team, seat)
    if not idle.has(nozzle) { working.push(nozzle) }
  }

  working
}

// The nozzle that prints the dot at x in a team's rows, or none if the whole team is idle.
fn owner(idle: NozzleSet, team: Team, x: Size) -> Nozzle? {
  claim if result is some(nozzle) { weave.team_of(nozzle) == team and not idle.has(nozzle) }
  claim (result is not none) == has_member_outside(idle, team)

  usual = weave.member(team, x % weave.team_size)
  if not idle.has(usual) { return usual }
  working = working_members(idle, team)
  if working.is_empty() { return none }
  working[x / weave.team_size % working.size]
}

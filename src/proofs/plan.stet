// A plan gives each dot to just one nozzle, and only to a weak one as a last resort.
part of plan

// Whether the plan has this nozzle print the dot at (x, row) in this pass.
pub spec fn Plan.assigns(self, pass: Size, nozzle: Nozzle, x: Size, row: Size) -> Bool {
  weave.row_under(pass, nozzle) == row and head.has_turn(@turns[nozzle], x)
}

proof fn resting_leaves_a_worker(
  roll: Roll,
  dead: NozzleSet,
  weak: NozzleSet?,
  idle: NozzleSet,
  row: Size,
) {
  require row < roll.length, has_member_outside(dead, weave.team_for_row(row))
  require every nozzle: Nozzle {
    idle.has(nozzle) == (dead.has(nozzle) or is_to_rest(roll, dead, weak, nozzle))
  }

  claim has_member_outside(idle, weave.team_for_row(row))

  team = weave.team_for_row(row)
  prove weave.first_row_of(team) < roll.length
  prove every seat in 0..weave.team_size { weave.team_of(weave.member(team, seat)) == team }
}

proof fn same_idlers_give_same_owner(idle: NozzleSet, other: NozzleSet, team: Team, x: Size) {
  require every nozzle: Nozzle { idle.has(nozzle) == other.has(nozzle) }

  claim owner(idle, team, x) == owner(other, team, x)

  prove working_members(idle, team) == working_members(other, team)
}

proof fn Plan.early_row_is_printable(self, row: Size) {
  require row < min(@roll.length, weave.advance)

  claim has_member_outside(@idle, weave.team_for_row(row))
}

proof fn Plan.turn_is_owners(self, nozzle: Nozzle, x: Size) {
  claim head.has_turn(@turns[nozzle], x)
    == (owner(@idle, weave.team_of(nozzle), x % period) == nozzle)
}

// No dot is left out: every position on the roll is given to a healthy nozzle, in a pass of the
// job.
pub proof fn every_dot_is_assigned(plan: Plan, x: Size, row: Size) {
  require row < plan.roll.length

  claim any pass in 0..weave.pass_count(plan.roll.length) {
    any nozzle: Nozzle {
      plan.assigns(pass, nozzle, x, row) and not plan.dead.has(nozzle)
    }
  }

  // The row has the same team as one of those that were checked when the plan was made.
  prove weave.team_for_row(row) == weave.team_for_row(row % weave.advance)

  plan.early_row_is_printable(row % weave.advance)

  if owner(plan.idle, weave.team_for_row(row), x % period) is some(nozzle) {
    // The dot's owner is in the row's team, so there's a pass in which it's over the row.
    weave.team_crosses_its_row(plan.roll.length, row, nozzle)
    prove plan.assigns(weave.crossing_pass(row, nozzle), nozzle, x, row)
  }
}

// No dot is printed twice, by two nozzles or in two passes.
pub proof fn no_dot_is_assigned_twice(
  plan: Plan,
  x: Size,
  row: Size,
  pass: Size,
  nozzle: Nozzle,
  other_pass: Size,
  other_nozzle: Nozzle,
) {
  require plan.assigns(pass, nozzle, x, row), plan.assigns(other_pass, other_nozzle, x, row)

  claim pass == other_pass and nozzle == other_nozzle

  // The first nozzle is in the row's team, and owns the dot there.
  weave.only_its_team_crosses_a_row(row, pass, nozzle)
  plan.turn_is_owners(nozzle, x)

  // The other is in that team too.
  weave.only_its_team_crosses_a_row(row, other_pass, other_nozzle)

  // It also owns the dot, and a dot has only one owner.
  plan.turn_is_owners(other_nozzle, x)
}

// A weak nozzle is never given a dot of a row that a sound nozzle crosses.
pub proof fn weak_nozzle_is_a_last_resort(
  plan: Plan,
  x: Size,
  row: Size,
  pass: Size,
  nozzle: Nozzle,
  other_pass: Size,
  other_nozzle: Nozzle,
) {
  require is_weak(plan.weak, nozzle), plan.assigns(pass, nozzle, x, row)
  require weave.row_under(other_pass, other_nozzle) == row

  claim is_weak(plan.weak, other_nozzle) or plan.dead.has(other_nozzle)

  // The two are teammates, so the weak one would be resting if the other were sound.
  weave.only_its_team_crosses_a_row(row, pass, nozzle)
  weave.only_its_team_crosses_a_row(row, other_pass, other_nozzle)
}

// Every nozzle has just the turns that it would have if the rested ones were dead.
pub proof fn rested_are_covered_like_dead(plan: Plan, other: Plan, nozzle: Nozzle, x: Size) {
  require every mate: Nozzle {
    other.dead.has(mate) == (plan.dead.has(mate) or plan.rests(mate))
      and not is_weak(other.weak, mate)
  }

  claim head.has_turn(plan.turns[nozzle], x) == head.has_turn(other.turns[nozzle], x)

  same_idlers_give_same_owner(plan.idle, other.idle, weave.team_of(nozzle), x % period)
}

// The cases in which the simulator handles all of a jet's drops at once.
part of simulator

spec fn is_played(played: [u8], jet: Jet) -> Bool {
  every x: Size {
    dots.dot_at(played, x) == (x < jet.roll.width and jet.design.has_dot(x, jet.played_row))
  }
}

proof fn played_turns_are_drops(played: [u8], jet: Jet, end: Size) {
  require is_played(played, jet)

  claim dots.dots_in_turns(played, jet.turns, end) == jet.drops(min(end, jet.roll.width))

  if end > 0 { played_turns_are_drops(played, jet, end - 1) }
}

proof fn off_the_roll_all_spill(jet: Jet, paper: Paper) {
  require not (0 <= jet.row < jet.roll.length)

  claim jet.spills(jet.roll.width) == jet.drops(jet.roll.width)
  claim jet.doubles(paper, jet.roll.width) == 0

  prove every end in 0..jet.roll.width + 1 { jet.doubles(paper, end) == 0 }
}

proof fn clean_jet_has_no_mishaps(jet: Jet, paper: Paper) {
  require every x: Size {
    if jet.fires(x) {
      jet.lands(x) and not jets.is_inked(paper, x + jet.drift, jet.row)
    }
  }

  claim jet.spills(jet.roll.width) == 0 and jet.doubles(paper, jet.roll.width) == 0

  prove every end in 0..jet.roll.width + 1 { jet.doubles(paper, end) == 0 }
}

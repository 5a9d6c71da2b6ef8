// What the command prints, or refuses to, when nozzles are dead, weak or clogged.
import server/scenarios { CommandResult, run_command }
import ./command { Expected, Loss, small_job, small_report, with_tool }

test "dead nozzles make no difference to what lands" with scenarios {
  dead = each("", " --dead 62,125,188", " --dead 0-188", " --dead 62 --clogged 62")
  with_tool(() => {
    expect run_command(small_job + dead) == small_report.output()
  })
}

test "a spoiled roll exits with 1" with scenarios {
  with_tool(() => {
    spoiled = run_command("{small_job} --clogged 62")
    expect spoiled.exit_code == 1 and spoiled.stdout.contains("dots missing: 2\n")
    expect spoiled.stdout.ends_with("first flaw: row 0, x 0\nresult: spoiled\n")
  })
}

test "a row with no healthy nozzle is refused, and repeated lists add up" with scenarios {
  with_tool(() => {
    expect run_command("{small_job} --dead 62,125 --dead 188,251") == CommandResult {
      exit_code: 4,
      stderr: "wallpaper: the job is refused: row 0 has no healthy nozzle, "
        + "since 62, 125, 188, 251 are all dead\n",
    }
  })
}

test "weak nozzles are rested, and each that isn't dead is counted once" with scenarios {
  with_tool(() => {
    expect run_command("wedge.pbm --weak 3,17,40-45")
      == Expected { roll: (6260, 118_700), passes: 1905, rested: 8, dots: 371_590_350 }.output()

    expect run_command("wedge.pbm --width 9 --length 2 --weak 5-9 --weak 8,62 --dead 9,10")
      == Expected { roll: (9, 2), passes: 20, rested: 5, dots: 9 }.output()
    expect run_command("wedge.pbm --width 9 --length 2 --weak ''")
      == Expected { roll: (9, 2), passes: 20, rested: 0, dots: 9 }.output()
  })
}

test "a clogged nozzle that's being rested does no harm" with scenarios {
  with_tool(() => {
    expect run_command("solid.pbm --width 64 --length 200 --weak 70 --clogged 70")
      == Expected { roll: (64, 200), passes: 24, rested: 1, dots: 12_800 }.output()
  })
}

test "a clogged teammate loses the extra dots that it was given too" with scenarios {
  with_tool(() => {
    report = Expected {
      roll: (64, 41),
      passes: 21,
      rested: 1,
      dots: 2624,
      loss: Loss { dots: 22, row: 40, x: 0 },
    }

    expect run_command("solid.pbm --width 64 --length 41 --weak 70 --clogged 7") == report.output()
  })
}

// This report has every line that one can have, so it's spelled out.
test "a team with a dead, a weak and a clogged nozzle prints a wall" with scenarios {
  with_tool(() => {
    wall = "--width 100 --wall 250x60 --overlap 10 --gap 5 --drop 1"
    stdout = """
      roll: 100 dots wide, 190 long
      wall: 250 dots wide, 60 high
      strips: 3
      passes: 23
      weak nozzles rested: 1
      dots in the pattern: 6,480
      dots landed in place: 6,426
      dots missing: 54
      stray dots: 0
      drops on top of another: 0
      drops off the paper: 0
      dead nozzle firings: 54
      first flaw: row 40, x 2
      result: spoiled

      """
    expect run_command(
      "sprig.pbm {wall} --dead 196 --weak 7 --clogged 133{each("", " --out roll.pbm")}"
    ) == CommandResult { exit_code: 1, stdout }
  })
}

test "weak nozzles that a row can't do without print it, and aren't counted" with scenarios {
  (length, nozzles, passes, rested) = each(
    (41, "--weak 3,7,70,133,196", 21, 1),
    (41, "--weak 3,7 --dead 70,133,196", 21, 1),
    (40, "--weak 3,7 --dead 70,133,196", 21, 2),  // That team's first row is 40.
    (63, "--weak 0-251", 21, 0),
    (1, "--weak 0-251", 20, 248),
  )

  with_tool(() => {
    expect run_command("solid.pbm --width 8 --length {length} {nozzles}")
      == Expected { roll: (8, length), passes, rested, dots: 8 * length }.output()
  })
}

test "a team that's all weak or dead keeps working, while another's weak nozzle rests"
    with scenarios {
  with_tool(() => {
    expect run_command("solid.pbm --width 64 --length 200 --dead 70,133 --weak 3,7,196")
      == Expected { roll: (64, 200), passes: 24, rested: 1, dots: 12_800 }.output()
  })
}

test "a dead team doesn't stop the widest roll, if it ends just before that team's first row"
    with scenarios {
  with_tool(() => {
    expect run_command("wedge.pbm --width 65536 --length 40 --dead 7,70,133,196")
      == Expected { roll: (65_536, 40), passes: 21, dots: 1_310_740 }.output()
  })
}

test "a dead team is still refused, even if its nozzles are listed as weak" with scenarios {
  with_tool(() => {
    refused = run_command("wedge.pbm --dead 7,70,133,196 --weak {each("3", "7,70,133,196")}")
    expect refused.exit_code == 4 and refused.stdout == "" and refused.stderr.contains("row 40")
  })
}

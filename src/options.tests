import server/scenarios { CommandResult, read_file_bytes, run_command }
import ./command { Expected, Loss, all_files, with_tool }

test "a plain roll is a standard one unless it's given a size" with scenarios {
  with_tool(() => {
    expect run_command("steps.pbm").stdout
      .starts_with("roll: 6,260 dots wide, 118,700 long\npasses")
  })
}

test "bad input exits with 2, and says what's wrong" with scenarios {
  (arguments, message) = each(
    ("none.pbm", "\"none.pbm\": no such file or folder"),
    ("cut.pbm", "\"cut.pbm\": it has fewer dots than its width and height call for"),
    ("steps.pbm --width 0", "--width must be 1 to 65536"),
    ("steps.pbm --width 65537", "--width must be 1 to 65536"),
    ("steps.pbm --length 0", "--length must be at least 1"),
    ("steps.pbm --drop -1", "--drop must be"),
    ("steps.pbm --drop 72057594037927937", "--drop must be"),
    ("steps.pbm --drop half", "--drop has to be an integer"),
    ("steps.pbm --wall 10x2 --length 118700", "--length can't be used with --wall"),
    ("steps.pbm --overlap 0", "--overlap needs --wall"),
    ("steps.pbm --gap 150", "--gap needs --wall"),
    ("steps.pbm --wall 10", "--wall must be WIDTHxHEIGHT"),
    ("steps.pbm --wall 10x0", "--wall must be WIDTHxHEIGHT"),
    ("steps.pbm --width 4 --wall 10x2 --overlap 4", "--overlap must be 0 to 3"),
    ("steps.pbm --wall 10x2 --overlap -1", "--overlap must be"),
    ("steps.pbm --wall 10x2 --gap -1", "--gap must be"),
    ("steps.pbm --wall 10x2 --gap 72057594037927937", "--gap must be"),
    ("steps.pbm --wall 6261x36028797018963968", "--wall would need a roll of over 2^56 rows"),
    ("steps.pbm --out ./steps.pbm", "--out would overwrite the pattern"),
    ("steps.pbm --dead 252", "must list nozzles from 0 to 251"),
    ("steps.pbm --weak 250-252", "--weak must list nozzles from 0 to 251"),
  )

  with_tool(() => {
    refused = run_command(arguments)
    expect refused.exit_code == 2 and refused.stdout == "" and refused.stderr.contains(message)
  })
}

test "an option that's given twice is refused by name, before anything is read or saved"
    with scenarios {
  (arguments, option) = each(
    ("steps.pbm --wall 100x20 --wall 200x20", "--wall"),
    ("steps.pbm --wall junk --wall 10x2", "--wall"),
    ("steps.pbm --length 2 --out a.pbm --out b.pbm", "--out"),
    ("missing.pbm --width 9 --length 2 --width 9", "--width"),
    ("missing.pbm --length 2 --out a.pbm --length=3", "--length"),
    ("missing.pbm --drop 0 --drop 0", "--drop"),
    ("missing.pbm --overlap 1 --wall 10x2 --overlap 2", "--overlap"),
    ("missing.pbm --wall 10x2 --gap 150 --gap 150", "--gap"),
  )

  with_tool(() => {
    untouched = all_files()
    refused = run_command(arguments)
    expect refused.exit_code == 2 and refused.stdout == "" and refused.stderr.contains(option)
    expect all_files() == untouched
  })
}

test "each of the three nozzle lists adds up" with scenarios {
  with_tool(() => {
    lists = "--dead 70 --dead 3 --weak 133 --weak 4 --clogged 7 --clogged 70"
    report = Expected {
      roll: (64, 41),
      passes: 21,
      rested: 2,
      dots: 2624,
      loss: Loss { dots: 32, row: 40, x: 0 },
    }

    expect run_command("solid.pbm --width 64 --length 41 {lists}") == report.output()
  })
}

test "a bad wall comes before a refusal, and leaves no picture" with scenarios {
  bad = each("--wall 10x2 --overlap 6260", "--wall 6261x1 --gap {1 << 56}")
  with_tool(() => {
    expect run_command("steps.pbm {bad} --dead 0-251 --out roll.pbm").exit_code == 2
    expect read_file_bytes("roll.pbm") is none
  })
}

test "a wall that needs too long a roll comes before a missing pattern" with scenarios {
  with_tool(() => {
    expect run_command("missing.pbm --wall 6261x1 --gap 72057594037927935 --dead 0-251")
      == CommandResult {
        exit_code: 2,
        stderr: "wallpaper: --wall would need a roll of over 2^56 rows, "
          + "with this --overlap and --gap\n",
      }
  })
}

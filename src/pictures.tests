// What the command saves with --out, and when it leaves that file alone.
import server/scenarios {
  CommandResult, check_all_or_nothing, read_file_bytes, run_command, write_file,
}
import ./command { Expected, Loss, all_files, small_job, with_tool }

test "the picture shows what landed, and not what should have" with scenarios {
  (fault, first_row) = each(
    ("--dead 62", [u8(0b1101_1011), 0b0100_0000]),
    ("--weak 62 --clogged 62", [u8(0b1101_1011), 0b0100_0000]),
    ("--clogged 62", [u8(0b0101_0011), 0b0100_0000]),
  )

  with_tool(() => {
    _ = run_command("steps.pbm --width 10 --length 2 {fault} --out roll.pbm")
    expect read_file_bytes("roll.pbm") == concat(["P4\n10 2\n", first_row, [0b0010_0100, 0x80]])
  })
}

test "a saved picture can be printed as a pattern" with scenarios {
  with_tool(() => {
    expect run_command("wedge.pbm --width 10 --length 3 --out roll.pbm")
      == Expected { roll: (10, 3), passes: 20, dots: 18 }.output()
    expect run_command("roll.pbm --width 20 --length 6")
      == Expected { roll: (20, 6), passes: 21, dots: 72 }.output()
  })
}

test "a spoiled roll is saved with its stripe, and that picture prints perfectly" with scenarios {
  with_tool(() => {
    loss = Loss { dots: 16, row: 40, x: 0 }
    expect run_command("solid.pbm --width 64 --length 41 --clogged 7 --out roll.pbm")
      == Expected { roll: (64, 41), passes: 21, dots: 2624, loss }.output()
    expect read_file_bytes("roll.pbm")
      == concat(["P4\n64 41\n", List.filled(40 * 8, u8(0xff)), List.filled(8, u8(0b0111_0111))])
    expect run_command("roll.pbm --width 65 --length 41")
      == Expected { roll: (65, 41), passes: 21, dots: 2648 }.output()
  })
}

test "a picture isn't saved over its pattern" with scenarios {
  with_tool(() => {
    untouched = all_files()
    expect run_command("wedge.pbm --length 2 --out ./wedge.pbm")
      == CommandResult { exit_code: 2, stderr: "wallpaper: --out would overwrite the pattern\n" }
    expect all_files() == untouched
  })
}

test "a refused job leaves no picture" with scenarios {
  with_tool(() => {
    expect run_command("{small_job} --dead 0-251 --out roll.pbm").exit_code == 4
    expect read_file_bytes("roll.pbm") is none
  })
}

test "a picture that can't be saved exits with 3, and writes nothing" with scenarios {
  with_tool(() => {
    untouched = all_files()
    lost = run_command("{each(small_job, "wedge.pbm --length 2")} --out nowhere/roll.pbm")
    expect lost.exit_code == 3 and lost.stderr.contains("the picture wasn't saved")
    expect lost.stdout == "" and all_files() == untouched
  })
}

test "a file isn't replaced by a path that names it as a folder" with scenarios {
  with_tool(() => {
    write_file("roll.pbm", "an older picture")
    expect run_command("{small_job} --out roll.pbm{each("/", "/.")}").exit_code == 3
    expect read_file_bytes("roll.pbm") == concat(["an older picture"])
  })
}

test "whatever fails, the picture is the old one or the new one" with scenarios {
  with_tool(() => {
    write_file("roll.pbm", "an older picture")
    check_all_or_nothing("{small_job} --out roll.pbm")
  })
}

test "whatever fails, a picture of several blocks is the old one or the new one" with scenarios {
  with_tool(() => {
    write_file("roll.pbm", "an older picture")
    check_all_or_nothing("steps.pbm --width 65536 --length 33 --out roll.pbm")
  })
}

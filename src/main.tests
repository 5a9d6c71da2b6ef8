// These tests run the real main on a simulated machine.
import file_details
import io
import sim
import system { Disk, FakeDisk }
import tasks
import unix
import server/scenarios {
  CommandResult, check_all_or_nothing, main_host, read_file_bytes, remove_file, run_command,
  start_command, write_file,
}
import ./command { Expected, Loss, all_files, small_job, with_tool }
import ./head { Roll }
import ./wall { Strips, Wall }

const small_report = Expected { roll: (10, 4), passes: 20, dots: 20 }

test "dead nozzles make no difference to what lands" with scenarios {
  dead = each("", " --dead 62,125,188", " --dead 0-188", " --dead 62 --clogged 62")
  with_tool(() => {
    expect run_command(small_job + dead) == small_report.output()
  })
}

test "a plain roll takes a drop of any size" with scenarios {
  with_tool(() => {
    expect run_command("sprig.pbm --width 701 --length 4 --drop 72057594037927934")
      == Expected { roll: (701, 4), passes: 20, dots: 1124 }.output()
    expect run_command("{small_job} --drop {1 << 56}") == small_report.output()
  })
}

// A P4 file of a roll that's at most 8 dots wide.
fn picture_of(rows: [Str]) -> List<u8> {
  bytes = rows.map(row => u8(row.pad_end(8, '0').parse_digits(2) else panic("not a row of dots")))
  concat(["P4\n{rows[0].size} {rows.size}\n", bytes])
}

test "a wall is printed as strips with gaps between them" with scenarios {
  with_tool(() => {
    expect run_command("wedge.pbm --width 4 --wall 10x2 --gap 1 --out roll.pbm")
      == Expected { roll: (4, 8), wall: (10, 2), strips: 3, passes: 21, dots: 11 }.output()
    expect read_file_bytes("roll.pbm")
      == picture_of(["1101", "1001", "0000", "1011", "0010", "0000", "0100", "0100"])
  })
}

test "strips overlap, and a drop carries on across their seams" with scenarios {
  with_tool(() => {
    wall = "--width 8 --wall 20x2 --overlap 2 --gap 0 --drop 1"
    expect run_command("sprig.pbm {wall} --dead 3,17 --out roll.pbm")
      == Expected { roll: (8, 6), wall: (20, 2), strips: 3, passes: 21, dots: 20 }.output()
    expect read_file_bytes("roll.pbm")
      == picture_of(["11101100", "00100111", "00000010", "11011000", "10011101", "00000100"])
  })
}

test "a wall of 4 m by 2.4 m takes eight standard strips" with scenarios {
  with_tool(() => {
    rows = "0001000 0011100 0111110 1111111 0111110 0011100 0001000 0000000 1000001 0000000"
    write_file("p.pbm", "P1 7 10 {rows}")
    report = Expected {
      roll: (6260, 227_850),
      wall: (47_244, 28_350),
      strips: 8,
      passes: 3637,
      dots: 525_640_185,
    }

    expect run_command("p.pbm --wall 47244x28350 --overlap 118 --drop 5 --dead 3,17,40,41,42")
      == report.output()
  })
}

test "a wall's first flaw is given by its place on the roll" with scenarios {
  with_tool(() => {
    write_file("p.pbm", "P1\n7 2\n0000011\n0000110\n")
    report = Expected {
      roll: (4, 216),
      wall: (11, 70),
      strips: 3,
      passes: 24,
      dots: 140,
      loss: Loss { dots: 2, row: 73, x: 1 },
    }

    expect run_command("p.pbm --width 4 --wall 11x70 --gap 3 --clogged 64") == report.output()
  })
}

test "a wall is refused for a row with no healthy nozzle, even in a gap" with scenarios {
  with_tool(() => {
    refused = run_command("steps.pbm --width 4 --wall 8x30 --gap 20 --dead 7,70,133,196")
    expect refused.exit_code == 4 and refused.stdout == "" and refused.stderr.contains("row 40")
  })
}

test "a spoiled roll exits with 1" with scenarios {
  with_tool(() => {
    spoiled = run_command("{small_job} --clogged 62")
    expect spoiled.exit_code == 1 and spoiled.stdout.contains("dots missing: 2\n")
    expect spoiled.stdout.ends_with("first flaw: row 0, x 0\nresult: spoiled\n")
  })
}

test "a row with no healthy nozzle is refused, and repeated lists add up" with scenarios {
  with_tool(() => {
    expect run_command("{small_job} --dead 62,125 --dead 188,251") == CommandResult {
      exit_code: 4,
      stderr: "wallpaper: the job is refused: row 0 has no healthy nozzle, "
        + "since 62, 125, 188, 251 are all dead\n",
    }
  })
}

test "weak nozzles are rested, and each that isn't dead is counted once" with scenarios {
  with_tool(() => {
    expect run_command("wedge.pbm --weak 3,17,40-45")
      == Expected { roll: (6260, 118_700), passes: 1905, rested: 8, dots: 371_590_350 }.output()

    expect run_command("wedge.pbm --width 9 --length 2 --weak 5-9 --weak 8,62 --dead 9,10")
      == Expected { roll: (9, 2), passes: 20, rested: 5, dots: 9 }.output()
    expect run_command("wedge.pbm --width 9 --length 2 --weak ''")
      == Expected { roll: (9, 2), passes: 20, rested: 0, dots: 9 }.output()
  })
}

test "a clogged nozzle that's being rested does no harm" with scenarios {
  with_tool(() => {
    expect run_command("solid.pbm --width 64 --length 200 --weak 70 --clogged 70")
      == Expected { roll: (64, 200), passes: 24, rested: 1, dots: 12_800 }.output()
  })
}

test "a clogged teammate loses the extra dots that it was given too" with scenarios {
  with_tool(() => {
    report = Expected {
      roll: (64, 41),
      passes: 21,
      rested: 1,
      dots: 2624,
      loss: Loss { dots: 22, row: 40, x: 0 },
    }

    expect run_command("solid.pbm --width 64 --length 41 --weak 70 --clogged 7") == report.output()
  })
}

// This report has every line that one can have, so it's spelled out.
test "a team with a dead, a weak and a clogged nozzle prints a wall" with scenarios {
  with_tool(() => {
    wall = "--width 100 --wall 250x60 --overlap 10 --gap 5 --drop 1"
    stdout = """
      roll: 100 dots wide, 190 long
      wall: 250 dots wide, 60 high
      strips: 3
      passes: 23
      weak nozzles rested: 1
      dots in the pattern: 6,480
      dots landed in place: 6,426
      dots missing: 54
      stray dots: 0
      drops on top of another: 0
      drops off the paper: 0
      dead nozzle firings: 54
      first flaw: row 40, x 2
      result: spoiled

      """
    expect run_command(
      "sprig.pbm {wall} --dead 196 --weak 7 --clogged 133{each("", " --out roll.pbm")}"
    ) == CommandResult { exit_code: 1, stdout }
  })
}

test "weak nozzles that a row can't do without print it, and aren't counted" with scenarios {
  (length, nozzles, passes, rested) = each(
    (41, "--weak 3,7,70,133,196", 21, 1),
    (41, "--weak 3,7 --dead 70,133,196", 21, 1),
    (40, "--weak 3,7 --dead 70,133,196", 21, 2),  // That team's first row is 40.
    (63, "--weak 0-251", 21, 0),
    (1, "--weak 0-251", 20, 248),
  )

  with_tool(() => {
    expect run_command("solid.pbm --width 8 --length {length} {nozzles}")
      == Expected { roll: (8, length), passes, rested, dots: 8 * length }.output()
  })
}

test "a team that's all weak or dead keeps working, while another's weak nozzle rests"
    with scenarios {
  with_tool(() => {
    expect run_command("solid.pbm --width 64 --length 200 --dead 70,133 --weak 3,7,196")
      == Expected { roll: (64, 200), passes: 24, rested: 1, dots: 12_800 }.output()
  })
}

test "a dead team doesn't stop the widest roll, if it ends just before that team's first row"
    with scenarios {
  with_tool(() => {
    expect run_command("wedge.pbm --width 65536 --length 40 --dead 7,70,133,196")
      == Expected { roll: (65_536, 40), passes: 21, dots: 1_310_740 }.output()
  })
}

test "a dead team is still refused, even if its nozzles are listed as weak" with scenarios {
  with_tool(() => {
    refused = run_command("wedge.pbm --dead 7,70,133,196 --weak {each("3", "7,70,133,196")}")
    expect refused.exit_code == 4 and refused.stdout == "" and refused.stderr.contains("row 40")
  })
}

test "the picture shows what landed, and not what should have" with scenarios {
  (fault, first_row) = each(
    ("--dead 62", [u8(0b1101_1011), 0b0100_0000]),
    ("--weak 62 --clogged 62", [u8(0b1101_1011), 0b0100_0000]),
    ("--clogged 62", [u8(0b0101_0011), 0b0100_0000]),
  )

  with_tool(() => {
    _ = run_command("steps.pbm --width 10 --length 2 {fault} --out roll.pbm")
    expect read_file_bytes("roll.pbm") == concat(["P4\n10 2\n", first_row, [0b0010_0100, 0x80]])
  })
}

test "a saved picture can be printed as a pattern" with scenarios {
  with_tool(() => {
    expect run_command("wedge.pbm --width 10 --length 3 --out roll.pbm")
      == Expected { roll: (10, 3), passes: 20, dots: 18 }.output()
    expect run_command("roll.pbm --width 20 --length 6")
      == Expected { roll: (20, 6), passes: 21, dots: 72 }.output()
  })
}

test "a spoiled roll is saved with its stripe, and that picture prints perfectly" with scenarios {
  with_tool(() => {
    loss = Loss { dots: 16, row: 40, x: 0 }
    expect run_command("solid.pbm --width 64 --length 41 --clogged 7 --out roll.pbm")
      == Expected { roll: (64, 41), passes: 21, dots: 2624, loss }.output()
    expect read_file_bytes("roll.pbm")
      == concat(["P4\n64 41\n", List.filled(40 * 8, u8(0xff)), List.filled(8, u8(0b0111_0111))])
    expect run_command("roll.pbm --width 65 --length 41")
      == Expected { roll: (65, 41), passes: 21, dots: 2648 }.output()
  })
}

test "a picture isn't saved over its pattern" with scenarios {
  with_tool(() => {
    untouched = all_files()
    expect run_command("wedge.pbm --length 2 --out ./wedge.pbm")
      == CommandResult { exit_code: 2, stderr: "wallpaper: --out would overwrite the pattern\n" }
    expect all_files() == untouched
  })
}

test "a refused job leaves no picture" with scenarios {
  with_tool(() => {
    expect run_command("{small_job} --dead 0-251 --out roll.pbm").exit_code == 4
    expect read_file_bytes("roll.pbm") is none
  })
}

test "a picture that can't be saved exits with 3, and writes nothing" with scenarios {
  with_tool(() => {
    untouched = all_files()
    lost = run_command("{each(small_job, "wedge.pbm --length 2")} --out nowhere/roll.pbm")
    expect lost.exit_code == 3 and lost.stderr.contains("the picture wasn't saved")
    expect lost.stdout == "" and all_files() == untouched
  })
}

test "a file isn't replaced by a path that names it as a folder" with scenarios {
  with_tool(() => {
    write_file("roll.pbm", "an older picture")
    expect run_command("{small_job} --out roll.pbm{each("/", "/.")}").exit_code == 3
    expect read_file_bytes("roll.pbm") == concat(["an older picture"])
  })
}

test "whatever fails, the picture is the old one or the new one" with scenarios {
  with_tool(() => {
    write_file("roll.pbm", "an older picture")
    check_all_or_nothing("{small_job} --out roll.pbm")
  })
}

test "so is a picture of several blocks" with scenarios {
  with_tool(() => {
    write_file("roll.pbm", "an older picture")
    check_all_or_nothing("steps.pbm --width 65536 --length 33 --out roll.pbm")
  })
}

fn link_to_roll() {
  main_host().edit_disk(disk => {
    with Fs, Disk, FileInfo, FileControl = edit disk {
      file_details.make_symlink("roll.pbm", "link") catch e { panic("{e}") }
    }
  })
}

// Sends a signal just before the job's nth file operation. It returns how the job ended, and the
// picture that was there when the signal was sent, or none if the job had ended by then.
fn run_with_signal(
  command: Str,
  operation: Int,
  signal: unix.SignalKind,
) -> (CommandResult, List<u8>?)? {
  process = start_command(command)
  (exit_code, seen) = sim.pause_at_file_operation(
    operation,
    1m,
    () => process.wait_for_exit(1m),
    _ => {
      process.signal(signal)
      [read_file_bytes("roll.pbm")]
    },
  )

  ended = exit_code else panic("the job didn't end")
  [picture] = try seen
  (CommandResult { exit_code: ended, stdout: process.stdout(), stderr: process.stderr() }, picture)
}

test "a signal at any time before the swap leaves every file as it was" with scenarios {
  signal = each(unix.SignalKind.int, :term, :hup)
  (out, is_replacing) = (each("roll.pbm", "link"), each(true, false))
  command = "steps.pbm --width 800 --length 3000 --out {out}"
  stopped = CommandResult {
    exit_code: signal.exit_code(),
    stderr: "wallpaper: the picture wasn't saved: \"{out}\": it was stopped\n",
  }

  with_tool(() => {
    link_to_roll()
    too_late = CommandResult { ..run_command(command), exit_code: signal.exit_code() }
    (finished, new_picture) = (all_files(), read_file_bytes("roll.pbm"))
    var operation = 1, is_swapped = false
    loop {
      remove_file("roll.pbm")
      if is_replacing { write_file("roll.pbm", "an older picture") }
      untouched = all_files()
      (ended, picture) = run_with_signal(command, operation, signal) else break

      is_swapped = picture == new_picture
      expect ended == if is_swapped { too_late } else { stopped }
      expect all_files() == if is_swapped { finished } else { untouched }
      operation += 1
    }

    expect is_swapped and all_files() == finished
  })
}

test "a reader that goes away ends the tool with 141" with scenarios {
  with_tool(() => {
    process = start_command(small_job)
    process.close_output()
    expect process.wait_for_exit(1m) == 141
  })
}

type Rows = Int where 1 <= it <= 400_000

// Tests count CPU time in steps, so this is exact. A slice ends when the job looks for a signal.
fn is_always_stoppable(width: Int, height: Rows, drop: Size, roll: Roll, strips: Strips?) -> Bool {
  rows = List.filled(width.ceil_div(8) * height, u8(0))
  io.save("p.pbm", concat([pbm.header(width, height), rows]))
  plan = Plan(roll, NozzleSet {})
  report = tasks.isolated(limits: tasks.Limits { cpu: :per_slice(3ms) }, () => {
    design = Frozen.of(Design(pattern_file.load("p.pbm"), drop, strips))
    print_and_save(plan, design, NozzleSet {}, "/dev/null")
  })

  report.is_perfect()
}

test "no stage of a roll goes on for long without looking for a signal"
    with Fs, Disk, FileInfo, FileControl = FakeDisk.new() {
  (width, height, drop) = (each(1, 8, 65), each(1, 400_000), each(0, 1))
  expect is_always_stoppable(width, height, drop, Roll { width: 1, length: 400_000 }, none)
}

test "nor does any stage of a wall, however its rows are split into strips"
    with Fs, Disk, FileInfo, FileControl = FakeDisk.new() {
  count = each(1, 100, 1000, 400_000)
  strips = Strips(Wall { width: count, height: 400_000 / count }, 1, 0, 0)
  expect is_always_stoppable(65, each(1, 400_000), 1, strips.roll, strips)
}

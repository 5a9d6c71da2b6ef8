// These tests run the real main on a simulated machine.
import sim
import system { Disk, FakeDisk }
import unix
import server/scenarios {
  CommandResult, check_all_or_nothing, main_host, read_file_bytes, run_command, start_command,
  write_file,
}

fn with_tool(scene: fn()) {
  scenarios.run(
    main,
    autostart: false,
    files: [("steps.pbm", "P1\n# Steps\n3 2\n1 1 0\n0 0 1\n"), ("cut.pbm", "P1 3 2 110")],
    scene,
  )
}

const small_job = "steps.pbm --width 10 --length 4"

const perfect_report = """
  roll: 10 dots wide, 4 long
  passes: 20
  dots in the pattern: 20
  dots landed in place: 20
  dots missing: 0
  stray dots: 0
  drops on top of another: 0
  drops off the paper: 0
  dead nozzle firings: 0
  result: perfect

  """

test "dead nozzles make no difference to what lands" with scenarios {
  dead = each("", " --dead 62,125,188", " --dead 0-188", " --dead 62 --clogged 62")
  with_tool(() => {
    expect run_command(small_job + dead) == CommandResult { stdout: perfect_report }
  })
}

// The report of a perfect roll, after the lines that give its size.
fn perfect_counts(passes: Str, dots: Str) -> Text {
  """
    passes: {passes}
    dots in the pattern: {dots}
    dots landed in place: {dots}
    dots missing: 0
    stray dots: 0
    drops on top of another: 0
    drops off the paper: 0
    dead nozzle firings: 0
    result: perfect

    """
}

test "a plain roll takes a drop of any size" with scenarios {
  with_tool(() => {
    write_file("p.pbm", "P1\n5 3\n11101\n00100\n10000\n")
    expect run_command("p.pbm --width 701 --length 4 --drop 72057594037927934")
      == CommandResult { stdout: "roll: 701 dots wide, 4 long\n" + perfect_counts("20", "1,124") }
    expect run_command("{small_job} --drop {1 << 56}") == CommandResult { stdout: perfect_report }
  })
}

test "a spoiled roll exits with 1" with scenarios {
  with_tool(() => {
    spoiled = run_command("{small_job} --clogged 62")
    expect spoiled.exit_code == 1 and spoiled.stdout.contains("dots missing: 2\n")
    expect spoiled.stdout.ends_with("first flaw: row 0, x 0\nresult: spoiled\n")
  })
}

test "a row with no healthy nozzle is refused, and repeated lists add up" with scenarios {
  with_tool(() => {
    expect run_command("{small_job} --dead 62,125 --dead 188,251") == CommandResult {
      exit_code: 4,
      stderr: "wallpaper: the job is refused: row 0 has no healthy nozzle, "
        + "since 62, 125, 188, 251 are all dead\n",
    }
  })
}

test "bad input exits with 2, and says what's wrong" with scenarios {
  (arguments, message) = each(
    ("none.pbm", "\"none.pbm\": no such file or folder"),
    ("cut.pbm", "\"cut.pbm\": it has fewer dots than its width and height call for"),
    ("steps.pbm --width 0", "--width must be 1 to 65536"),
    ("steps.pbm --width 65537", "--width must be 1 to 65536"),
    ("steps.pbm --length 0", "--length must be at least 1"),
    ("steps.pbm --drop -1", "--drop must be"),
    ("steps.pbm --drop 72057594037927937", "--drop must be"),
    ("steps.pbm --drop half", "--drop has to be an integer"),
    ("steps.pbm --out ./steps.pbm", "--out would overwrite the pattern"),
    ("steps.pbm --dead 252", "must list nozzles from 0 to 251"),
  )

  with_tool(() => {
    refused = run_command(arguments)
    expect refused.exit_code == 2 and refused.stdout == "" and refused.stderr.contains(message)
  })
}

// Runs the small job, and rewrites its pattern in place just before its nth file operation. It's
// none if the job had ended by then.
fn run_with_rewrite(operation: Int, contents: [u8]) -> CommandResult? {
  (ran, rewrite) = sim.pause_at_file_operation(
    operation,
    1m,
    () => run_command(small_job),
    _ => write_file("steps.pbm", contents),
  )

  if rewrite is none { return none }
  ran
}

test "a pattern that's rewritten at greater length while it's read isn't refused" with scenarios {
  with_tool(() => {
    write_file("steps.pbm", "P1 1 1 1")
    ran = run_with_rewrite(each(1..=12), "P1 3 2 110 001") else return
    expect ran.stderr == "" and ran.exit_code == 0
  })
}

// Good and damaged files. No two are the same size, so a change shows however coarse the clock is.
const versions = ["", "P1 1 1 1", "P4 8 2 ab", "P1 3 2 110", "P1 2 2 1x01", "P1 3 2 110 001"]

test "a pattern that's rewritten is judged as the old file or the new one" with scenarios {
  (before, after) = (each(versions), each(versions))
  with_tool(() => {
    outcomes = [before, after].map(contents => {
      write_file("steps.pbm", contents)
      run_command(small_job)
    })

    var operation = 1
    loop {
      write_file("steps.pbm", before)
      ran = run_with_rewrite(operation, after) else break
      expect outcomes.has(ran)
      operation += 1
    }
  })
}

test "a pattern that keeps changing is given up on at the third read"
    with Fs, Disk, FileInfo, FileControl = FakeDisk.new() {
  Fs.write_file("dot.pbm", "P1 1 1 1")
  for _ in 0..2 { Disk.read_at_yielding.answer_next(:failed(:busy)) }
  expect read_pattern("dot.pbm") == Pattern(1, 1, [0x80])
  for _ in 0..3 { Disk.read_at_yielding.answer_next(:failed(:busy)) }
  expect read_pattern("dot.pbm") fails io.Error { reason: :busy, .. }
}

test "the picture shows what landed, and not what should have" with scenarios {
  (fault, first_row) = each(
    ("--dead 62", [u8(0b1101_1011), 0b0100_0000]),
    ("--clogged 62", [u8(0b0101_0011), 0b0100_0000]),
  )

  with_tool(() => {
    _ = run_command("steps.pbm --width 10 --length 2 {fault} --out roll.pbm")
    expect read_file_bytes("roll.pbm") == concat(["P4\n10 2\n", first_row, [0b0010_0100, 0x80]])
  })
}

test "a refused job leaves no picture" with scenarios {
  with_tool(() => {
    expect run_command("{small_job} --dead 0-251 --out roll.pbm").exit_code == 4
    expect read_file_bytes("roll.pbm") is none
  })
}

test "a picture that can't be saved exits with 3" with scenarios {
  with_tool(() => {
    lost = run_command("{small_job} --out nowhere/roll.pbm")
    expect lost.exit_code == 3 and lost.stderr.contains("the picture wasn't saved")
  })
}

test "a file isn't replaced by a path that names it as a folder" with scenarios {
  with_tool(() => {
    write_file("roll.pbm", "an older picture")
    expect run_command("{small_job} --out roll.pbm{each("/", "/.")}").exit_code == 3
    expect read_file_bytes("roll.pbm") == concat(["an older picture"])
  })
}

test "whatever fails, the picture is the old one or the new one" with scenarios {
  with_tool(() => {
    write_file("roll.pbm", "an older picture")
    check_all_or_nothing("{small_job} --out roll.pbm")
  })
}

test "so is a picture of several blocks" with scenarios {
  with_tool(() => {
    write_file("roll.pbm", "an older picture")
    check_all_or_nothing("steps.pbm --width 65536 --length 33 --out roll.pbm")
  })
}

fn all_files() -> Map<Text, List<u8>> { main_host().edit_disk(disk => copy disk.files) }

test "a job that's told to stop leaves the old picture or the new one, and no more" with scenarios {
  signal = each(unix.SignalKind.int, :term, :hup)
  command = "steps.pbm --width 800 --length 3000 --out roll.pbm"
  with_tool(() => {
    _ = run_command(command)
    finished = all_files()
    var operation = 1
    loop {
      write_file("roll.pbm", "an older picture")
      untouched = all_files()
      process = start_command(command)
      (exit_code, sent) = sim.pause_at_file_operation(
        operation,
        1m,
        () => process.wait_for_exit(1m),
        _ => process.signal(signal),
      )

      expect all_files().keys().sorted() == finished.keys().sorted()
      expect all_files() == finished or (all_files() == untouched and exit_code != 0)
      if sent is none { break }
      operation += 1
    }
  })
}

test "a reader that goes away ends the tool with 141" with scenarios {
  with_tool(() => {
    process = start_command(small_job)
    process.close_output()
    expect process.wait_for_exit(1m) == 141
  })
}

import sim
import system { Disk, FakeDisk }
import tasks
import server/scenarios { CommandResult, main_host, run_command, write_file }
import ./command { small_job, with_tool }

test "a P4 pattern whose header ends in CR LF is refused by name" with scenarios {
  with_tool(() => {
    write_file("p.pbm", "P4\r\n8 2\r\nA ")
    expect run_command("p.pbm --width 8 --length 2") == CommandResult {
      exit_code: 2,
      stderr: "wallpaper: \"p.pbm\": it goes on after its last dot\n",
    }
  })
}

// Runs the small job, and rewrites its pattern in place just before its nth file operation. It's
// none if the job had ended by then.
fn run_with_rewrite(operation: Int, contents: [u8]) -> CommandResult? {
  (ran, rewrite) = sim.pause_at_file_operation(
    operation,
    1m,
    () => run_command(small_job),
    _ => write_file("steps.pbm", contents),
  )

  if rewrite is none { return none }
  ran
}

test "a pattern that's rewritten at greater length while it's read isn't refused" with scenarios {
  with_tool(() => {
    write_file("steps.pbm", "P1 1 1 1")
    ran = run_with_rewrite(each(1..=12), "P1 3 2 110 001") else return
    expect ran.stderr == "" and ran.exit_code == 0
  })
}

// Good and damaged files. No two are the same size, so a change shows however coarse the clock is.
const small_files = ["", "P1 1 1 1", "P4 8 2 ab", "P1 3 2 110", "P1 2 2 1x01", "P1 3 2 110 001"]

test "a pattern that's rewritten is judged as the old file or the new one" with scenarios {
  (before, after) = (each(small_files), each(small_files))
  with_tool(() => {
    outcomes = [before, after].map(contents => {
      write_file("steps.pbm", contents)
      run_command(small_job)
    })

    var operation = 1
    loop {
      write_file("steps.pbm", before)
      ran = run_with_rewrite(operation, after) else break
      expect outcomes.has(ran)
      operation += 1
    }
  })
}

// A pattern of 8 by 150,000 takes three reads. Every row is this byte.
fn stripes(row: u8) -> List<u8> { concat(["P4 8 150000\n", List.filled(150_000, row)]) }

test "a blank pattern that's overwritten by a solid one prints as one or the other" with scenarios {
  with_tool(() => {
    write_file("p.pbm", stripes(0))
    operation = each(1..=20)
    (ran, rewrite) = sim.pause_at_file_operation(
      operation,
      1m,
      () => run_command("p.pbm --width 8 --length 150000"),
      // This leaves the file's time as it was, as a write through a memory map can.
      _ => main_host().edit_disk(disk => { disk.files["p.pbm"] = stripes(0xff) }),
    )

    if operation == 20 { expect rewrite is none }  // So no operation was left out.
    expect ran.exit_code == 0
    expect ran.stdout.lines()[2] is "dots in the pattern: 0" | "dots in the pattern: 1,200,000"
  })
}

// No two numbers give the same picture, but the files are all one size, in either format.
fn numbered_picture(number: Int, is_plain: Bool) -> (Pattern, List<u8>) {
  if not is_plain {
    return (Pattern(8, 150_000, List.filled(150_000, u8(number))), stripes(u8(number)))
  }

  size = stripes(0).size
  file = "P1 1 {number}".pad_end(size - number) + "1".repeat(number)
  (Pattern(1, number, List.filled(number, u8(0x80))), file.into_bytes())
}

// A read of the fake disk takes 2 ms.
type Pause = Int where 0 <= it <= 20
type Rewrites = List<(Pause, Bool)> where it.size <= 12

test "however a pattern is overwritten, it's read as one whole version or refused" (
  starts_plain: Bool,
  rewrites: Rewrites,
) with Fs, Disk, FileInfo, FileControl = FakeDisk.new() {
  first = numbered_picture(1, starts_plain)
  later = List.filled_by(rewrites.size, i => numbered_picture(i + 2, rewrites[i].1))
  Fs.files["p.pbm"] = first.1
  (outcome, _) = tasks.all(
    () => some(load("p.pbm")) catch io.Error { reason: :changed, .. } { none },
    () => for i, (pause, _) in rewrites {
      _ = tasks.sleep(1ms * pause)
      Fs.files["p.pbm"] = later[i].1
    },
  )

  match outcome {
    some(pattern) => expect pattern == first.0 or later.any(whole => whole.0 == pattern)
    none => expect rewrites.size >= 3
  }
}

test "a pattern that keeps changing is given up on at the third read"
    with Fs, Disk, FileInfo, FileControl = FakeDisk.new() {
  Fs.write_file("dot.pbm", "P1 1 1 1")
  for _ in 0..2 { Disk.read_at_yielding.answer_next(:failed(:busy)) }
  expect load("dot.pbm") == Pattern(1, 1, [0x80])
  for _ in 0..3 { Disk.read_at_yielding.answer_next(:failed(:busy)) }
  expect load("dot.pbm") fails io.Error { reason: :busy, .. }
}

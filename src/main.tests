// How the command ends at a signal. command.tests says where its other tests are.
import file_details
import io
import sim
import system { Disk, FakeDisk }
import tasks
import unix
import server/scenarios {
  CommandResult, main_host, read_file_bytes, remove_file, run_command, start_command, write_file,
}
import ./command { all_files, small_job, with_tool }
import ./head { Roll }
import ./wall { Strips, Wall }

fn link_to_roll() {
  main_host().edit_disk(disk => {
    with Fs, Disk, FileInfo, FileControl = edit disk {
      file_details.make_symlink("roll.pbm", "link") catch e { panic("{e}") }
    }
  })
}

// Sends a signal just before the job's nth file operation. It returns how the job ended, and the
// picture that was there when the signal was sent, or none if the job had ended by then.
fn run_with_signal(
  command: Str,
  operation: Int,
  signal: unix.SignalKind,
) -> (CommandResult, List<u8>?)? {
  process = start_command(command)
  (exit_code, seen) = sim.pause_at_file_operation(
    operation,
    1m,
    () => process.wait_for_exit(1m),
    _ => {
      process.signal(signal)
      [read_file_bytes("roll.pbm")]
    },
  )

  ended = exit_code else panic("the job didn't end")
  [picture] = try seen
  (CommandResult { exit_code: ended, stdout: process.stdout(), stderr: process.stderr() }, picture)
}

test "a signal at any time before the swap leaves every file as it was" with scenarios {
  signal = each(unix.SignalKind.int, :term, :hup)
  (out, is_replacing) = (each("roll.pbm", "link"), each(true, false))
  command = "steps.pbm --width 800 --length 3000 --out {out}"
  stopped = CommandResult {
    exit_code: signal.exit_code(),
    stderr: "wallpaper: the picture wasn't saved: \"{out}\": it was stopped\n",
  }

  with_tool(() => {
    link_to_roll()
    too_late = CommandResult { ..run_command(command), exit_code: signal.exit_code() }
    (finished, new_picture) = (all_files(), read_file_bytes("roll.pbm"))
    var operation = 1, is_swapped = false
    loop {
      remove_file("roll.pbm")
      if is_replacing { write_file("roll.pbm", "an older picture") }
      untouched = all_files()
      (ended, picture) = run_with_signal(command, operation, signal) else break

      is_swapped = picture == new_picture
      expect ended == if is_swapped { too_late } else { stopped }
      expect all_files() == if is_swapped { finished } else { untouched }
      operation += 1
    }

    expect is_swapped and all_files() == finished
  })
}

test "a reader that goes away ends the tool with 141" with scenarios {
  with_tool(() => {
    process = start_command(small_job)
    process.close_output()
    expect process.wait_for_exit(1m) == 141
  })
}

type Rows = Int where 1 <= it <= 400_000

// Tests count CPU time in steps, so this is exact. A slice ends when the job looks for a signal.
fn is_always_stoppable(width: Int, height: Rows, drop: Size, roll: Roll, strips: Strips?) -> Bool {
  rows = List.filled(width.ceil_div(8) * height, u8(0))
  io.save("p.pbm", concat([pbm.header(width, height), rows]))
  plan = Plan(roll, NozzleSet {})
  report = tasks.isolated(limits: tasks.Limits { cpu: :per_slice(3ms) }, () => {
    design = Frozen.of(Design(pattern_file.load("p.pbm"), drop, strips))
    print_and_save(plan, design, NozzleSet {}, "/dev/null")
  })

  report.is_perfect()
}

test "no stage of a roll goes on for long without looking for a signal"
    with Fs, Disk, FileInfo, FileControl = FakeDisk.new() {
  (width, height, drop) = (each(1, 8, 65), each(1, 400_000), each(0, 1))
  expect is_always_stoppable(width, height, drop, Roll { width: 1, length: 400_000 }, none)
}

test "no stage of a wall goes on for long without looking for a signal, however many its strips"
    with Fs, Disk, FileInfo, FileControl = FakeDisk.new() {
  count = each(1, 100, 1000, 400_000)
  strips = Strips(Wall { width: count, height: 400_000 / count }, 1, 0, 0)
  expect is_always_stoppable(65, each(1, 400_000), 1, strips.roll, strips)
}

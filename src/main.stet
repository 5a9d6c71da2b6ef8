// The `wallpaper` command. Only this module and ./saving touch files or print.
import cli
import io
import sockets { Signals }
import system
import tasks
import ./design { Design }
import ./device { Printer }
import ./head { Length, Nozzle, NozzleSet, Roll, Width }
import ./job
import ./nozzle_list { NozzleList }
import ./pattern { Pattern }
import ./pbm
import ./plan { Plan }
import ./saving

// Prints a repeating pattern on a simulated wallpaper printer, and reports what landed.
data Options {
  pattern: cli.File,          // one repeat of the design, as a PBM picture
  width: Width = 6260,        // the dots across the roll
  length: Length = 118_700,   // the rows along the roll
  drop: Size = 0,             // set each repeat this many rows lower than the one to its left
  dead: List<NozzleList>,     // the dead nozzles, from 0 to 251, as in 3,17,40-45
  clogged: List<NozzleList>,  // more dead nozzles, which the driver isn't told about
  out: cli.File?,             // save what landed as a PBM picture
}

Options is cli.Cli {
  pattern as "PATTERN",
  width as "--width DOTS",
  length as "--length ROWS",
  drop as "--drop ROWS",
  dead as "--dead LIST",
  clogged as "--clogged LIST"
}

table Problem | exit_code: u8 {
  bad_input   | 2
  lost_output | 3
  refused     | 4
}

const spoiled_exit_code: u8 = 1

data Failure { problem: Problem, message: Text }

// A file that's rewritten while it's being read is read again, up to this many times in all.
const max_reads = 3

fn decode(input: io.File, size: Size) -> Pattern {
  var decoder = pbm.Decoder(size)
  input.read_with(piece => decoder.add(piece))
  decoder.finish()
}

type Reading = picture(Pattern) | damaged(pbm.Damage)

// A mix of two good files can look damaged, so damage only counts if the file hasn't changed.
fn decode_unchanged(input: io.File) -> Pattern {
  reading = input.fail_if_changed(() => {
    Reading.picture(decode(input, input.size())) catch pbm.Damage(damage) { :damaged(damage) }
  })

  match take reading {
    :picture(design) => design
    :damaged(damage) => fail damage
  }
}

fn read_pattern(path: Path) -> Pattern {
  input = io.open(path)
  if input.stat().kind is not :file { return decode(input, 0) }
  for _ in 1..max_reads {
    return decode_unchanged(input) catch io.Error { reason: :changed | :busy, .. } { continue }
  }

  decode_unchanged(input)
}

fn read_design(file: cli.File) -> Pattern fails Failure {
  claim if fails Failure { problem, .. } { problem is :bad_input }

  read_pattern(file.path()) catch e {
    message = match e {
      io.Error(reason) => "{reason}"
      pbm.Damage(damage) => "\"{file.text()}\": {damage.message}"
    }

    fail Failure { problem: :bad_input, message }
  }
}

const time_to_clean_up = 5s

// The picture is written as the rows come, and only replaces `out` once it's whole. A signal to
// stop fails the save, so that its draft is removed, and the program then ends by that signal.
fn print_and_save(plan: Plan, design: Frozen<Design>, clogged: NozzleSet, out: Path) -> job.Report {
  var report: job.Report? = none
  (_, received) = sockets.until_signal([:int, :term, :hup], time_to_clean_up, () => {
    saving.save(out, pbm.file_size(plan.roll.width, plan.roll.length), add => {
      add(pbm.header(plan.roll.width, plan.roll.length))
      report = job.print_roll(plan, design, clogged, paper => {
        if not tasks.yield_now() { fail io.error(out, :canceled) }
        paper.draw_band(add)
      })
    })
  })

  // This one came too late to stop the save.
  if received is some(signal) { Signals.exit_with_signal(signal) }
  report else panic("a save that succeeds has run its closure")
}

spec fn is_asked_for(options: Options, roll: Roll, dead: NozzleSet) -> Bool {
  roll.width == options.width and roll.length == options.length and every nozzle: Nozzle {
    dead.has(nozzle) == nozzle_list.is_listed_in(options.dead, nozzle)
  }
}

fn run(options: Options) -> job.Report fails Failure {
  // The job is planned for the roll that was asked for, and for just the nozzles in the lists.
  claim before Plan.new(roll, dead) { is_asked_for(options, roll, dead) }
  claim before job.print_roll(plan, _, clogged, _) {
    is_asked_for(options, plan.roll, plan.dead) and every nozzle: Nozzle {
      clogged.has(nozzle) == nozzle_list.is_listed_in(options.clogged, nozzle)
    }
  }

  // A nozzle that's in any --dead list is never fired.
  claim before Printer.sweep(orders) {
    every nozzle: Nozzle {
      if nozzle_list.is_listed_in(options.dead, nozzle) { orders.turns[nozzle] == 0 }
    }
  }

  // The report is that of the one roll that was printed.
  claim if succeeds {
    job.print_roll.calls.size == 1 and job.print_roll returned result
  }

  // A job is refused only when it has no plan, and then nothing has been printed or saved.
  claim if fails Failure { problem: :refused, .. } {
    Plan.new failed _ and job.print_roll never called and saving.save never called
  }

  design = Frozen.of(Design(read_design(options.pattern), options.drop))
  roll = Roll { width: options.width, length: options.length }
  plan = Plan(roll, nozzle_list.union(options.dead)) catch e {
    fail Failure { problem: :refused, message: "the job is refused: {e}" }
  }

  clogged = nozzle_list.union(options.clogged)
  report = match options.out {
    none => job.print_roll(plan, design, clogged, _ => {})
    some(out) => {
      if io.is_same_file(out.path(), options.pattern.path()) {
        fail Failure { problem: :bad_input, message: "--out would overwrite the pattern" }
      }

      print_and_save(plan, design, clogged, out.path())
    }
  } catch io.Error(e) {
    fail Failure { problem: :lost_output, message: "the picture wasn't saved: {e}" }
  }

  io.with_stdout(add => add(report.text())) catch e {
    fail Failure { problem: :lost_output, message: "the report is incomplete: {e}" }
  }

  report
}

fn main() -> u8 {
  // Once a job has started, the exit code is only 0 if it ends with a perfect roll.
  claim if result == 0 {
    run never failed and every run(_) returned report { report.is_perfect() }
  }

  options = cli.read<Options>("wallpaper") catch e { return cli.report(e) }
  report = run(options) catch e {
    return io.report(e.problem.exit_code, "wallpaper: {system.unquoted_line(e.message)}")
  }

  if report.is_perfect() { 0 } else { spoiled_exit_code }
}

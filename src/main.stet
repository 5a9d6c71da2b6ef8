// The `wallpaper` command. Only this module prints.
import cli
import io
import sockets { Signals }
import system
import ./design { Design }
import ./device { Printer }
import ./head { Length, Nozzle, NozzleSet, Roll, Width }
import ./job
import ./nozzle_list { NozzleList }
import ./pattern { Pattern }
import ./pattern_file
import ./pbm
import ./plan { Plan }
import ./saving
import ./stopping { Stopped }
import ./tiling
import ./wall as walls { Strips, Wall }

const default_length = 118_700
const default_gap = 150

// Prints a repeating pattern on a simulated wallpaper printer, and reports what landed.
data Options {
  pattern: cli.File,          // one repeat of the design, as a PBM picture
  width: Width = 6260,        // the dots across the roll
  length: Length?,            // the rows along a plain roll, 118700 by default
  drop: Size = 0,             // set each repeat this many rows lower than the one to its left
  wall: Wall?,                // print strips that cover a wall of so many dots, as in 47244x28350
  overlap: Size?,             // the dots that a wall's neighbouring strips share, 0 by default
  gap: Size?,                 // the blank rows between a wall's strips, 150 by default
  dead: List<NozzleList>,     // the dead nozzles, from 0 to 251, as in 3,17,40-45
  weak: List<NozzleList>,     // weak nozzles, which are rested if a sound teammate can cover
  clogged: List<NozzleList>,  // more dead nozzles, which the driver isn't told about
  out: cli.File?,             // save what landed as a PBM picture
}
  where wall is none or length is none, "--length can't be used with --wall",
    wall is not none or overlap is none, "--overlap needs --wall",
    wall is not none or gap is none, "--gap needs --wall"

Options is cli.Cli {
  pattern as "PATTERN",
  width as "--width DOTS",
  length as "--length ROWS",
  drop as "--drop ROWS",
  wall as "--wall WIDTHxHEIGHT",
  overlap as "--overlap DOTS",
  gap as "--gap ROWS",
  dead as "--dead LIST",
  weak as "--weak LIST",
  clogged as "--clogged LIST"
}

table Problem | exit_code: u8 {
  bad_input   | 2
  lost_output | 3
  refused     | 4
}

const spoiled_exit_code: u8 = 1

data Failure { problem: Problem, message: Text }

fn read_pattern(file: cli.File) -> Pattern fails Failure | Stopped {
  claim if fails Failure { problem, .. } { problem is :bad_input }

  pattern_file.load(file.path()) catch e {
    message = match e {
      io.Error(reason) => "{reason}"
      pbm.Damage(damage) => "\"{file.text()}\": {damage.message}"
      Stopped(stopped) => fail stopped
    }

    fail Failure { problem: :bad_input, message }
  }
}

// The picture is written as the rows come, and only replaces `out` once it's whole.
fn print_and_save(plan: Plan, design: Frozen<Design>, clogged: NozzleSet, out: Path) -> job.Report {
  var report: job.Report? = none
  saving.save(out, pbm.file_size(plan.roll.width, plan.roll.length), add => {
    add(pbm.header(plan.roll.width, plan.roll.length))
    report = job.print_roll(plan, design, clogged, paper => {
      stopping.check()
      paper.draw_band(add)
    })
  })

  report else panic("a save that succeeds has run its closure")
}

// This is none for a plain roll.
fn strips_for(options: Options) -> Strips? fails Failure {
  claim if succeeds { are_strips_for(options, result) }
  claim if fails Failure { problem, .. } { problem is :bad_input }

  wall = try options.wall
  Strips(wall, options.width, options.overlap else 0, options.gap else default_gap) catch e {
    message: Text = match e {
      :overlap_too_wide =>
        "--overlap must be 0 to {options.width - 1}, which is less than the width"
      :roll_too_long => "--wall would need a roll of over 2^56 rows, with this --overlap and --gap"
    }

    fail Failure { problem: :bad_input, message }
  }
}

spec fn are_strips_for(options: Options, chosen: Strips?) -> Bool {
  strips = chosen else return options.wall is none
  options.wall == strips.wall
    and strips.roll.width == options.width
    and strips.overlap == (options.overlap else 0)
    and strips.gap == (options.gap else 150)
}

spec fn is_asked_for(options: Options, roll: Roll, dead: NozzleSet, weak: NozzleSet) -> Bool {
  roll.width == options.width and is_length_for(options, roll.length) and every nozzle: Nozzle {
    dead.has(nozzle) == nozzle_list.is_listed_in(options.dead, nozzle)
      and weak.has(nozzle) == nozzle_list.is_listed_in(options.weak, nozzle)
  }
}

spec fn is_length_for(options: Options, length: Int) -> Bool {
  wall = options.wall else return length == (options.length else 118_700)
  any count: Int {
    walls.is_fewest(count, wall, options.width, options.overlap else 0)
      and length == walls.rows_for(count, wall, options.gap else 150)
  }
}

fn run(options: Options) -> job.Report fails Failure | Stopped {
  // The job is planned for the roll that was asked for, and for just the nozzles in the lists.
  claim before Plan.new(roll, dead, weak) { is_asked_for(options, roll, dead, weak) }
  claim before job.print_roll(plan, _, clogged, _) {
    is_asked_for(options, plan.roll, plan.dead, plan.weak) and every nozzle: Nozzle {
      clogged.has(nozzle) == nozzle_list.is_listed_in(options.clogged, nozzle)
    }
  }

  // What's printed is the pattern that was read, with the drop and on the wall that were asked for.
  claim before job.print_roll(plan, design, _, _) {
    are_strips_for(options, design.strips)
      and (if design.strips is some(strips) { plan.roll == strips.roll })
      and any read_pattern(_) returned pattern {
        every x: Size, y: Int {
          design.tiling.has_dot(x, y) == tiling.has_dropped_dot(pattern, options.drop, x, y)
        }
      }
  }

  // A nozzle that's in any --dead list is never fired.
  claim before Printer.sweep(orders) {
    every nozzle: Nozzle {
      if nozzle_list.is_listed_in(options.dead, nozzle) { orders.turns[nozzle] == 0 }
    }
  }

  // The report is that of the one roll that was printed.
  claim if succeeds {
    job.print_roll.calls.size == 1 and job.print_roll returned result
  }

  // A job is refused only when it has no plan, and then nothing has been printed or saved.
  claim if fails Failure { problem: :refused, .. } {
    Plan.new failed _ and job.print_roll never called and saving.save never called
  }

  strips = strips_for(options)
  design = Frozen.of(Design(read_pattern(options.pattern), options.drop, strips))
  roll = strips?.roll else Roll { width: options.width, length: options.length else default_length }
  plan = Plan(roll, nozzle_list.union(options.dead), nozzle_list.union(options.weak)) catch e {
    fail Failure { problem: :refused, message: "the job is refused: {e}" }
  }

  clogged = nozzle_list.union(options.clogged)
  match options.out {
    none => job.print_roll(plan, design, clogged, _ => {})
    some(out) => {
      if io.is_same_file(out.path(), options.pattern.path()) {
        fail Failure { problem: :bad_input, message: "--out would overwrite the pattern" }
      }

      print_and_save(plan, design, clogged, out.path())
    }
  } catch io.Error(e) {
    fail not_saved(e)
  }
}

fn not_saved(reason: io.Error) -> Failure {
  Failure { problem: :lost_output, message: "the picture wasn't saved: {reason}" }
}

// With a picture to save, a signal fails the job at whatever stage it's in, and the program then
// ends by that signal. With none there's nothing to clean up, so the signal ends it at once.
fn run_until_signal(options: Options) -> job.Report fails Failure {
  out = options.out else return run(options) catch Stopped(_) { panic("no signal is caught") }
  var report: job.Report? = none, failure: Failure? = none
  received = stopping.watch(() => {
    {
      report = run(options)
    } catch e {
      if e is Failure(reason) { failure = reason }
    }
  })

  // The signal can be the cause of any failure, as when it also ends whatever pipes the pattern in.
  if received is some(signal) {
    Signals.exit_with_signal(signal)
    failure = not_saved(io.error(out.path(), :canceled))
  }

  // A signal that came after the swap leaves the report to be printed.
  report else fail (failure else panic("only a signal stops a job"))
}

fn run_and_report(options: Options) -> job.Report fails Failure {
  report = run_until_signal(options)
  io.with_stdout(add => add(report.text(shows_rested: not options.weak.is_empty()))) catch e {
    fail Failure { problem: :lost_output, message: "the report is incomplete: {e}" }
  }

  report
}

pub fn main() -> u8 {
  // Once a job has started, the exit code is only 0 if it ends with a perfect roll.
  claim if result == 0 {
    run never failed and every run(_) returned report { report.is_perfect() }
  }

  options = cli.read<Options>("wallpaper", reject_repeats: true) catch e { return cli.report(e) }
  report = run_and_report(options) catch e {
    return io.report(e.problem.exit_code, "wallpaper: {system.unquoted_line(e.message)}")
  }

  if report.is_perfect() { 0 } else { spoiled_exit_code }
}

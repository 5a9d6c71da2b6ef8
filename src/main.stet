// The `wallpaper` command. Only this module prints.
import cli
import io
import sockets { Signals }
import system
import ./design { Design }
import ./device { Printer }
import ./failure as failures { Failure }
import ./head { Nozzle, NozzleSet }
import ./job
import ./nozzle_list
import ./options { Options }
import ./pattern { Pattern }
import ./pattern_file
import ./pbm
import ./plan { Plan }
import ./saving
import ./stopping { Stopped }
import ./tiling

fn read_pattern(file: cli.File) -> Pattern fails Failure | Stopped {
  claim if fails Failure { problem, .. } { problem is :bad_input }

  pattern_file.load(file.path()) catch e {
    message = match e {
      io.Error(reason) => "{reason}"
      pbm.Damage(damage) => "\"{file.text()}\": {damage.message}"
      Stopped(stopped) => fail stopped
    }

    fail Failure { problem: :bad_input, message }
  }
}

// The picture is written as the rows come, and only replaces `out` once it's whole.
fn print_and_save(plan: Plan, design: Frozen<Design>, clogged: NozzleSet, out: Path) -> job.Report {
  var report: job.Report? = none
  saving.save(out, pbm.file_size(plan.roll.width, plan.roll.length), add => {
    add(pbm.header(plan.roll.width, plan.roll.length))
    report = job.print_roll(plan, design, clogged, paper => {
      stopping.check()
      paper.draw_band(add)
    })
  })

  report else panic("a save that succeeds has run its closure")
}

fn run(options: Options) -> job.Report fails Failure | Stopped {
  // The job is planned for the roll that was asked for, and for just the nozzles in the lists.
  claim before Plan.new(roll, dead, weak) { options.asks_for_plan(roll, dead, weak) }
  claim before job.print_roll(plan, _, clogged, _) {
    options.asks_for_plan(plan.roll, plan.dead, plan.weak) and every nozzle: Nozzle {
      clogged.has(nozzle) == nozzle_list.is_listed_in(options.clogged, nozzle)
    }
  }

  // What's printed is the pattern that was read, with the drop and on the wall that were asked for.
  claim before job.print_roll(plan, design, _, _) {
    options.asks_for_strips(design.strips)
      and (if design.strips is some(strips) { plan.roll == strips.roll })
      and any read_pattern(_) returned pattern {
        every x: Size, y: Int {
          design.tiling.has_dot(x, y) == tiling.has_dropped_dot(pattern, options.drop, x, y)
        }
      }
  }

  // A nozzle that's in any --dead list is never fired.
  claim before Printer.sweep(orders) {
    every nozzle: Nozzle {
      if nozzle_list.is_listed_in(options.dead, nozzle) { orders.turns[nozzle] == 0 }
    }
  }

  // The report is that of the one roll that was printed.
  claim if succeeds {
    job.print_roll.calls.size == 1 and job.print_roll returned result
  }

  // A job is refused only when it has no plan, and then nothing has been printed or saved.
  claim if fails Failure { problem: :refused, .. } {
    Plan.new failed _ and job.print_roll never called and saving.save never called
  }

  strips = options.strips()
  design = Frozen.of(Design(read_pattern(options.pattern), options.drop, strips))
  roll = strips?.roll else options.plain_roll()
  plan = Plan(roll, nozzle_list.union(options.dead), options.weak_nozzles()) catch e {
    fail Failure { problem: :refused, message: "the job is refused: {e}" }
  }

  clogged = nozzle_list.union(options.clogged)
  match options.out {
    none => job.print_roll(plan, design, clogged, _ => {})
    some(out) => {
      if io.is_same_file(out.path(), options.pattern.path()) {
        fail Failure { problem: :bad_input, message: "--out would overwrite the pattern" }
      }

      print_and_save(plan, design, clogged, out.path())
    }
  } catch io.Error(e) {
    fail not_saved(e)
  }
}

fn not_saved(reason: io.Error) -> Failure {
  Failure { problem: :lost_output, message: "the picture wasn't saved: {reason}" }
}

type Outcome = finished(job.Report) | failed(Failure) | stopped

fn outcome_of(options: Options) -> Outcome {
  Outcome.finished(run(options)) catch e {
    match e {
      Failure(failure) => :failed(failure)
      Stopped(_) => :stopped
    }
  }
}

// With a picture to save, a signal fails the job at whatever stage it's in, and the program then
// ends by that signal. With none there's nothing to clean up, so the signal ends it at once.
// This is the outer of the two watches that ./stopping describes.
fn run_until_signal(options: Options) -> job.Report fails Failure {
  out = options.out else return run(options) catch Stopped(_) { panic("no signal is caught") }
  (outcome, received) = stopping.watch(() => outcome_of(options))
  if received is some(signal) { Signals.exit_with_signal(signal) }
  match outcome {
    // A signal that came after the swap leaves the report to be printed.
    :finished(report) => report
    // A signal can be the cause of any failure, as when it also ends whatever pipes the pattern in.
    :failed(_) | :stopped if received is not none => fail not_saved(io.error(out.path(), :canceled))
    :failed(failure) => fail failure
    :stopped => panic("only a signal stops a job")
  }
}

fn run_and_report(options: Options) -> job.Report fails Failure {
  report = run_until_signal(options)
  io.with_stdout(add => add(report.text())) catch e {
    fail Failure { problem: :lost_output, message: "the report is incomplete: {e}" }
  }

  report
}

pub fn main() -> u8 {
  // Once a job has started, the exit code is only 0 if it ends with a perfect roll.
  claim if result == 0 {
    run never failed and every run(_) returned report { report.is_perfect() }
  }

  options = cli.read<Options>("wallpaper", reject_repeats: true) catch e { return cli.report(e) }
  report = run_and_report(options) catch e {
    return io.report(e.problem.exit_code, "wallpaper: {system.unquoted_line(e.message)}")
  }

  if report.is_perfect() { 0 } else { failures.spoiled_exit_code }
}

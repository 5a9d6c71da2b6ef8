// Runs the driver on the simulated printer, and reports what landed.
import ./design { Design }
import ./device { Printer }
import ./driver { Driver }
import ./head { Nozzle, NozzleSet, Roll, Tally }
import ./inspector { Findings, Inspector }
import ./paper { Paper }
import ./plan { Plan }
import ./simulator { Mishaps, Simulator }
import ./stopping { Stopped }
import ./wall { Strips }
import ./weave

pub data Report {
  roll: Roll,
  strips: Strips? = none,
  passes: Int,
  rested: NozzleSet? = none,  // This is none if the job had no list of weak nozzles.
  wanted: Tally,              // The dots that the design has on the whole roll.
  findings: Findings,
  mishaps: Mishaps,
}

// `clogged` nozzles are dead too, but only the printer knows it. `take_band` sees the paper as each
// band of it is finished, and the band is then forgotten.
pub fn print_roll<E>(
  plan: Plan,
  design: Frozen<Design>,
  clogged: NozzleSet,
  take_band: fn(Paper) fails E,
) -> Report fails E | Stopped {
  // A dead nozzle is never fired, in any pass.
  claim before Printer.sweep(orders) { driver.spares(orders, plan.dead) }

  // Nor is one that the report counts as rested.
  claim before Printer.sweep(orders) { driver.spares(orders, plan.rested()) }
  claim if succeeds {
    result.rested == if plan.weak is none { none } else { some(plan.rested()) }
  }

  // The printer gets each of the job's passes, in order, with the paper in place for it.
  claim before Simulator.sweep(printer, orders) {
    pass = Simulator.sweep.calls.size
    driver.is_pass(orders, plan, pass) and printer.fed == pass * weave.advance
  }

  claim if succeeds {
    Simulator.sweep.calls.size == result.passes == weave.pass_count(plan.roll.length)
  }

  // The printer knows of every nozzle that gives no ink.
  claim before Simulator.new(_, blocked, _) {
    every nozzle: Nozzle {
      blocked.has(nozzle) == (plan.dead.has(nozzle) or clogged.has(nozzle))
    }
  }

  // The report tells what really landed.
  claim if succeeds {
    any final_report(printer, _, _, _) returned report {
      report == result
        and report.roll == plan.roll
        and printer.paper.design == design
        and is_true_of(report, printer)
    }
  }

  roll = plan.roll
  blocked = NozzleSet.where_true(nozzle => plan.dead.has(nozzle) or clogged.has(nozzle))
  var printer = Simulator(roll, blocked, design), inspection = Inspector(roll, design)
  var head_driver = Driver(plan), passes = 0
  while not head_driver.is_done() {
    invariant head_driver.plan == plan and passes <= weave.pass_count(roll.length)
    invariant head_driver.pass == passes == Simulator.sweep.calls.size
    invariant printer.fed == passes * weave.advance and not printer.has_finished_band()
    invariant printer.paper.roll == roll and printer.paper.design == design
    invariant has_kept_up(inspection, printer.paper)

    with Printer = edit printer { head_driver.print_pass() }
    passes += 1

    // Only one pass in twenty finishes a band, and it's quicker to ask than to call.
    if printer.has_finished_band() { unload(edit printer, edit inspection, take_band) }
  }

  final_report(printer, inspection, passes, plan.weak.map(_ => plan.rested()))
}

fn unload<E>(edit printer: Simulator, edit inspection: Inspector, take_band: fn(Paper) fails E)
    fails E {
  proved require has_kept_up(inspection, printer.paper)

  claim if succeeds {
    has_kept_up(inspection, printer.paper) and not printer.has_finished_band()
  }

  claim printer.fed == old printer.fed and printer.mishaps == old printer.mishaps
  claim printer.paper.roll == old printer.paper.roll
    and printer.paper.design == old printer.paper.design
  claim printer.paper.has_rest_of(old printer.paper)

  printer.unload(paper => {
    inspection.check_next_band(paper)
    take_band(paper)
  })
}

// The whole roll has come out, and the report has just its flaws and the printer's mishaps.
spec fn is_true_of(report: Report, printer: Simulator) -> Bool {
  paper = printer.paper
  report.roll == paper.roll
    and report.strips == paper.design.strips
    and report.wanted == paper.design.dots_down_to(paper.roll.width, paper.roll.length)
    and paper.first_row == paper.roll.length
    and report.findings.missing == paper.gone.missing
    and report.findings.stray == paper.gone.stray
    and report.mishaps == printer.mishaps
}

// The inspector has seen each row that's gone, and no other.
spec fn has_kept_up(inspection: Inspector, paper: Paper) -> Bool {
  inspection.roll == paper.roll
    and inspection.design == paper.design
    and inspection.findings.rows == paper.first_row
    and inspection.findings.missing == paper.gone.missing
    and inspection.findings.stray == paper.gone.stray
}

fn final_report(
  printer: Simulator,
  inspection: Inspector,
  passes: Int,
  rested: NozzleSet?,
) -> Report {
  proved require has_kept_up(inspection, printer.paper),
    printer.paper.first_row == printer.paper.roll.length

  claim if succeeds {
    is_true_of(result, printer) and result.passes == passes and result.rested == rested
  }

  (roll, design) = (printer.paper.roll, printer.paper.design)
  Report {
    roll,
    strips: design.strips,
    passes,
    rested,
    wanted: design.count_on(roll),
    findings: inspection.findings,
    mishaps: printer.mishaps,
  }
}

pub fn Report.is_perfect(self) -> Bool {
  claim result
    == (@findings.missing == 0
      and @findings.stray == 0
      and @mishaps.doubled == 0
      and @mishaps.spilled == 0
      and @mishaps.misfired == 0)

  // This names only what isn't a count of faults, so a count that's added later has to be 0 too.
  claim if result {
    (rows, first_flaw) = (@findings.rows, @findings.first_flaw)
    @findings == Findings { rows, first_flaw } and @mishaps == Mishaps {}
  }

  @findings.missing == 0 and @findings.stray == 0 and @mishaps == Mishaps {}
}

pub fn Report.text(self) -> Text {
  var text = "roll: {@roll.width.with_commas()} dots wide, {@roll.length.with_commas()} long\n"
  if @strips is some(strips) {
    (width, height) = (strips.wall.width, strips.wall.height)
    text.add("wall: {width.with_commas()} dots wide, {height.with_commas()} high\n")
    text.add("strips: {strips.count.with_commas()}\n")
  }

  text.add("passes: {@passes.with_commas()}\n")
  if @rested is some(rested) { text.add("weak nozzles rested: {rested.list().size}\n") }

  counts = [
    ("dots in the pattern", @wanted),
    ("dots landed in place", @wanted - @findings.missing),
    ("dots missing", @findings.missing),
    ("stray dots", @findings.stray),
    ("drops on top of another", @mishaps.doubled),
    ("drops off the paper", @mishaps.spilled),
    ("dead nozzle firings", @mishaps.misfired),
  ]

  for (label, count) in counts { text.add("{label}: {count.text().with_commas()}\n") }
  if @findings.first_flaw is some(flaw) { text.add("first flaw: row {flaw.row}, x {flaw.x}\n") }
  text.add(if @is_perfect() { "result: perfect\n" } else { "result: spoiled\n" })
  text
}

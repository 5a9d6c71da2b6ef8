// Runs the driver on the simulated printer, and reports what landed.
import ./device { Printer }
import ./driver { Driver }
import ./head { NozzleSet, Roll }
import ./inspector { Findings, Inspector }
import ./paper { Paper }
import ./pattern { Pattern }
import ./plan { Plan }
import ./simulator { Mishaps, Simulator }
import ./weave

pub data Report { roll: Roll, passes: Int, findings: Findings, mishaps: Mishaps }

// `clogged` nozzles are dead too, but only the printer knows it. `take_band` sees the paper as each
// band of it is finished, and the band is then forgotten.
pub fn print_roll<E>(
  plan: Plan,
  design: Frozen<Pattern>,
  clogged: NozzleSet,
  take_band: fn(Paper) fails E,
) -> Report fails E {
  // A dead nozzle is never fired, in any pass.
  claim before Printer.sweep(orders) { driver.spares(orders, plan.dead) }

  // The printer gets each of the job's passes, in order, with the paper in place for it.
  claim before Simulator.sweep(printer, orders) {
    pass = Simulator.sweep.calls.size
    driver.is_pass(orders, plan, pass) and printer.fed == pass * weave.advance
  }

  claim if succeeds {
    Simulator.sweep.calls.size == result.passes == weave.pass_count(plan.roll.length)
  }

  roll = plan.roll
  blocked = NozzleSet.where_true(nozzle => plan.dead.has(nozzle) or clogged.has(nozzle))
  var printer = Simulator(roll, blocked, design), inspection = Inspector(roll, design)
  var head_driver = Driver(plan), passes = 0
  while not head_driver.is_done() {
    invariant head_driver.plan == plan and passes <= weave.pass_count(roll.length)
    invariant head_driver.pass == passes == Simulator.sweep.calls.size
    invariant printer.fed == passes * weave.advance

    with Printer = edit printer { head_driver.print_pass() }
    passes += 1
    printer.unload(paper => {
      inspection.check_next_band(paper)
      take_band(paper)
    })
  }

  findings = inspection.findings()
  if findings.rows != roll.length { panic("the driver left paper under the head") }
  Report { roll, passes, findings, mishaps: printer.mishaps }
}

pub fn Report.is_perfect(self) -> Bool {
  claim result
    == (@findings.missing == 0
      and @findings.stray == 0
      and @mishaps.doubled == 0
      and @mishaps.spilled == 0
      and @mishaps.misfired == 0)

  // This names only what isn't a count of faults, so a count that's added later has to be 0 too.
  claim if result {
    (rows, wanted, first_flaw) = (@findings.rows, @findings.wanted, @findings.first_flaw)
    @findings == Findings { rows, wanted, first_flaw } and @mishaps == Mishaps {}
  }

  @findings.missing == 0 and @findings.stray == 0 and @mishaps == Mishaps {}
}

pub fn Report.text(self) -> Text {
  var text = "roll: {@roll.width.with_commas()} dots wide, {@roll.length.with_commas()} long\n"
  counts = [
    ("passes", @passes),
    ("dots in the pattern", @findings.wanted),
    ("dots landed in place", @findings.wanted - @findings.missing),
    ("dots missing", @findings.missing),
    ("stray dots", @findings.stray),
    ("drops on top of another", @mishaps.doubled),
    ("drops off the paper", @mishaps.spilled),
    ("dead nozzle firings", @mishaps.misfired),
  ]

  for (label, count) in counts { text.add("{label}: {count.with_commas()}\n") }
  if @findings.first_flaw is some(flaw) { text.add("first flaw: row {flaw.row}, x {flaw.x}\n") }
  text.add(if @is_perfect() { "result: perfect\n" } else { "result: spoiled\n" })
  text
}

// Helpers for the tests that run the real main on a simulated machine. Those are filed by subject,
// in the .tests files named rolls, nozzle_faults, options, pattern_file, pictures and main.
import server/scenarios { CommandResult, main_host }
import ./main

pub fn with_tool(scene: fn()) {
  scenarios.run(
    main.main,
    autostart: false,
    files: [
      ("solid.pbm", "P1\n1 1\n1\n"),
      ("steps.pbm", "P1\n# Steps\n3 2\n1 1 0\n0 0 1\n"),
      ("wedge.pbm", "P1\n3 2\n110\n100\n"),
      ("sprig.pbm", "P1\n5 3\n11101\n00100\n10000\n"),
      ("cut.pbm", "P1 3 2 110"),
    ],
    scene,
  )
}

// The numbers that a job should report. Only clogs can spoil a roll, and they only lose dots.
pub data Expected {
  roll: (Int, Int),
  wall: (Int, Int)? = none,
  strips: Int? = none,
  passes: Int,
  rested: Int? = none,
  dots: Int,
  loss: Loss? = none,
}

// How many dots the clogs lost, and where the first belonged.
pub data Loss { dots: Int, row: Int, x: Int }

// All that such a job prints, and its exit code. This shares no code with the program's report.
pub fn Expected.output(self) -> CommandResult {
  lost = @loss?.dots else 0
  var stdout = "roll: {@roll.0.with_commas()} dots wide, {@roll.1.with_commas()} long\n"
  if @wall is some((width, height)) {
    stdout.add("wall: {width.with_commas()} dots wide, {height.with_commas()} high\n")
  }

  if @strips is some(count) { stdout.add("strips: {count.with_commas()}\n") }
  stdout.add("passes: {@passes.with_commas()}\n")
  if @rested is some(count) { stdout.add("weak nozzles rested: {count}\n") }
  stdout.add("""
    dots in the pattern: {@dots.with_commas()}
    dots landed in place: {(@dots - lost).with_commas()}
    dots missing: {lost.with_commas()}
    stray dots: 0
    drops on top of another: 0
    drops off the paper: 0
    dead nozzle firings: {lost.with_commas()}

    """)

  loss = @loss else return CommandResult { stdout: stdout + "result: perfect\n" }
  stdout.add("first flaw: row {loss.row}, x {loss.x}\nresult: spoiled\n")
  CommandResult { exit_code: 1, stdout }
}

pub const small_job = "steps.pbm --width 10 --length 4"
pub const small_report = Expected { roll: (10, 4), passes: 20, dots: 20 }

// The fake disk keeps a removed file, with no real name, until its folder is next synced.
pub fn all_files() -> Map<Text, List<u8>> {
  var files = main_host().edit_disk(disk => copy disk.files)
  files.retain((name, _) => not name.starts_with("\u{0}"))
  files
}

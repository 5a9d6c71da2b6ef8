// The command line, and the job that it asks for. The comments on `Options` are its `--help`.
import cli
import ./failure { Failure }
import ./head { Length, Nozzle, NozzleSet, Roll, Width }
import ./nozzle_list { NozzleList }
import ./plan
import ./wall as walls { Strips, Wall }

const default_length = 118_700
const default_gap = 150

// Prints a repeating pattern on a simulated wallpaper printer, and reports what landed.
pub data Options {
  pattern: cli.File,          // one repeat of the design, as a PBM picture
  width: Width = 6260,        // the dots across the roll
  length: Length?,            // the rows along a plain roll, 118700 by default
  drop: Size = 0,             // set each repeat this many rows lower than the one to its left
  wall: Wall?,                // print strips that cover a wall of so many dots, as in 47244x28350
  overlap: Size?,             // the dots that a wall's neighbouring strips share, 0 by default
  gap: Size?,                 // the blank rows between a wall's strips, 150 by default
  dead: List<NozzleList>,     // the dead nozzles, from 0 to 251, as in 3,17,40-45
  weak: List<NozzleList>,     // weak nozzles, which are rested if a sound teammate can cover
  clogged: List<NozzleList>,  // more dead nozzles, which the driver isn't told about
  out: cli.File?,             // save what landed as a PBM picture
}
  where wall is none or length is none, "--length can't be used with --wall",
    wall is not none or overlap is none, "--overlap needs --wall",
    wall is not none or gap is none, "--gap needs --wall"

pub Options is cli.Cli {
  pattern as "PATTERN",
  width as "--width DOTS",
  length as "--length ROWS",
  drop as "--drop ROWS",
  wall as "--wall WIDTHxHEIGHT",
  overlap as "--overlap DOTS",
  gap as "--gap ROWS",
  dead as "--dead LIST",
  weak as "--weak LIST",
  clogged as "--clogged LIST"
}

// This is none for a plain roll.
pub fn Options.strips(self) -> Strips? fails Failure {
  claim if succeeds { @asks_for_strips(result) }
  claim if fails Failure { problem, .. } { problem is :bad_input }

  wall = try @wall
  Strips(wall, @width, @overlap else 0, @gap else default_gap) catch e {
    message: Text = match e {
      :overlap_too_wide => "--overlap must be 0 to {@width - 1}, which is less than the width"
      :roll_too_long => "--wall would need a roll of over 2^56 rows, with this --overlap and --gap"
    }

    fail Failure { problem: :bad_input, message }
  }
}

pub fn Options.plain_roll(self) -> Roll {
  Roll { width: @width, length: @length else default_length }
}

// An empty --weak isn't the same as none, since it gives the report a line.
pub fn Options.weak_nozzles(self) -> NozzleSet? {
  if @weak.is_empty() { none } else { nozzle_list.union(@weak) }
}

pub spec fn Options.asks_for_strips(self, chosen: Strips?) -> Bool {
  strips = chosen else return @wall is none
  @wall == strips.wall
    and strips.roll.width == @width
    and strips.overlap == (@overlap else 0)
    and strips.gap == (@gap else 150)
}

pub spec fn Options.asks_for_plan(self, roll: Roll, dead: NozzleSet, weak: NozzleSet?) -> Bool {
  roll.width == @width
    and @asks_for_length(roll.length)
    and (weak is none) == @weak.is_empty()
    and every nozzle: Nozzle {
      dead.has(nozzle) == nozzle_list.is_listed_in(@dead, nozzle)
        and plan.is_weak(weak, nozzle) == nozzle_list.is_listed_in(@weak, nozzle)
    }
}

spec fn Options.asks_for_length(self, length: Int) -> Bool {
  wall = @wall else return length == (@length else 118_700)
  any count: Int {
    walls.is_fewest(count, wall, @width, @overlap else 0)
      and length == walls.rows_for(count, wall, @gap else 150)
  }
}

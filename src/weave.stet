// Which nozzles cross each row, and when each column is over a dot.
//
// The paper advances 63 rows after each pass, and the nozzles are 5 rows apart. Those numbers share
// no factor, so the passes fill each other's gaps. Every row is crossed by a *team* of four nozzles
// that are 63 apart, each in a different pass. Since 63 is odd they're in four different columns,
// so a team outlives the loss of any three columns.
import ./head { Column, Delay, Direction, Length, Nozzle, Width }

pub const advance = 63
pub const team_size = head.nozzle_count / advance

// 38 * pitch is 1 modulo `advance`, so multiplying by it undoes the pitch.
const pitch_inverse = 38

// A team has the number of its first nozzle.
pub type Team = Int where 0 <= it < advance
pub type Seat = Int where 0 <= it < team_size

pub fn team_of(nozzle: Nozzle) -> Team { nozzle % advance }

pub fn member(team: Team, seat: Seat) -> Nozzle { team + seat * advance }

pub fn team_for_row(row: Size) -> Team { (row + head.span) % advance * pitch_inverse % advance }

pub fn first_row_of(team: Team) -> Size {
  claim result < advance and team_for_row(result) == team
  claim every row: Size {
    if team_for_row(row) == team { result <= row }
  }

  row_under(0, member(team, 0)).floor_mod(advance)
}

// The row that a nozzle is over in a pass. The head hangs over the roll's ends in the first and
// last passes, so it may not be on the paper. In pass 0, the last nozzle is over row 0.
pub fn row_under(pass: Size, nozzle: Nozzle) -> Int {
  pass * advance + nozzle * head.pitch - head.span
}

// The passes go on for as long as the first nozzle hasn't left the roll's end.
pub fn pass_count(length: Length) -> Size {
  claim row_under(result - 1, 0) < length <= row_under(result, 0)

  (length + head.span).ceil_div(advance)
}

// The pass in which a nozzle crosses a row that belongs to its team.
pub spec fn crossing_pass(row: Int, nozzle: Int) -> Int {
  (row + head.span - nozzle * head.pitch) / advance
}

// Each nozzle of a row's team crosses it in one of the job's passes, even at the roll's ends.
pub proof fn team_crosses_its_row(length: Length, row: Size, nozzle: Nozzle) {
  require row < length, team_of(nozzle) == team_for_row(row)

  claim 0 <= crossing_pass(row, nozzle) < pass_count(length)
  claim row_under(crossing_pass(row, nozzle), nozzle) == row
}

// No other nozzle ever crosses it, and none crosses it twice.
pub proof fn only_its_team_crosses_a_row(row: Size, pass: Size, nozzle: Nozzle) {
  require row_under(pass, nozzle) == row

  claim team_of(nozzle) == team_for_row(row)
  claim pass == crossing_pass(row, nozzle)
}

// The head prints in both directions, so it never makes an empty trip back.
pub fn direction_of(pass: Size) -> Direction {
  if pass % 2 == 0 { :rightward } else { :leftward }
}

// How many ticks a column trails the leading one by, and so has to wait before it fires.
pub fn delay(direction: Direction, column: Column) -> Delay {
  // After that wait, the column is over each dot as it plays it.
  claim every width: Width, x: Size {
    if x < width {
      head.x_at(width, direction, column, head.firing_tick(width, direction, result, x)) == x
    }
  }

  match direction {
    :rightward => head.stagger - head.column_offset(column)
    :leftward => head.column_offset(column)
  }
}

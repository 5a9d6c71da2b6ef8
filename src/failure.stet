// The ways in which the command can end badly, and their exit codes.
pub const spoiled_exit_code: u8 = 1

pub table Problem | exit_code: u8 {
  bad_input       | 2
  lost_output     | 3
  refused         | 4
}

pub data Failure { problem: Problem, message: Text }

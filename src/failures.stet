// The words and the exit code for each failure in SPEC.md's table.
import io
import ./farm_list { Fault }
import ./input { ReadError }
import ./refusals { Shortfall }

const usage_line = `usage: roster [--start "Ddd HH:MM"] [--closed FROM-TO]... [--refill N] [--lend FARM,FARM,N]... [FILE]`

pub type Failure =
  | usage
  | not_read(ReadError)
  | bad_list(Fault)
  | unknown_farm(name: Text)
  | no_water
  | too_short(name: Text, Shortfall)
  | not_written(io.Error)

// Writes one line to standard error, and returns the exit code. It writes the bytes as they are,
// since `io.report` would escape some characters of a farm's name.
pub fn report(failure: Failure) -> u8 {
  (exit_code, words) = describe(failure)
  _ = Stderr.write("roster: {words}\n")  // If this fails, only the exit code is left to tell.
  exit_code
}

fn describe(failure: Failure) -> (u8, Text) {
  match failure {
    :usage => (2, usage_line)
    :not_read(:missing_file(error)) => (3, "missing file: {error}")
    :not_read(:unreadable(error)) => (3, "cannot read: {error}")
    :bad_list(:malformed(line_number)) => (4, "line {line_number}: malformed")
    :bad_list(:duplicate(line_number)) => (4, "line {line_number}: duplicate")
    :bad_list(:too_many_farms(line_number)) => (4, "line {line_number}: too many farms")
    :bad_list(:no_farms) => (4, "no farms")
    :unknown_farm(name) => (4, "unknown farm: {name}")
    :no_water => (5, "no water")
    :too_short(name, shortfall) => (5, "too short: {name}{cause(shortfall)}")
    :not_written(error) => (1, "cannot write: {error}")
  }
}

table cause(shortfall: Shortfall) -> Str {
  :share_within_drain                   => ""
  :whole_turn_lent or :turn_within_fill => ", after loans"
  :lines_within_fill                    => ", split by a closure"
}

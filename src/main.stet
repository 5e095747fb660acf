// roster: divides a canal's week among farms. See SPEC.md.
must only panic explicitly

import io
import ./farm_list { Fault, NamedFarm }
import ./input { ReadError, read_farms }
import ./loans { UnknownFarm }
import ./options
import ./refusals { Refusal, Shortfall }
import ./roster
import ./schedule { make_roster }

const usage_line = `usage: roster [--start "Ddd HH:MM"] [--closed FROM-TO]... [--refill N] [--lend FARM,FARM,N]... [FILE]`

fn main() -> u8 {
  // All that's ever printed is the roster for the farms that were read, with the start, closures
  // and loans that were asked for. So a mistake in the input, or a refusal, never gives part of
  // one.
  claim never uses Stdout except [io.write_stdout]
  claim io.write_stdout.calls.size <= 1
  claim before read_farms(file) {
    last options.read returned some(asked) and file == asked.file
  }

  claim before make_roster(listed, terms) {
    last options.read returned some(given)
      and terms == given.terms
      and last read_farms returned listed
  }

  claim before io.write_stdout(output) {
    last make_roster returned text and last roster.format returned text and output == text.bytes
  }

  // Water reaches every farm on a roster: one of its lines is longer than its fill.
  claim before roster.format(listed, _, lines) {
    lines.size == listed.size and every at, named in listed {
      any line in lines[at] { line.length > named.farm.fill }
    }
  }

  // No name on a roster begins as a spreadsheet's formula does.
  claim before roster.format(listed, _, _) {
    every named in listed { named.name.get(0) is not some('=' | '+' | '-' | '@') }
  }

  // Once the farms have been read, only an unknown farm, R4 or R6 can withhold their roster.
  claim after read_farms(_) returned _ { make_roster failed _ or io.write_stdout called }

  // It exits with 0 exactly when the whole roster was written, and otherwise reports one failure.
  claim (result == 0) == io.write_stdout returned _
  claim never uses Log except [report]
  claim report.calls.size == if result == 0 { 0 } else { 1 }

  asked = options.read() else return report(2, usage_line)

  farms = read_farms(asked.file) catch e {
    return match e {
      ReadError.missing_file(error) => report(3, "missing file: {error}")
      ReadError.unreadable(error) => report(3, "cannot read: {error}")
      Fault(fault) => report(4, describe(fault))
    }
  }

  output = make_roster(farms, asked.terms) catch e {
    return match e {
      UnknownFarm(unknown) => report(4, "unknown farm: {unknown.name}")
      Refusal(refusal) => report(5, describe_refusal(refusal, farms))
    }
  }

  io.write_stdout(output) catch e { return report(1, "cannot write: {e}") }

  0
}

fn describe(fault: Fault) -> Text {
  match fault {
    :malformed(line_number) => "line {line_number}: malformed"
    :duplicate(line_number) => "line {line_number}: duplicate"
    :too_many_farms(line_number) => "line {line_number}: too many farms"
    :no_farms => "no farms"
  }
}

fn describe_refusal(refusal: Refusal, farms: [NamedFarm]) -> Text {
  require if refusal is :too_short(place, _) { 0 <= place < farms.size }

  match refusal {
    :no_water => "no water"
    :too_short(place, shortfall) => "too short: {farms[place].name}{cause(shortfall)}"
  }
}

table cause(shortfall: Shortfall) -> Str {
  :share_within_drain                   => ""
  :whole_turn_lent or :turn_within_fill => ", after loans"
  :lines_within_fill                    => ", split by a closure"
}

// Writes the bytes as they are, since `io.report` would escape some characters of a farm's name.
fn report(exit_code: u8, message: Str) -> u8 {
  _ = Stderr.write("roster: {message}\n")  // If this fails, only the exit code is left to tell.
  exit_code
}

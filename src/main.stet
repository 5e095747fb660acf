// roster: divides a canal's week among farms. See SPEC.md.
must only panic explicitly

import io
import ./failures { report }
import ./farm_list { Fault }
import ./input { ReadError, read_farms }
import ./loans { UnknownFarm }
import ./options
import ./refusals { Refusal }
import ./roster
import ./schedule { make_roster }

fn main() -> u8 {
  // It exits with 0 exactly when the whole roster was written, and otherwise reports one failure.
  claim (result == 0) == io.write_stdout returned _
  claim report.calls.size == if result == 0 { 0 } else { 1 }
  claim io.write_stdout.calls.size <= 1

  // Once the farms have been read, only an unknown farm, R4 or R6 can withhold their roster.
  claim after read_farms(_) returned _ { make_roster failed _ or io.write_stdout called }

  asked = options.read() else return report(:usage)

  farms = read_farms(asked.file) catch e {
    return match e {
      ReadError(error) => report(:not_read(error))
      Fault(fault) => report(:bad_list(fault))
    }
  }

  output = make_roster(farms, asked.terms) catch e {
    return match e {
      UnknownFarm(unknown) => report(:unknown_farm(unknown.name))
      Refusal.no_water => report(:no_water)
      Refusal.too_short(place, shortfall) => report(:too_short(farms[place].name, shortfall))
    }
  }

  io.write_stdout(output) catch error { return report(:not_written(error)) }

  0
}

// Water reaches every farm on a roster: one of its lines is longer than its fill.
claim before roster.format(listed, _, lines) {
  lines.size == listed.size and every at, named in listed {
    any line in lines[at] { line.length > named.farm.fill }
  }
}

// No name on a roster begins as a spreadsheet's formula does.
claim before roster.format(listed, _, _) {
  every named in listed { named.name.get(0) is not some('=' | '+' | '-' | '@') }
}

// All that's ever printed is the roster for the farms that were read, on the terms that were asked
// for. So a mistake in the input, or a refusal, never gives part of one.
claim never uses Stdout except [io.write_stdout]
claim never uses Log except [report]

claim before read_farms(file) {
  last options.read returned some(asked) and file == asked.file
}

claim before make_roster(listed, terms) {
  last read_farms returned listed
    and last options.read returned some(asked)
    and terms == asked.terms
}

claim before io.write_stdout(output) {
  last make_roster returned text and last roster.format returned text and output == text.bytes
}

// Reads the command line.
import ./closures { Closure }
import ./loans { NamedLoan }
import ./schedule { Terms }
import ./week { Minutes }

const default_start: week.Time = 6 * 60  // Mon 06:00

pub data Options {
  terms: Terms,
  file: Path?,  // Without one, the list comes from standard input.
}

// What the next argument has to be, after an option.
type AwaitedValue = start | closure | refill | loan

// Returns none if the command line has any mistake. It's read by hand because std/cli would accept
// more than the spec does, such as --help, -- and --start=….
pub fn read() -> Options? {
  var start: week.Time? = none, refill: Minutes? = none, file: Path? = none
  var closed = List<Closure>(), lent = List<NamedLoan>(), awaited: AwaitedValue? = none
  for arg in Env.args() {
    if awaited.take() is some(value) {
      match value {
        :start => start = try week.parse(arg)
        :closure => closed.push(try closures.parse(arg))
        :refill => refill = try week.parse_minutes(arg)
        :loan => lent.push(try loans.parse(arg.exact_bytes()))
      }
    } else if arg == "--start" and start is none {
      awaited = :start
    } else if arg == "--closed" {
      awaited = :closure
    } else if arg == "--refill" and refill is none {
      awaited = :refill
    } else if arg == "--lend" {
      awaited = :loan
    } else if not arg.starts_with("-") and file is none {
      file = "{arg}"
    } else {
      return none
    }
  }

  if awaited is not none { return none }
  terms = Terms { start: start else default_start, closed, refill: refill else 0, loans: lent }
  Options { terms, file }
}

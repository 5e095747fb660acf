// Reads the list of farms, and finds the first thing that's wrong with it.
import ./names { as_compared, is_name, name_key, parse_name }
import ./rows { Row, Splitter }
import ./turns { Area, Farm, max_farms }
import ./week

const header: List<Text> = ["farm", "acres", "fill", "drain"]

pub data NamedFarm { name: Text, farm: Farm }

pub type Fault =
  | malformed(line_number: Int)
  | duplicate(line_number: Int)
  | too_many_farms(line_number: Int)
  | no_farms

// Takes the input in pieces, which may be cut anywhere.
pub type Parser {
  splitter: Splitter,
  has_header: Bool = false,
  farms: List<NamedFarm> = [],
  keys: List<Text> = [],  // Each farm's `name_key`, so that it's only worked out once.
  fault: Fault? = none,
}
  // However many lines there are, at most 1000 farms are held, each with a short name.
  claim @farms.size <= 1000 and every named in @farms { named.name.size <= 240 }
  claim has_unique_names(@farms) and every named in @farms { is_name(named.name.bytes) }
  claim @keys.size == @farms.size
    and every i, key in @keys { key.bytes == as_compared(@farms[i].name) }

pub fn Parser.new() -> Parser { Parser { splitter: Splitter.new() } }

// A fault is kept for `finish`, so that the caller reads on: "cannot read" outranks it.
pub fn Parser.add(edit self, piece: [u8]) {
  // The first fault is kept, and nothing later in this piece or another clears or replaces it.
  claim if Parser.add_byte failed _ { @fault is not none }
  claim before Parser.add_byte(_, _) { Parser.add_byte never failed }
  claim if old @fault is not none { @fault == old @fault }

  // Short of a fault, every byte is passed on, once and in order.
  claim if @fault is none { Parser.add_byte.calls.size == piece.size }
  claim before Parser.add_byte(_, byte) { piece.get(Parser.add_byte.calls.size) == byte }

  if @fault is not none { return }
  for byte in piece {
    @add_byte(byte) catch fault {
      @fault = fault
      return
    }
  }
}

// Returns the farms in watering order, or fails with the first Fault.
pub fn Parser.finish(take self) -> List<NamedFarm> {
  claim if succeeds { 1 <= result.size <= 1000 and has_unique_names(result) }
  claim if succeeds {
    every named in result { is_name(named.name.bytes) }
  }

  claim if old @fault is some(first) { fails Fault(reported) and reported == first }

  // A last row with no line ending counts like any other, and the list is just what the rows made.
  claim if succeeds { Splitter.finish returned _ and Parser.add_row never failed }
  claim after Splitter.finish returned some(row) { Parser.add_row(row: row) called }
  claim if succeeds and Parser.add_row never called { result == old @farms }
  claim if succeeds {
    every Parser.add_row(parser, _) returned _ { result == parser.farms }
  }

  if @fault is some(fault) { fail fault }
  last = @splitter.finish() catch e { fail Fault.malformed(e.line_number) }
  if last is some(row) { @add_row(row) }
  if @farms.is_empty() { fail Fault.no_farms }
  @farms
}

fn Parser.add_byte(edit self, byte: u8) {
  // No row is passed over, and nor is its fault.
  claim Splitter.add(byte: byte) called
  claim after Splitter.add returned some(row) { Parser.add_row(row: row) called }
  claim fails == (Splitter.add failed _ or Parser.add_row failed _)

  ended = @splitter.add(byte) catch e { fail Fault.malformed(e.line_number) }
  if ended is some(row) { @add_row(row) }
}

fn Parser.add_row(edit self, row: Row) {
  spec before = old @farms
  claim if succeeds { @has_header }

  // The first row is malformed unless it's exactly the header.
  claim if not old @has_header {
    if row.fields == ["farm".bytes, "acres".bytes, "fill".bytes, "drain".bytes] {
      succeeds and @farms == before
    } else {
      fails Fault.malformed(line) and line == row.line_number
    }
  }

  // After the header, each row becomes the next farm, or fails with the first fault that applies.
  claim if old @has_header {
    match parse_farm(row.fields) {
      none => fails Fault.malformed(line) and line == row.line_number
      some(next) if any other in before { as_compared(other.name) == as_compared(next.name) } =>
        fails Fault.duplicate(line) and line == row.line_number
      some(_) if before.size == 1000 => fails Fault.too_many_farms(line) and line == row.line_number
      some(next) => succeeds and @farms == before + [next]
    }
  }

  if not @has_header {
    if not is_header(row.fields) { fail Fault.malformed(row.line_number) }
    @has_header = true
    return
  }

  named = parse_farm(row.fields) else fail Fault.malformed(row.line_number)
  key = name_key(named.name)
  if @keys.has(key) { fail Fault.duplicate(row.line_number) }
  if @farms.size == max_farms { fail Fault.too_many_farms(row.line_number) }
  @farms.push(named)
  @keys.push(key)
}

fn is_header(fields: [List<u8>]) -> Bool { fields == header.map(word => copy word.bytes) }

fn parse_farm(fields: [List<u8>]) -> NamedFarm? {
  // A row is a farm exactly when it has four fields, each in the spec's form and within its limits.
  claim (result is not none)
    == (fields.size == 4
      and is_name(fields[0])
      and is_acres(fields[1])
      and is_minutes(fields[2])
      and is_minutes(fields[3]))

  // Each value is the one that was written in its column (R3).
  claim if result is some(named) {
    named.name.bytes == fields[0]
      and named.farm.area == hundredths_in(fields[1])
      and named.farm.fill == value_of_digits(fields[2], 10)
      and named.farm.drain == value_of_digits(fields[3], 10)
  }

  [name, acres, fill, drain] = fields else return none
  NamedFarm {
    name: try parse_name(name),
    farm: Farm {
      area: try parse_area(acres),
      fill: try week.parse_minutes(fill),
      drain: try week.parse_minutes(drain),
    },
  }
}

// Reads acres, such as "2.5", as hundredths (R3).
fn parse_area(field: [u8]) -> Area? {
  (whole, decimals) = field.cut('.')
  acres = try whole.parse_digits(10)
  hundredths = if decimals is some(digits) { try parse_hundredths(digits) } else { 0 }
  Area.of(try (try acres.checked_mul(100)).checked_add(hundredths))
}

fn parse_hundredths(digits: [u8]) -> Int? {
  number = try digits.parse_digits(10)
  match digits.size {
    1 => number * 10
    2 => number
    else => none
  }
}

// The rest is SPEC.md's wording, for the claims.

// R2.
spec fn has_unique_names(farms: [NamedFarm]) -> Bool {
  every i in 0..farms.size {
    every j in 0..i { as_compared(farms[i].name) != as_compared(farms[j].name) }
  }
}

spec fn is_acres(field: [u8]) -> Bool {
  (whole, decimals) = field.cut('.')
  if decimals is some(digits) and not (is_digits(digits) and digits.size <= 2) { return false }
  is_digits(whole) and 1 <= hundredths_in(field) <= 9_999_999
}

spec fn hundredths_in(acres: [u8]) -> Int {
  (whole, some(decimals)) = acres.cut('.') else return 100 * value_of_digits(acres, 10)
  100 * value_of_digits(whole, 10)
    + value_of_digits(decimals, 10) * if decimals.size == 1 { 10 } else { 1 }
}

spec fn is_minutes(field: [u8]) -> Bool {
  is_digits(field) and value_of_digits(field, 10) <= 10_079
}

spec fn is_digits(field: [u8]) -> Bool {
  field.size > 0 and every byte in field { '0' <= byte <= '9' }
}

// Splits the input into rows of fields (R1).
//
// A valid line can be of any length, since spaces and leading zeros have no limit. So this takes a
// byte at a time and drops that padding as it goes, and its memory doesn't grow with the input.

const max_fields = 4
const max_field_bytes = 240  // The longest valid field is a name of 60 four-byte code points.
const byte_order_mark: [u8] = "\u{feff}"

// A line that isn't blank. Its fields have no spaces around them.
pub data Row { line_number: Int, fields: List<List<u8>> }

// A line that can't be valid, whatever follows.
pub data Malformed { line_number: Int }

pub type Splitter {
  bytes_read: Int = 0,
  line_number: Int = 1,
  fields: List<List<u8>> = [],  // Those of this line that a comma has ended.
  field: List<u8> = [],
  is_after_cr: Bool = false,
}
  // However long a line is, at most five short fields of it are held.
  claim @field.size <= 240
  claim @fields.size <= 4 and every ended in @fields { ended.size <= 240 }

pub fn Splitter.new() -> Splitter { Splitter {} }

// Returns the row that this byte ends, if any. Don't use the Splitter again once it has failed.
pub fn Splitter.add(edit self, byte: u8) -> Row? {
  @bytes_read += 1
  if @is_after_cr and byte != '\n' { @reject() }
  @is_after_cr = byte == '\r'

  match byte {
    '\n' => return @end_line()
    '\r' => {}
    ',' => @end_field()
    ' ' => @add_space()
    else => @add_content(byte)
  }

  none
}

// Returns the last row, if it had no line ending.
pub fn Splitter.finish(edit self) -> Row? {
  if @is_after_cr { @reject() }
  @end_line()
}

// A space that doesn't fit is dropped. Either it's trailing, or the content after it is rejected.
fn Splitter.add_space(edit self) {
  if 0 < @field.size < max_field_bytes { @field.push(' ') }
}

fn Splitter.add_content(edit self, byte: u8) {
  // The first field is a name, where zeros matter.
  is_after_leading_zero = not @fields.is_empty() and @field == "0".bytes and byte.is_digit()
  if is_after_leading_zero { @field.clear() }

  if @field.size == max_field_bytes { @reject() }
  @field.push(byte)
  if @bytes_read == byte_order_mark.size and @field == byte_order_mark { @field.clear() }
}

fn Splitter.end_field(edit self) {
  if @fields.size == max_fields { @reject() }
  @fields.push(copy @field.trim_chars(" "))
  @field.clear()
}

fn Splitter.end_line(edit self) -> Row? {
  var row: Row? = none
  if not @fields.is_empty() or not @field.is_empty() {
    @end_field()
    row = Row { line_number: @line_number, fields: replace(edit @fields, []) }
  }

  @line_number += 1
  row
}

fn Splitter.reject(self) -> never { fail Malformed { line_number: @line_number } }

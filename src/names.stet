// What a farm may be called, in the list or in a loan, and when two names are duplicates.

const max_name_code_points = 60
const formula_signs = ascii_set("=+-@")  // A spreadsheet may run a cell that begins with one.

// Returns the name if a farm could have it. `field` is what lies between commas. The list drops the
// spaces around its fields (R1), so no farm's name has a space at either end.
pub fn parse_name(field: [u8]) -> Str? {
  name = try field.utf8()
  if field.any(byte => byte is 0x00..=0x1f | 0x7f | '"') { return none }
  if field.starts_with(" ") or field.ends_with(" ") { return none }
  if field.first() is some(first) and formula_signs.has(first) { return none }
  if 1 <= name.char_count() <= max_name_code_points { name } else { none }
}

// Two names are duplicates if they have the same key (R2).
pub fn name_key(name: Str) -> Text { name.replace("\u{a0}", " ").trim_chars(" ") }

// The rest is SPEC.md's wording, for the claims.

// R2: every no-break space is read as a space, and spaces at either end are dropped.
pub spec fn as_compared(name: Str) -> [u8] {
  name.bytes.replace([0xc2, 0xa0], [' ']).trim_chars(" ")
}

pub spec fn is_name(field: [u8]) -> Bool {
  field.utf8() is not none
    and 1 <= field.char_count() <= 60
    and field[0] != ' '
    and field[field.size - 1] != ' '
    and field[0] is not '=' | '+' | '-' | '@'
    and every byte in field { byte >= 32 and byte != 127 and byte != '"' }
}

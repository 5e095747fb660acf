// Minutes that one farm lends to another (R11).
import ./farm_list { parse_minutes, parse_name }
import ./turns { Minutes }

// A loan as the command line gives it.
pub data NamedLoan { lender: Text, borrower: Text, minutes: Minutes }

// Reads "Ali,Chand,120".
pub fn parse(value: [u8]) -> NamedLoan? {
  [lender, borrower, minutes] = value.split(',').list() else return none
  if lender == borrower { return none }

  NamedLoan {
    lender: try parse_party(lender),
    borrower: try parse_party(borrower),
    minutes: try parse_minutes(minutes),
  }
}

// The list drops the spaces around a name, so no farm's has any.
fn parse_party(field: [u8]) -> Str? {
  if field.starts_with(" ") or field.ends_with(" ") { none } else { parse_name(field) }
}

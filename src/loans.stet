// Minutes that one farm lends to another (R11).
import ./farm_list { NamedFarm, parse_minutes, parse_name }
import ./turns { Farm, Minutes, Turn }

// A loan as the command line gives it.
pub data NamedLoan { lender: Text, borrower: Text, minutes: Minutes }

// The lender and the borrower are places in the list of farms.
pub data Loan { lender: Size, borrower: Size, minutes: Minutes }

pub data UnknownFarm { name: Text }

// The place of a farm that has lent more than it can spare.
pub data Overlent { place: Int }

// Reads "Ali,Chand,120".
pub fn parse(value: [u8]) -> NamedLoan? {
  [lender, borrower, minutes] = value.split(',').list() else return none
  if lender == borrower { return none }

  NamedLoan {
    lender: try parse_party(lender),
    borrower: try parse_party(borrower),
    minutes: try parse_minutes(minutes),
  }
}

// The list drops the spaces around a name, so no farm's has any.
fn parse_party(field: [u8]) -> Str? {
  if field.starts_with(" ") or field.ends_with(" ") { none } else { parse_name(field) }
}

// Finds each loan's farms in the list, or fails with the first name that isn't there.
pub fn find_farms(loans: [NamedLoan], farms: [NamedFarm]) -> List<Loan> {
  var found = List<Loan>()
  for loan in loans {
    lender = place_of(loan.lender, farms)
    borrower = place_of(loan.borrower, farms)
    found.push(Loan { lender, borrower, minutes: loan.minutes })
  }

  found
}

fn place_of(name: Str, farms: [NamedFarm]) -> Size {
  farms.find_where(named => named.name == name) else fail UnknownFarm { name }
}

// Returns the turns with all the loans counted, or fails with Overlent (R6).
pub fn apply(loans: [Loan], farms: [Farm], planned: [Turn]) -> List<Turn> {
  var turns = copy planned
  for loan in loans {
    turns[loan.lender].length -= loan.minutes
    turns[loan.borrower].length += loan.minutes
  }

  if turns.find_where(turn => turn.length <= 0) is some(place) { fail Overlent { place } }

  // A turn has to outlast its fill too. See the open question in NOTES.md.
  for place, farm in farms {
    if turns[place].length <= farm.fill { fail Overlent { place } }
  }

  turns
}

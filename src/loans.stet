// Minutes that one farm lends to another (R11).
import ./farm_list { NamedFarm }
import ./names { parse_name }
import ./turns { Turn }
import ./week { Minutes }

// A loan as the command line gives it.
pub data NamedLoan { lender: Text, borrower: Text, minutes: Minutes }

// The lender and the borrower are places in the list of farms.
pub data Loan { lender: Size, borrower: Size, minutes: Minutes }

pub data UnknownFarm { name: Text }

// Reads "Ali,Chand,120".
pub fn parse(value: [u8]) -> NamedLoan? {
  [lender, borrower, minutes] = value.split(',').list() else return none
  if lender == borrower { return none }

  NamedLoan {
    lender: try parse_name(lender),
    borrower: try parse_name(borrower),
    minutes: try week.parse_minutes(minutes),
  }
}

// Finds each loan's farms in the list, or fails with the first name that isn't there.
pub fn find_farms(loans: [NamedLoan], farms: [NamedFarm]) -> List<Loan> {
  claim succeeds == every loan in loans { are_both_listed(loan, farms) }

  // Each loan is kept, between the farms that it names and for the minutes that it gives.
  claim if succeeds {
    result.size == loans.size and every i, loan in result {
      loan.lender < farms.size
        and loan.borrower < farms.size
        and farms[loan.lender].name == loans[i].lender
        and farms[loan.borrower].name == loans[i].borrower
        and loan.minutes == loans[i].minutes
    }
  }

  claim if fails UnknownFarm(unknown) {
    any at, loan in loans {
      not is_listed(unknown.name, farms)
        and unknown.name
          == (if is_listed(loan.lender, farms) { loan.borrower } else { loan.lender })
        and every i in 0..at { are_both_listed(loans[i], farms) }
    }
  }

  var found = List<Loan>()
  for loan in loans {
    lender = place_of(loan.lender, farms)
    borrower = place_of(loan.borrower, farms)
    found.push(Loan { lender, borrower, minutes: loan.minutes })
  }

  found
}

fn place_of(name: Str, farms: [NamedFarm]) -> Size {
  farms.find_where(named => named.name == name) else fail UnknownFarm { name }
}

// Returns the turns with all the loans counted. A farm that lends too much is left with a length of
// zero or less, which R6 then refuses.
pub fn apply(loans: [Loan], planned: [Turn]) -> List<Turn> {
  proved require every turn in planned { 1 <= turn.length <= 10080 }
  proved require every loan in loans { loan.lender < planned.size and loan.borrower < planned.size }

  // R7 and P7: each turn gains what its farm borrows and loses what it lends, and no share changes.
  claim result.size == planned.size and every i, turn in result {
    turn.share == planned[i].share and turn.length == length_after(loans, planned, i)
  }

  // No minute is made or lost.
  claim result.sum(turn => turn.length) == planned.sum(turn => turn.length)

  var turns = copy planned
  for at, loan in loans {
    invariant every i, turn in turns {
      turn.share == planned[i].share and turn.length == length_after(loans[..at], planned, i)
    }

    turns[loan.lender].length -= loan.minutes
    turns[loan.borrower].length += loan.minutes
  }

  turns
}

spec fn is_listed(name: Str, farms: [NamedFarm]) -> Bool {
  any named in farms { named.name == name }
}

spec fn are_both_listed(loan: NamedLoan, farms: [NamedFarm]) -> Bool {
  is_listed(loan.lender, farms) and is_listed(loan.borrower, farms)
}

// R7: the planned turn, plus all that its farm borrows, less all that it lends.
spec fn length_after(loans: [Loan], planned: [Turn], place: Int) -> Int {
  require 0 <= place < planned.size

  planned[place].length
    + loans.sum(loan => if loan.borrower == place { loan.minutes } else { 0 })
    - loans.sum(loan => if loan.lender == place { loan.minutes } else { 0 })
}

// P7: whatever the other loans, one more changes just two turns, by its minutes, and no share.
pub proof fn a_loan_changes_two_turns(others: [Loan], loan: Loan, all: [Loan], planned: [Turn]) {
  require all == others + [loan], loan.lender != loan.borrower
  require every turn in planned { 1 <= turn.length <= 10080 }
  require every each in all { each.lender < planned.size and each.borrower < planned.size }

  spec before = apply(others, planned)
  spec after = apply(all, planned)
  claim after[loan.lender].length == before[loan.lender].length - loan.minutes
  claim after[loan.borrower].length == before[loan.borrower].length + loan.minutes
  claim every i, turn in after {
    turn.share == before[i].share and (i == loan.lender or i == loan.borrower or turn == before[i])
  }
}

// R11: the order of the loans doesn't matter. These lengths are all that `apply` changes.
pub proof fn order_is_ignored(loans: [Loan], reordered: [Loan], planned: [Turn], place: Int) {
  require is_permutation(loans, reordered), 0 <= place < planned.size
  claim length_after(loans, planned, place) == length_after(reordered, planned, place)
}

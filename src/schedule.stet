// Takes every step from a list of farms to its roster.
import ./closures { Closure, open_minutes }
import ./farm_list { NamedFarm }
import ./loans { NamedLoan, UnknownFarm, find_farms }
import ./refusals { Refusal, check_lending, check_lines, check_turns }
import ./roster
import ./stretches { lay_out }
import ./turns { max_farms, plan }
import ./week { Minutes }

// All that shapes a roster, apart from the farms.
pub data Terms { start: week.Time, closed: List<Closure>, refill: Minutes, loans: List<NamedLoan> }

// Returns the roster as it's printed, or fails with an UnknownFarm or a Refusal.
pub fn make_roster(listed: [NamedFarm], terms: Terms) -> Text {
  proved require 1 <= listed.size <= max_farms

  // It fails as the first step that fails does, in SPEC.md's order. If none does, it gives the
  // roster for just these farms and terms, so each step's own claims hold of what's printed.
  claim {
    unnamed = listed.map(named => named.farm)
    minutes = open_minutes(terms.start, terms.closed, terms.refill)
    if find_farms(terms.loans, listed) fails UnknownFarm(unknown) {
      fails UnknownFarm(unknown)
    } else if plan(unnamed, minutes.size) fails Refusal(refusal) {
      fails Refusal(refusal)
    } else {
      lent = loans.apply(find_farms(terms.loans, listed), plan(unnamed, minutes.size))
      if check_lending(lent) fails Refusal(refusal) {
        fails Refusal(refusal)
      } else if check_turns(unnamed, lent) fails Refusal(refusal) {
        fails Refusal(refusal)
      } else if check_lines(unnamed, lay_out(minutes, lent)) fails Refusal(refusal) {
        fails Refusal(refusal)
      } else {
        succeeds and result == roster.format(listed, lent, lay_out(minutes, lent))
      }
    }
  }

  agreed = find_farms(terms.loans, listed)
  farms = listed.map(named => named.farm)
  open = open_minutes(terms.start, terms.closed, terms.refill)

  // R4 and R6's first test are part of `plan`, since they're judged without the loans.
  planned = plan(farms, open.size)

  with_loans = loans.apply(agreed, planned)
  check_lending(with_loans)
  check_turns(farms, with_loans)

  layout = lay_out(open, with_loans)
  check_lines(farms, layout)

  roster.format(listed, with_loans, layout)
}

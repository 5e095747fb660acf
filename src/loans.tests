import ./turns { Farm, plan }

fn named(lender: Str, borrower: Str, minutes: Minutes) -> NamedLoan {
  NamedLoan { lender, borrower, minutes }
}

expect parse("Ali,Chand,120") == named("Ali", "Chand", 120)
expect parse("Gul  Khan,2,0") == named("Gul  Khan", "2", 0)
expect parse("Gul  Khan,-2,0") is none

test "a loan has three parts, with no spaces around them" {
  expect parse(each("", "A", "A,B", "A,5", "A,B,5,", ",A,B,5", "A,B,C,5", "A;B;5")) is none
  expect parse(each(" A,B,5", "A ,B,5", "A, B,5", "A,B ,5", "A,B, 5", "A,B,5 ", "A,B,5\n")) is none
}

test "a loan's minutes are 0 to 10079" {
  expect parse("A,B,{"0".repeat(each(0, 300))}10079") == named("A", "B", 10079)
  expect parse("A,B,{each("", "10080", "-0", "+1", "1.0", "٥", "18446744073709551617")}") is none
}

test "both names are ones that a farm could have" {
  for good in ["🌾".repeat(60), "\u{a0}'\u{85}", "\u{feff}A"] {
    expect parse("{good},B,5") == named(good, "B", 5)
    expect parse("B,{good},5") == named("B", good, 5)
  }

  for bad in ["", " ", "a".repeat(61), "a\"", "a\t", "a\nb", "\u{7f}"] {
    expect parse("{bad},B,5") is none and parse("B,{bad},5") is none
  }

  expect parse(concat(["A", [0xff], ",B,5"])) is none
    and parse(concat(["A,B", [0xff], ",5"])) is none
}

test "neither name may begin with a formula's sign" {
  sign = each("=", "+", "-", "@")
  expect parse("{sign}A,B,5") is none and parse("A,{sign},5") is none
  expect parse("A{sign},B{sign}2,5") == named("A{sign}", "B{sign}2", 5)
}

test "a farm can't lend to itself, going by the bytes of its name" {
  expect parse(each("Ali,Ali,10", "Ali,Ali,0")) is none
  expect parse(each("Ali,ali,10", "é,e\u{301},10", "1,01,10")) is not none
}

// The spec's first example.
pub const village: List<NamedFarm> = [
  NamedFarm { name: "Ali", farm: Farm { area: 1000, fill: 30, drain: 0 } },
  NamedFarm { name: "Bano", farm: Farm { area: 2000, fill: 20, drain: 0 } },
  NamedFarm { name: "Chand", farm: Farm { area: 3000, fill: 10, drain: 40 } },
]

// Returns the village's turns, whose lengths are 1707, 3373 and 5000 without a loan.
pub fn turns_with(values: [Str]) -> List<Turn> {
  loans = find_farms(values.map(value => parse(value) else panic("not a loan")), village)
  farms = village.map(listed => listed.farm)
  lent = apply(loans, plan(farms, 10080))
  expect lent.map(turn => turn.share) == [1677, 3353, 5030]
  lent
}

fn lengths_with(values: [Str]) -> List<Int> { turns_with(values).map(turn => turn.length) }

expect lengths_with([]) == [1707, 3373, 5000]
expect lengths_with(["Ali,Chand,120"]) == [1587, 3373, 5120]
expect lengths_with(["Ali,Chand,120", "Ali,Chand,120", "Bano,Ali,0"]) == [1467, 3373, 5240]

test "the first unknown name is reported, and a lender comes before its borrower" {
  expect lengths_with(["Dara,Eman,1"]) fails UnknownFarm { name: "Dara" }
  expect lengths_with(["Ali,Bano,9999", "Ali,bano,0", "Dara,Ali,1"]) fails UnknownFarm {
    name: "bano",
  }
}

test "a farm may pass on what it borrows, whichever loan comes first" {
  expect lengths_with(["Ali,Bano,4000", "Chand,Ali,4000"]) == [1707, 7373, 1000]
  expect lengths_with(["Chand,Ali,4000", "Ali,Bano,4000"]) == [1707, 7373, 1000]
  expect lengths_with(["Ali,Bano,10079", "Bano,Chand,10079", "Chand,Ali,10079"])
    == [1707, 3373, 5000]
}

fn named(lender: Str, borrower: Str, minutes: Minutes) -> NamedLoan {
  NamedLoan { lender, borrower, minutes }
}

expect parse("Ali,Chand,120") == named("Ali", "Chand", 120)
expect parse("Gul  Khan,-2,0") == named("Gul  Khan", "-2", 0)

test "a loan has three parts, with no spaces around them" {
  expect parse(each("", "A", "A,B", "A,5", "A,B,5,", ",A,B,5", "A,B,C,5", "A;B;5")) is none
  expect parse(each(" A,B,5", "A ,B,5", "A, B,5", "A,B ,5", "A,B, 5", "A,B,5 ", "A,B,5\n")) is none
}

test "a loan's minutes are 0 to 10079" {
  expect parse("A,B,{"0".repeat(each(0, 300))}10079") == named("A", "B", 10079)
  expect parse("A,B,{each("", "10080", "-0", "+1", "1.0", "٥", "18446744073709551617")}") is none
}

test "both names are ones that a farm could have" {
  for good in ["🌾".repeat(60), "\u{a0}'\u{85}", "\u{feff}A"] {
    expect parse("{good},B,5") == named(good, "B", 5)
    expect parse("B,{good},5") == named("B", good, 5)
  }

  for bad in ["", " ", "a".repeat(61), "a\"", "a\t", "a\nb", "\u{7f}"] {
    expect parse("{bad},B,5") is none and parse("B,{bad},5") is none
  }

  expect parse(concat(["A", [0xff], ",B,5"])) is none
    and parse(concat(["A,B", [0xff], ",5"])) is none
}

test "a farm can't lend to itself, going by the bytes of its name" {
  expect parse(each("Ali,Ali,10", "Ali,Ali,0")) is none
  expect parse(each("Ali,ali,10", "é,e\u{301},10", "1,01,10")) is not none
}

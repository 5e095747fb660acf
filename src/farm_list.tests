const top = "farm,acres,fill,drain\n"

fn parse(input: [u8]) -> List<NamedFarm> {
  var parser = Parser.new()
  parser.add(input)
  parser.finish()
}

fn parse_one(line: Str) -> NamedFarm { parse("{top}{line}")[0] }

fn numbered_farms(count: Int) -> Text { top + List.filled_by(count, i => "F{i},1,0,0\n").join("") }

test "the input may be cut anywhere" {
  input = "\u{feff}\r\n farm , acres,fill,drain \r\n\r\n Bāno  Bi , 002.5 ,030,0\r\nB,1,0,7".bytes
  cut = each(0..=input.size)
  var parser = Parser.new()
  parser.add(input[..cut])
  parser.add(input[cut..])
  expect parser.finish() == [
    NamedFarm { name: "Bāno  Bi", farm: Farm { area: 250, fill: 30, drain: 0 } },
    NamedFarm { name: "B", farm: Farm { area: 100, fill: 0, drain: 7 } },
  ]
}

test "the header has to be exact" {
  line = each(
    "A,1,0,0",
    "Farm,acres,fill,drain",
    "farm,acres,fill",
    "farm,acres,drain,fill",
    "farm,Acres,fill,drain",
    "farm,acres,fill,drain,",
  )
  expect parse("\n{line}\nA,1,0,0\n") fails Fault.malformed(2)
}

test "there has to be a farm" {
  expect parse(each("", "\u{feff}", " \n\r\n", top, "{top}\n \n")) fails Fault.no_farms
}

test "a line has four fields" {
  expect parse_one(each("A", "A,1,0", "A,1,0,0,", "A,1,0,0,0", ",,,")) fails Fault.malformed(2)
}

test "a name has 1 to 60 code points" {
  letter = each("a", "é", "ਖ", "🌾")
  expect parse_one("{letter.repeat(60)} ,1,0,0").name == letter.repeat(60)
  expect parse_one("{letter.repeat(each(0, 61))},1,0,0") fails Fault.malformed(2)
}

test "a name has no double quotes or ASCII control characters" {
  bad = each("\"", "\t", "\u{0}", "\u{1f}", "\u{7f}")
  expect parse_one("a{bad},1,0,0") fails Fault.malformed(2)
  expect parse_one("'\u{85}\u{a0},1,0,0").name == "'\u{85}\u{a0}"
}

test "a name may have a formula's sign anywhere but at its start" {
  sign = each("=", "+", "-", "@")
  expect parse_one("{each("", "  ")}{sign}{each("", "1")},1,0,0") fails Fault.malformed(2)
  for name in ["A{sign}", "A {sign}1", "\u{a0}{sign}1"] {
    expect parse_one("{name},1,0,0").name == name
  }
}

test "a name is UTF-8" {
  // A stray byte, a cut character, an overlong one, a surrogate and one above U+10FFFF.
  names: List<List<u8>> = [
    [0x80],
    [0xe0, 0xa8],
    [0xc0, 0xaf],
    [0xed, 0xa0, 0x80],
    [0xf4, 0x90, 0x80, 0x80],
  ]
  for name in names {
    expect parse(concat([top, name, ",1,0,0"])) fails Fault.malformed(2)
  }
}

test "acres are read as hundredths" {
  for (acres, area) in [
    ("0.01", 1),
    ("0.1", 10),
    ("1.05", 105),
    ("7", 700),
    ("99999.99", 9999999),
  ] {
    expect parse_one("A,{acres},0,0").farm.area == area
  }
}

test "other acres are malformed" {
  for acres in [
    "", "0", "0.00", "100000", "1.", ".5", "1.234", "1.000", "1.2.3", "+1", "-1", "1.-1", "1e2",
    "1 0", "1. 5", "1_0", "١", "92233720368547758.99", "9223372036854775807",
    "18446744073709551617",
  ] {
    expect parse_one("A,{acres},0,0") fails Fault.malformed(2)
  }
}

test "minutes are 0 to 10079" {
  expect parse_one("A,1,10079,010079").farm == Farm { area: 100, fill: 10079, drain: 10079 }
  bad = each("", "10080", "-0", "+1", "1.0", "0 1", "18446744073709551617")
  expect parse_one(each("A,1,{bad},0", "A,1,0,{bad}")) fails Fault.malformed(2)
}

test "apart from their spaces, names are compared byte for byte" {
  expect parse("{top}é,1,0,0\nÉ,1,0,0\ne\u{301},1,0,0\n1,1,0,0\n01,1,0,0").size == 5
  expect parse("{top}A,1,0,0\nB,1,0,0\n A ,2,0,0") fails Fault.duplicate(4)
}

test "a name is a duplicate with either kind of space in it or around it" {
  spaces: List<Text> = ["", "\u{a0}", "\u{a0} \u{a0} "]
  ahead = spaces[each(0..spaces.size)]
  behind = spaces[each(0..spaces.size)]
  pasted = "{ahead}à{each(" ", "\u{a0}")}B{each(" ", "\u{a0}")}à{behind}"
  expect parse("{top}à B à,1,0,0\nZ,1,0,0\n{pasted},2,0,0") fails Fault.duplicate(4)
  expect parse("{top}{pasted},1,0,0\nZ,1,0,0\nà\u{a0}B à,2,0,0") fails Fault.duplicate(4)
}

expect parse("{top}\u{a0},1,0,0\n\u{a0} \u{a0},1,0,0") fails Fault.duplicate(3)

test "other names that look alike are different farms, and each is kept as it was given" {
  names: List<Text> = [
    "\u{a0}A\u{a0}B\u{a0}",
    "AB",
    "A \u{a0}B",
    "A\u{202f}B",
    "A\u{2007}B",
    "A B\u{200b}",
    "A B\u{3000}",
    "\u{391} B",
  ]
  expect parse(top + names.map(name => "{name},1,0,0\n").join("")).map(named => named.name) == names
}

test "the first bad line is the one reported" {
  expect parse("{top}A,1,0,0\nA,1,0,0\nB\r") fails Fault.duplicate(3)
  expect parse("{top}A,1,0,0\nB\nA,1,0,0\n") fails Fault.malformed(3)
  expect parse("{top}A,1,0,0\nA,0,0,0\n") fails Fault.malformed(3)
}

test "a 1001st farm is too many, unless it has an earlier fault" {
  full = numbered_farms(1000)
  expect parse("{full}\n").size == 1000
  expect parse("{full}Z,1,0,0\nbad\n") fails Fault.too_many_farms(1002)
  expect parse("{full}F0,1,0,0\n") fails Fault.duplicate(1002)
  expect parse("{full}Z,0,0,0\n") fails Fault.malformed(1002)
}

test "the first fault stands, wherever the input is cut" {
  input = "{top}A,1,0,0\na,1,0,0\nA,1,0,0\nB\nC,1,0,0\n".bytes
  cut = each(0..=input.size)
  var parser = Parser.new()
  parser.add(input[..cut])
  parser.add(input[cut..])
  expect parser.finish() fails Fault.duplicate(4)
}

test "only blank lines are skipped" {
  line = each("# a comment", "farm,acres,fill,drain", "\u{1a}", "\t", "\u{a0}")
  expect parse("{top}A,1,0,0\n{line}{each("", "\nB,1,0,0\n")}") fails Fault.malformed(3)
  expect parse("{top}#1,1,0,0\nfarm,1,0,0\n").map(named => named.name) == ["#1", "farm"]
}

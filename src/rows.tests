// Shows each row as its line number and its fields, as in "2:a|b".
fn split(input: [u8]) -> List<Text> {
  var splitter = Splitter.new(), found = List<Row>()
  for byte in input {
    if splitter.add(byte) is some(row) { found.push(row) }
  }

  if splitter.finish() is some(row) { found.push(row) }
  found.map(row => "{row.line_number}:{row.fields.join("|".bytes).utf8_lossy()}")
}

test "lines end in LF or CRLF, or in nothing at the end" {
  expect split(each("a,b\nc\n", "a,b\r\nc\r\n", "a,b\r\nc")) == ["1:a|b", "2:c"]
}

test "any other CR is malformed" {
  expect split(each("a\nb\r", "a\nb\rc\n", "a\nb\r\r\n", "a\n\r", "a\nb\r \n")) fails Malformed {
    line_number: 2,
  }
}

test "blank lines are counted and skipped" {
  expect split("\n  \r\na\n \n,\n  ") == ["3:a", "5:|"]
  expect split(each("", "\n", " ", "\u{feff}")).is_empty()
}

test "only spaces around a field are dropped" {
  expect split("  a  b , c,\td\t") == ["1:a  b|c|\td\t"]
}

test "no byte but a space, a comma, CR or LF is special, wherever it is" {
  for number in 0..=255 {
    byte = u8(number)
    if byte is ' ' | ',' | '\r' | '\n' { continue }
    one = [byte].utf8_lossy()
    input = concat([[byte], "\n", [byte], "a", [byte], "a", [byte], ",", [byte], "\n", [byte]])
    expect split(input) == ["1:{one}", "2:{one}a{one}a{one}|{one}", "3:{one}"]
  }
}

test "only a leading byte order mark is dropped" {
  expect split("\u{feff} a\n\u{feff}b") == ["1:a", "2:\u{feff}b"]
  expect split("\u{feff}\u{feff}a") == ["1:\u{feff}a"]
  expect split(" \u{feff}a") == ["1:\u{feff}a"]
  expect split("\n\u{feff}a") == ["2:\u{feff}a"]
}

test "a byte order mark after any amount of padding is kept" {
  expect split("{" ".repeat(each(1..=600))}\u{feff}a") == ["1:\u{feff}a"]
}

test "leading zeros are dropped from numbers, and not from names" {
  expect split("007,000.05,000,00100") == ["1:007|0.05|0|100"]
  expect split("a,0 0,0x") == ["1:a|0 0|0x"]
}

test "padding has no limit" {
  spaces = " ".repeat(1000)
  expect split("{spaces}a{spaces},{"0".repeat(1000)}1{spaces}") == ["1:a|1"]
}

test "a line that's too big to be valid is malformed" {
  longest = "x".repeat(240)
  expect split("{longest}  ,b,c,d") == ["1:{longest}|b|c|d"]
  expect split(
    each("{longest}x", "a{" ".repeat(1000)}b", "a,b,c,d,", "a,b,c,d,e,f")
  ) fails Malformed { line_number: 1 }
}

expect parse("Wed 06:00-Thu 06:00") == :weekly(3240, 4680)
expect parse("Sun 23:59-Mon 00:00") == :weekly(10079, 0)
expect parse("22:00-04:00") == :daily(1320, 240)
expect parse("00:00-23:59") == :daily(0, 1439)

test "a closure can't mix the two forms, or have equal times" {
  expect parse(each("Wed 06:00-07:00", "06:00-Wed 07:00", "Mon 06:00-06:00")) is none
  expect parse(each("Wed 06:00-Wed 06:00", "06:00-06:00", "00:00-00:00")) is none
}

test "anything else isn't a closure" {
  expect parse(each("", "-", "22:00", "22:00-", "-04:00", "Wed 06:00", "Wed-Thu")) is none
  expect parse(each("22:00 -04:00", "22:00- 04:00", " 22:00-04:00", "22:00-04:00 ")) is none
  expect parse(each("Wed 06:00 - Thu 06:00", "22:00–04:00", "22:00--04:00")) is none
  expect parse(each("22:00-24:00", "22:00-4:00", "22:60-04:00", "22:00-04:00-05:00")) is none
}

fn spelled(closure: Closure) -> Text {
  match closure {
    :weekly(from, to) => "{week.format(from)}-{week.format(to)}"
    :daily(from, to) => "{week.format(from)[4..]}-{week.format(to)[4..]}"
  }
}

test "a closure reads back as it's written, unless its times are equal" (closure: Closure) {
  is_empty = match closure {
    :weekly(from, to) => from == to
    :daily(from, to) => from == to
  }

  expect parse(spelled(closure)) == if is_empty { none } else { closure }
}

test "a closure with a part cut out or replaced is read only if it's still exactly a closure" {
  whole = each("Wed 06:00-Thu 06:00", "22:00-04:00")
  for from in 0..=whole.size {
    for to in from..=whole.size {
      for patch in ["", " ", "-", ":", "0", "6", "+", "Mon "] {
        text = "{whole[..from]}{patch}{whole[to..]}"
        if parse(text) is some(parsed) { expect spelled(parsed) == text }
      }
    }
  }
}

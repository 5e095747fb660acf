expect format(0) == "Mon 00:00"
expect format(2067) == "Tue 10:27"
expect format(10079) == "Sun 23:59"

expect later(10079, 1) == 0
expect later(360, 10080) == 360

test "every time reads back as it's written" {
  for time in 0..10080 { expect parse(format(time)) == time }
}

test "the days are in order" {
  for day, name in ["Mon", "Tue", "Wed", "Thu", "Fri", "Sat", "Sun"] {
    expect parse("{name} 00:00") == day * 1440
  }
}

test "anything else isn't a time" {
  expect parse(each("", "Mon", "06:00", "mon 06:00", "Monday 06:00", "Mon 0600")) is none
  expect parse(each(" Mon 06:00", "Mon  06:00", "Mon 06:00 ", "Mon\t06:00")) is none
  expect parse(each("Mon 24:00", "Mon 06:60", "Mon 6:00", "Mon 06:0", "Mon 006:00")) is none
  expect parse(each("Mon +6:00", "Mon -0:00", "Mon 06:00:00", "Mon ٦:00")) is none
}

test "a time with a part cut out or replaced is read only if it's still exactly a time" {
  time = each("Mon 06:00", "Sun 23:59")
  for from in 0..=time.size {
    for to in from..=time.size {
      for patch in ["", " ", ":", "0", "4", "6", "+", "x"] {
        text = "{time[..from]}{patch}{time[to..]}"
        if parse(text) is some(parsed) { expect format(parsed) == text }
      }
    }
  }
}

expect parse("Wed 06:00-Thu 06:00") == :weekly(3240, 4680)
expect parse("Sun 23:59-Mon 00:00") == :weekly(10079, 0)
expect parse("22:00-04:00") == :daily(1320, 240)
expect parse("00:00-23:59") == :daily(0, 1439)

test "a closure can't mix the two forms, or have equal times" {
  expect parse(each("Wed 06:00-07:00", "06:00-Wed 07:00", "Mon 06:00-06:00")) is none
  expect parse(each("Wed 06:00-Wed 06:00", "06:00-06:00", "00:00-00:00")) is none
}

test "anything else isn't a closure" {
  expect parse(each("", "-", "22:00", "22:00-", "-04:00", "Wed 06:00", "Wed-Thu")) is none
  expect parse(each("22:00 -04:00", "22:00- 04:00", " 22:00-04:00", "22:00-04:00 ")) is none
  expect parse(each("Wed 06:00 - Thu 06:00", "22:00–04:00", "22:00--04:00")) is none
  expect parse(each("22:00-24:00", "22:00-4:00", "22:60-04:00", "22:00-04:00-05:00")) is none
}

fn spelled(closure: Closure) -> Text {
  match closure {
    :weekly(from, to) => "{week.format(from)}-{week.format(to)}"
    :daily(from, to) => "{week.format(from)[4..]}-{week.format(to)[4..]}"
  }
}

test "a closure reads back as it's written, unless its times are equal" (closure: Closure) {
  is_empty = match closure {
    :weekly(from, to) => from == to
    :daily(from, to) => from == to
  }

  expect parse(spelled(closure)) == if is_empty { none } else { closure }
}

test "a closure with a part cut out or replaced is read only if it's still exactly a closure" {
  whole = each("Wed 06:00-Thu 06:00", "22:00-04:00")
  for from in 0..=whole.size {
    for to in from..=whole.size {
      for patch in ["", " ", "-", ":", "0", "6", "+", "Mon "] {
        text = "{whole[..from]}{patch}{whole[to..]}"
        if parse(text) is some(parsed) { expect spelled(parsed) == text }
      }
    }
  }
}

fn open_with(texts: [Str], refill: Minutes = 0, start: week.Time = 0) -> List<week.Time> {
  open_minutes(start, texts.map(text => parse(text) else panic("not a closure")), refill)
}

test "without a closure every minute is open, whatever the refill" {
  expect open_with([], each(0, 10079), start: 360) == List.filled_by(10080, i => week.later(360, i))
}

test "a closure includes its first minute, and excludes its end" {
  expect open_with(["Mon 00:02-Sun 23:59"]) == [0, 1, 10079]
  expect open_with(["00:01-00:00"]) == [0, 1440, 2880, 4320, 5760, 7200, 8640]
}

test "the open minutes go round from the start, whether it's open or not" {
  expect open_with(["Mon 00:02-Sun 23:59"], start: 1) == [1, 10079, 0]
  expect open_with(["Mon 00:02-Sun 23:59"], start: 2) == [10079, 0, 1]
}

test "closures may overlap, touch or repeat, in any order" {
  whole = open_with(["Thu 00:00-Fri 00:00"])
  expect open_with(["Thu 06:00-Fri 00:00", "Thu 00:00-Thu 12:00"]) == whole
  expect open_with(["Thu 00:00-Thu 12:00", "Thu 12:00-Fri 00:00"]) == whole
  expect open_with(["Thu 00:00-Fri 00:00", "Thu 01:00-Thu 02:00", "Thu 00:00-Fri 00:00"]) == whole
}

test "a refill runs past the start, and on until it meets its own closure" {
  expect open_with(["Mon 00:05-Sun 23:59"], refill: 4) == [3, 4]
  expect open_with(["Wed 06:00-Wed 06:01"], refill: 10078) == [3239]
  expect open_with(["Wed 06:00-Wed 06:01"], refill: 10079).is_empty()
  expect open_with(["22:00-04:00"], refill: 1079).size == 7
  expect open_with(["22:00-04:00"], refill: each(1080, 1440, 1441, 10079)).is_empty()
}

test "a refill that runs into another closure isn't added to that one's" {
  expect open_with(["Tue 10:00-Tue 11:00", "Tue 11:30-Tue 13:00"], refill: 60)
    == open_with(["Tue 10:00-Tue 14:00"])
}

// Walks from `from` until the clock shows `to`, and then through the refill.
fn strike_out(edit is_open: [Bool], from: Int, to: Int, clock_size: Int, refill: Int) {
  var end = from + 1
  while end % clock_size != to { end += 1 }
  for minute in from..end + refill { is_open[minute % 10080] = false }
}

type FewClosures = List<Closure> where it.size <= 4

test "matches striking out each closure's minutes" (
  start: week.Time,
  closures: FewClosures,
  longest: Minutes,
) {
  refill = longest / each(1, 100)  // A long refill seldom leaves anything open.
  var is_open = List.filled(10080, true)
  for closure in closures {
    match closure {
      :weekly(from, to) => strike_out(edit is_open, from, to, 10080, refill)
      :daily(from, to) => for day in 0..7 {
        strike_out(edit is_open, day * 1440 + from, to, 1440, refill)
      }
    }
  }

  expect open_minutes(start, closures, refill)
    == List.filled_by(10080, i => week.later(start, i)).filter(minute => is_open[minute])
}

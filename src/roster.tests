import ./turns { Farm, plan }

fn roster_of(open: [week.Time], farms: [Farm]) -> Text {
  names = List.filled_by(farms.size, at => NamedFarm { name: "F{at}", farm: farms[at] })
  planned = plan(farms, open.size)
  format(names, planned, lay_out(open, planned))
}

// Reads a printed time without the code that wrote it.
fn minute_of(time: Str) -> Int {
  day = "MonTueWedThuFriSatSun".find_bytes(time[..3]) else panic("not a day")
  hour = time[4..6].to_int() else panic("not an hour")
  minute = time[7..].to_int() else panic("not a minute")
  day / 3 * 1440 + hour * 60 + minute
}

// Walks each printed line from its start to its end, which has to give just the open minutes, in
// order. Each farm's lines have to add up to its share, plus its fill, less its drain.
fn expect_open_minutes_are_covered_once(open: [week.Time], farms: [Farm]) {
  lines = roster_of(open, farms)
  var walked = List<Int>(), owed = List<Int>()
  for line in lines.lines()[1..] {
    [name, from, to, share, length] = line.split(',').list() else panic("not five fields")
    first = minute_of(from)
    if share.to_int() is some(due) {
      owed.push(due + farms[owed.size].fill - farms[owed.size].drain)
    } else {
      // A farm only gets another line after a break.
      expect share == "" and first != (walked[walked.size - 1] + 1) % 10080
    }

    // A line that ends when it starts is the whole week.
    span = (minute_of(to) - first - 1).floor_mod(10080) + 1
    expect name == "F{owed.size - 1}" and length == "{span}"
    for minute in first..first + span { walked.push(minute % 10080) }
    owed[owed.size - 1] -= span
  }

  expect walked == open.map(minute => Int(minute))
  expect owed == List.filled(farms.size, 0)
}

fn expect_week_is_covered_once(start: week.Time, farms: [Farm]) {
  expect_open_minutes_are_covered_once(List.filled_by(10080, i => (start + i) % 10080), farms)
}

test "Sunday wraps to Monday" {
  farms = [Farm { area: 100, fill: 1, drain: 0 }, Farm { area: 100, fill: 0, drain: 0 }]
  expect roster_of(open_minutes(10050, [], 0), farms)
    == "farm,start,end,share,turn\nF0,Sun 23:30,Thu 11:31,5040,5041\nF1,Thu 11:31,Sun 23:30,5039,5039\n"
}

test "P4: the turns cover the week once, from every start" {
  farms = [
    Farm { area: 5000, fill: 30, drain: 0 },
    Farm { area: 4900, fill: 0, drain: 7 },
    Farm { area: 1, fill: 0, drain: 0 },
  ]

  for start in 0..10080 { expect_week_is_covered_once(start, farms) }
}

test "P4: the turns cover the week once, for one farm and for the most" {
  farms = List.filled(each(1, 1000), Farm { area: 7, fill: 3, drain: 2 })
  expect_week_is_covered_once(each(0, 360, 10079), farms)
}

// These ranges keep every list of up to 20 farms clear of R4 and R6.
data Modest { area: Int, fill: Int, drain: Int }
  where 100 <= area <= 1000, 0 <= fill <= 200, 0 <= drain <= 25

type Village = List<Modest> where 1 <= it.size <= 20

test "P4: the turns cover the week once, for generated farms" (start: week.Time, village: Village) {
  farms = village.map(farm => Farm { area: farm.area, fill: farm.fill, drain: farm.drain })
  expect_week_is_covered_once(start, farms)
}

test "only a farm's first line has its share" {
  expect roster_of([0, 1, 60, 62], [Farm { area: 1, fill: 1, drain: 0 }]).lines()[1..]
    == ["F0,Mon 00:00,Mon 00:02,3,2", "F0,Mon 01:00,Mon 01:01,,1", "F0,Mon 01:02,Mon 01:03,,1"]
}

type FewClosures = List<Closure> where it.size <= 3

test "P4 and P5: the lines cover the open minutes once, for generated closures" (
  start: week.Time,
  closures: FewClosures,
  refill: u8,
  village: Village,
) {
  open = open_minutes(start, closures, refill)
  farms = village.map(farm => Farm { area: farm.area, fill: farm.fill, drain: farm.drain })
  _ = plan(farms, open.size) catch _ { return }  // A refusal has no roster.
  expect_open_minutes_are_covered_once(open, farms)
}

test "P4 and P5: the lines cover the open minutes once, when every other minute is closed" {
  open = open_minutes(each(0, 1, 10079), List.filled_by(720, i => :daily(2 * i, 2 * i + 1)), 0)
  expect open.size == 5040
  farms = List.filled(each(1, 1000), Farm { area: 7, fill: 3, drain: 2 })
  expect_open_minutes_are_covered_once(open, farms)
}

import ./turns { Farm, plan }

fn roster_of(start: week.Time, farms: [Farm]) -> Text {
  format(start, farms.map(farm => NamedFarm { name: "F", farm }), plan(farms, 10080))
}

// Reads a printed time without the code that wrote it.
fn minute_of(time: Str) -> Int {
  day = "MonTueWedThuFriSatSun".find_bytes(time[..3]) else panic("not a day")
  hour = time[4..6].to_int() else panic("not an hour")
  minute = time[7..].to_int() else panic("not a minute")
  day / 3 * 1440 + hour * 60 + minute
}

// Walks each printed turn from its start to its end, and counts who has each minute.
fn expect_week_is_covered_once(start: week.Time, farms: [Farm]) {
  lines = roster_of(start, farms)
  var holders = List.filled(10080, 0)
  for index, line in lines.lines()[1..] {
    [_, from, to, _, length] = line.split(',').list() else panic("not five fields")
    if index == 0 { expect minute_of(from) == start }

    // A turn that ends when it starts is the whole week.
    first = minute_of(from)
    span = (minute_of(to) - first - 1).floor_mod(10080) + 1
    expect length == "{span}"
    for minute in first..first + span { holders[minute % 10080] += 1 }
  }

  expect holders.all(count => count == 1)
}

test "Sunday wraps to Monday" {
  farms = [Farm { area: 100, fill: 1, drain: 0 }, Farm { area: 100, fill: 0, drain: 0 }]
  expect roster_of(10050, farms)
    == "farm,start,end,share,turn\nF,Sun 23:30,Thu 11:31,5040,5041\nF,Thu 11:31,Sun 23:30,5039,5039\n"
}

test "P4: the turns cover the week once, from every start" {
  farms = [
    Farm { area: 5000, fill: 30, drain: 0 },
    Farm { area: 4900, fill: 0, drain: 7 },
    Farm { area: 1, fill: 0, drain: 0 },
  ]

  for start in 0..10080 { expect_week_is_covered_once(start, farms) }
}

test "P4: the turns cover the week once, for one farm and for the most" {
  farms = List.filled(each(1, 1000), Farm { area: 7, fill: 3, drain: 2 })
  expect_week_is_covered_once(each(0, 360, 10079), farms)
}

// These ranges keep every list of up to 20 farms clear of R4 and R6.
data Modest { area: Int, fill: Int, drain: Int }
  where 100 <= area <= 1000, 0 <= fill <= 200, 0 <= drain <= 25

type Village = List<Modest> where 1 <= it.size <= 20

test "P4: the turns cover the week once, for generated farms" (start: week.Time, village: Village) {
  farms = village.map(farm => Farm { area: farm.area, fill: farm.fill, drain: farm.drain })
  expect_week_is_covered_once(start, farms)
}

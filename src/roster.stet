// Lays the turns out over the week, as the tool prints them (R8).
import ./farm_list { NamedFarm }
import ./turns { Turn }
import ./week

pub fn format(start: week.Time, farms: [NamedFarm], turns: [Turn]) -> Text {
  require farms.size == turns.size
  proved require every turn in turns { 1 <= turn.length <= 10080 }

  var output = "farm,start,end,share,turn\n", begin = start
  for at, turn in turns {
    end = week.later(begin, turn.length)
    output.add(
      "{farms[at].name},{week.format(begin)},{week.format(end)},{turn.share},{turn.length}\n"
    )
    begin = end
  }

  output
}

// Lays the turns out over the week, as the tool prints them (R8).
import ./farm_list { NamedFarm }
import ./turns { Turn }
import ./week

pub fn format(start: week.Time, farms: [NamedFarm], turns: [Turn]) -> Text {
  require farms.size == turns.size
  proved require every turn in turns { 1 <= turn.length <= 10080 }
  proved require turns.sum(turn => turn.length) == 10080

  // R8: after the header, there's one line for each farm, in order, with the times of its turn.
  claim result.bytes
    == "farm,start,end,share,turn\n".bytes + lines_before(start, farms, turns, turns.size)

  var output = "farm,start,end,share,turn\n", begin = start
  for at, turn in turns {
    invariant begin == start_of(start, turns, at)
    invariant output.bytes
      == "farm,start,end,share,turn\n".bytes + lines_before(start, farms, turns, at)

    end = week.later(begin, turn.length)
    output.add(
      "{farms[at].name},{week.format(begin)},{week.format(end)},{turn.share},{turn.length}\n"
    )
    begin = end
  }

  output
}

// A turn starts when those before it are over. It ends when the next one would start.
spec fn start_of(start: week.Time, turns: [Turn], at: Int) -> Int {
  require 0 <= at <= turns.size

  (start + turns[..at].sum(turn => turn.length)).floor_mod(10080)
}

spec fn lines_before(start: week.Time, farms: [NamedFarm], turns: [Turn], count: Int) -> [u8] {
  require 0 <= count <= turns.size, farms.size == turns.size
  decreases count

  if count == 0 { return [] }
  at = count - 1
  from = week.format(start_of(start, turns, at))
  to = week.format(start_of(start, turns, at + 1))
  lines_before(start, farms, turns, at)
    + "{farms[at].name},{from},{to},{turns[at].share},{turns[at].length}\n".bytes
}

spec fn has_minute(start: week.Time, turns: [Turn], at: Int, minute: week.Time) -> Bool {
  require 0 <= at < turns.size

  week.is_between(minute, start_of(start, turns, at), start_of(start, turns, at + 1))
}

// P4: going by the printed times alone, each minute of the week is in exactly one turn.
pub proof fn each_minute_has_one_turn(start: week.Time, turns: [Turn], minute: week.Time) {
  require every turn in turns { 1 <= turn.length <= 10080 }
  require turns.sum(turn => turn.length) == 10080
  claim range_list(0, turns.size).count(at => has_minute(start, turns, at, minute)) == 1

  held_once_reached(start, turns, minute, turns.size)
}

// Of the first turns, none has the minute until they reach it, and after that just one does.
proof fn held_once_reached(start: week.Time, turns: [Turn], minute: week.Time, count: Int) {
  require every turn in turns { 1 <= turn.length <= 10080 }
  require turns.sum(turn => turn.length) == 10080, 0 <= count <= turns.size
  claim range_list(0, count).count(at => has_minute(start, turns, at, minute))
    == if (minute - start).floor_mod(10080) < turns[..count].sum(turn => turn.length) {
      1
    } else {
      0
    }

  if count > 0 { held_once_reached(start, turns, minute, count - 1) }
}

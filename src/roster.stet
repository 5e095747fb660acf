// Writes the turns out over the week's open minutes, as the tool prints them.
import ./closures { Closure, is_open, open_minutes }
import ./farm_list { NamedFarm }
import ./stretches { Stretch, end_of, holders, lay_out }
import ./turns { Turn }
import ./week { Minutes }

// `layout` has each turn's stretches.
pub fn format(farms: [NamedFarm], turns: [Turn], layout: [List<Stretch>]) -> Text {
  require farms.size == turns.size, layout.size == turns.size

  // After the header come each farm's lines, in order, with one for each stretch of its turn.
  claim result.bytes
    == "farm,start,end,share,turn\n".bytes + lines_before(farms, turns, layout, turns.size)

  var output = "farm,start,end,share,turn\n"
  for at, stretches in layout {
    output.add(format_turn(farms[at].name, turns[at].share, stretches))
  }

  output
}

fn format_turn(name: Str, share: Int, stretches: [Stretch]) -> Text {
  claim result.bytes == lines_of(name, share, stretches, stretches.size)

  var lines = ""
  for at, stretch in stretches {
    invariant lines.bytes == lines_of(name, share, stretches, at)

    from = week.format(stretch.start)
    to = week.format(stretch.end())
    shown_share = if at == 0 { "{share}" } else { "" }
    lines.add("{name},{from},{to},{shown_share},{stretch.length}\n")
  }

  lines
}

// The lines of the first `count` farms.
spec fn lines_before(
  farms: [NamedFarm],
  turns: [Turn],
  layout: [List<Stretch>],
  count: Int,
) -> [u8] {
  require 0 <= count <= turns.size, farms.size == turns.size, layout.size == turns.size
  decreases count

  if count == 0 { return [] }
  at = count - 1
  lines_before(farms, turns, layout, at)
    + lines_of(farms[at].name, turns[at].share, layout[at], layout[at].size)
}

// One farm's first `count` lines. Only the first has its share.
spec fn lines_of(name: Str, share: Int, stretches: [Stretch], count: Int) -> [u8] {
  require 0 <= count <= stretches.size
  decreases count

  if count == 0 { return [] }
  stretch = stretches[count - 1]
  from = week.format(stretch.start)
  to = week.format(end_of(stretch))
  if count == 1 { return "{name},{from},{to},{share},{stretch.length}\n".bytes }
  lines_of(name, share, stretches, count - 1) + "{name},{from},{to},,{stretch.length}\n".bytes
}

// P4: going by the printed times alone, an open minute is in exactly one line, and any other
// minute is in none.
pub proof fn each_open_minute_has_one_line(
  start: week.Time,
  closures: [Closure],
  refill: Minutes,
  turns: [Turn],
  minute: week.Time,
) {
  require every turn in turns { turn.length >= 1 }
  require turns.sum(turn => turn.length) == open_minutes(start, closures, refill).size
  claim lay_out(open_minutes(start, closures, refill), turns).sum(own => holders(own, minute))
    == if is_open(minute, closures, refill) { 1 } else { 0 }
}

// Gives the open minutes to the turns, and cuts each turn where it has to pause (R8).
import ./turns { Turn }
import ./week

// Minutes that follow one another without a break.
pub data Stretch { start: week.Time, length: Size }

pub fn Stretch.end(self) -> week.Time { week.later(@start, @length) }

// Returns each turn's stretches. `open` has the open minutes, in the order that they're taken.
pub fn lay_out(open: [week.Time], turns: [Turn]) -> List<List<Stretch>> {
  proved require open.size <= 10080 and every turn in turns { turn.length >= 1 }
  proved require turns.sum(turn => turn.length) == open.size

  var layout = List<List<Stretch>>(), taken = 0
  for turn in turns {
    layout.push(join_up(open[taken..taken + turn.length]))
    taken += turn.length
  }

  layout
}

fn join_up(minutes: [week.Time]) -> List<Stretch> {
  var stretches = List<Stretch>()
  for minute in minutes {
    if edit stretches.last() is some(last) and last.end() == minute {
      last.length += 1
    } else {
      stretches.push(Stretch { start: minute, length: 1 })
    }
  }

  stretches
}

pub spec fn end_of(stretch: Stretch) -> Int { (stretch.start + stretch.length).floor_mod(10080) }

// How many of the stretches have the minute, going by their start and end alone.
pub spec fn holders(stretches: [Stretch], minute: Int) -> Int {
  stretches.count(stretch => week.is_between(minute, stretch.start, end_of(stretch)))
}

// Gives the open minutes to the turns, and cuts each turn where it has to pause (R8).
import ./turns { Turn }
import ./week

// Minutes that follow one another without a break.
pub data Stretch { start: week.Time, length: Size }

pub fn Stretch.end(self) -> week.Time { week.later(@start, @length) }

// Returns each turn's stretches. `open` has the open minutes, in the order that they're taken.
pub fn lay_out(open: [week.Time], turns: [Turn]) -> List<List<Stretch>> {
  proved require open.size <= 10080 and every turn in turns { turn.length >= 1 }
  proved require turns.sum(turn => turn.length) == open.size

  // Each turn takes the next of the open minutes, and its stretches add up to its length (P5).
  claim result.size == turns.size
  claim every at, turn in turns {
    are_stretches_of(result[at], open[taken_by(turns[..at])..taken_by(turns[..at]) + turn.length])
  }

  claim every at, turn in turns { result[at].sum(stretch => stretch.length) == turn.length }

  // Nobody is given a minute that isn't in `open`, and none that is goes unused or is given twice.
  claim every minute: week.Time {
    result.sum(own => holders(own, minute)) == open.count(listed => listed == minute)
  }

  var layout = List<List<Stretch>>(), taken = 0
  for at, turn in turns {
    invariant layout.size == at and taken == taken_by(turns[..at])
    invariant every minute: week.Time {
      layout.sum(own => holders(own, minute)) == open[..taken].count(listed => listed == minute)
    }

    layout.push(join_up(open[taken..taken + turn.length]))
    taken += turn.length
  }

  layout
}

fn join_up(minutes: [week.Time]) -> List<Stretch> {
  proved require minutes.size <= 10080
  claim are_stretches_of(result, minutes)
  claim every sought: week.Time {
    holders(result, sought) == minutes.count(listed => listed == sought)
  }

  var stretches = List<Stretch>()
  for at, minute in minutes {
    invariant are_stretches_of(stretches, minutes[..at])
    invariant every sought: week.Time {
      holders(stretches, sought) == minutes[..at].count(listed => listed == sought)
    }

    if edit stretches.last() is some(last) and last.end() == minute {
      last.length += 1
    } else {
      stretches.push(Stretch { start: minute, length: 1 })
    }
  }

  stretches
}

spec fn taken_by(turns: [Turn]) -> Int { turns.sum(turn => turn.length) }

// The stretches spell out the minutes in order. None is empty, and there's a break before each
// next.
spec fn are_stretches_of(stretches: [Stretch], minutes: [week.Time]) -> Bool {
  stretches.sum(stretch => stretch.length) == minutes.size and every i, stretch in stretches {
    stretch.length >= 1
      and (i == 0 or end_of(stretches[i - 1]) != stretch.start)
      and every k in 0..stretch.length {
        minutes.get(stretches[..i].sum(earlier => earlier.length) + k) is some(minute)
          and minute == (stretch.start + k).floor_mod(10080)
      }
  }
}

pub spec fn end_of(stretch: Stretch) -> Int { (stretch.start + stretch.length).floor_mod(10080) }

// How many of the stretches have the minute, going by their start and end alone.
pub spec fn holders(stretches: [Stretch], minute: Int) -> Int {
  stretches.count(stretch => week.is_between(minute, stretch.start, end_of(stretch)))
}

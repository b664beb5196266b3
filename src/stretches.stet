// The days that are left when some ranges are taken out of the calendar.
import time { DayNumber }
import ./fuzzy { Range }

pub spec fn any_has(ranges: [Range], day: Int) -> Bool {
  any range in ranges { range.earliest <= day <= range.latest }
}

// At least a day lies between any two, so none of them could be longer.
pub spec fn are_in_order_and_apart(ranges: [Range]) -> Bool {
  every second in 0..ranges.size {
    every first in 0..second { ranges[first].latest + 1 < ranges[second].earliest }
  }
}

// Returns the unbroken runs of days, from `from` on, that none of `covered` has.
pub fn uncovered(covered: [Range], from: DayNumber) -> List<Range> {
  claim every day: Int {
    any_has(result, day) == (from <= day <= fuzzy.last_day and not any_has(covered, day))
  }

  claim are_in_order_and_apart(result)

  var runs = List<Range>()
  var next: Int = from  // Each day before this is settled.
  sorted = covered.sorted_by(range => range.earliest)
  for at, range in sorted {
    invariant from <= next and every done in 0..at { sorted[done].latest < next }
    invariant every day: Int {
      any_has(runs, day) == (from <= day < next and not any_has(covered, day))
    }

    if next < range.earliest {
      runs.push(Range { earliest: next, latest: range.earliest - 1 })
    }

    next = max(next, range.latest + 1)
  }

  if next <= fuzzy.last_day { runs.push(Range { earliest: next, latest: fuzzy.last_day }) }
  runs
}

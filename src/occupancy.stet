// Counts the runs that are going in each minute of a span. The work is a step for each run and one
// for each minute, however long the runs take and however many jobs they belong to.
import ./clock { Instant }
import ./plan { Minutes }

// `changes` says how many more runs are going in each minute than in the one before.
pub type Counter { from: Instant, changes: List<Int> }

// `counts` has the number of runs that are going in each minute, beginning with `from`.
pub type Occupancy { from: Instant, counts: List<Int> }

pub fn Counter.new(from: Instant, until: Instant) -> Counter {
  require from <= until

  Counter { from, changes: List.filled(until - from, 0) }
}

// Adds a run that takes `minutes` for each of `starts`.
pub fn Counter.add_runs(edit self, starts: [Instant], minutes: Minutes) {
  for start in starts {
    @change_from(start, 1)
    @change_from(start + minutes, -1)
  }
}

// A change that's before the span holds from its first minute, and one that's after it has no
// effect.
fn Counter.change_from(edit self, instant: Instant, amount: Int) {
  index = max(instant - @from, 0)
  if index < @changes.size { @changes[index] += amount }
}

pub fn Counter.finish(take self) -> Occupancy {
  var counts = take @changes, total = 0
  for edit count in counts {
    total += count
    count = total
  }

  Occupancy { from: @from, counts }
}

pub fn Occupancy.at(self, instant: Instant) -> Int { @counts[instant - @from] }

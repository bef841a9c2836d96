// Counts the runs that are going in each minute of a span. The work is a step for each run and one
// for each minute, however long the runs take and however many jobs they belong to.
import ./clock { Instant }
import ./plan { Minutes }

// `changes` says how many more runs are going in each minute than in the one before.
pub type Counter { from: Instant, changes: List<Int> }

// `counts` has the number of runs that are going in each minute, beginning with `from`.
pub type Occupancy { from: Instant, counts: List<Int> }

pub spec fn Counter.covers(self, now: Int) -> Bool { @from <= now < @from + @changes.size }

// The number of runs so far that are going at `now`.
pub spec fn Counter.going(self, now: Int) -> Int {
  if @covers(now) { @changes[..now - @from + 1].sum() } else { 0 }
}

pub spec fn Occupancy.covers(self, now: Int) -> Bool { @from <= now < @from + @counts.size }

pub spec fn Occupancy.going(self, now: Int) -> Int {
  if @covers(now) { @counts[now - @from] } else { 0 }
}

pub fn Counter.new(from: Instant, until: Instant) -> Counter {
  require from <= until
  claim every now: Instant {
    result.covers(now) == (from <= now < until) and result.going(now) == 0
  }

  Counter { from, changes: List.filled(until - from, 0) }
}

// Adds a run that takes `minutes` for each of `starts`.
pub fn Counter.add_runs(edit self, starts: [Instant], minutes: Minutes) {
  claim every now: Instant { @covers(now) == (old self).covers(now) }
  claim every now: Instant {
    if @covers(now) {
      @going(now) == (old self).going(now) + starts.count(start => start <= now < start + minutes)
    }
  }

  for start in starts {
    @change_from(start, 1)
    @change_from(start + minutes, -1)
  }
}

// A change that's before the span holds from its first minute, and one that's after it has no
// effect.
fn Counter.change_from(edit self, instant: Instant, amount: Int) {
  claim @from == old @from and @changes.size == old @changes.size
  claim every now: Instant {
    if @covers(now) {
      @going(now) == (old self).going(now) + if instant <= now { amount } else { 0 }
    }
  }

  index = max(instant - @from, 0)
  if index < @changes.size { @changes[index] += amount }
}

pub fn Counter.finish(take self) -> Occupancy {
  claim every now: Instant {
    result.covers(now) == @covers(now) and result.going(now) == @going(now)
  }

  spec changes = @changes
  var counts = take @changes, total = 0
  for index, edit count in counts {
    invariant total == changes[..index].sum() and counts[index..] == changes[index..]
    invariant every done in 0..index { counts[done] == changes[..done + 1].sum() }

    total += count
    count = total
  }

  Occupancy { from: @from, counts }
}

pub fn Occupancy.at(self, instant: Instant) -> Int {
  claim @covers(instant) and result == @going(instant)

  @counts[instant - @from]
}

// Compares two jobs' runs on the common clock. A run occupies the minute in which it starts and not
// the one in which it ends, so a job may start in the minute when another ends.
import ./clock { Instant, is_ascending }
import ./plan { Durations, Minutes }

// A certain occurrence happens even with the shortest durations. A possible one needs longer ones.
pub type Certainty = certain | possible

// One run that goes wrong, and the other job's run that's involved, if there is one.
pub data Occurrence { start: Instant, other_start: Instant?, certainty: Certainty }

// Says whether a run that began at `other_start` is still going at `start`, which isn't earlier.
pub fn still_running(other_start: Instant, takes: Durations, start: Instant) -> Certainty? {
  elapsed = start - other_start
  if elapsed < takes.shortest {
    :certain
  } else if elapsed < takes.longest {
    :possible
  } else {
    none
  }
}

pub spec fn is_during(start: Instant, others: [Instant], minutes: Int) -> Bool {
  any other in others { other < start < other + minutes }
}

// The overlap can happen, and it's called certain exactly if it happens with the shortest duration.
spec fn is_rightly_judged(found: Occurrence, others: [Instant], takes: Durations) -> Bool {
  found.other_start is some(other)
    and others.has(other)
    and other < found.start < other + takes.longest
    and (found.certainty is :certain) == is_during(found.start, others, takes.shortest)
    and (found.certainty is :possible or found.start < other + takes.shortest)
}

pub spec fn is_each_once_in_order(found: [Occurrence]) -> Bool {
  every j in 0..found.size {
    every i in 0..j { found[i].start < found[j].start }
  }
}

// Counts the instants before `limit`, given that the first `known` are.
fn count_before(instants: [Instant], limit: Instant, known: Size) -> Size {
  proved require is_ascending(instants), known <= instants.size
  proved require known == 0 or instants[known - 1] < limit
  claim result <= instants.size
  claim every i in 0..instants.size { (i < result) == (instants[i] < limit) }

  var count = known
  while count < instants.size and instants[count] < limit { count += 1 }
  count
}

// Returns each of `starts` that can come while an earlier run of another job is still going.
// `others` are that job's starts, and `takes` its durations.
pub fn starts_during(starts: [Instant], others: [Instant], takes: Durations) -> List<Occurrence> {
  proved require is_ascending(starts), is_ascending(others)
  claim is_each_once_in_order(result)
  claim every start in starts {
    if is_during(start, others, takes.longest) { result.any(found => found.start == start) }
  }

  claim every found in result {
    starts.has(found.start) and is_rightly_judged(found, others, takes)
  }

  // Only the latest earlier run needs a look, since it's the last to end.
  var occurrences = List<Occurrence>(), earlier_count = 0
  for index, start in starts {
    invariant every found in occurrences {
      starts[..index].has(found.start) and is_rightly_judged(found, others, takes)
    }

    earlier_count = count_before(others, start, earlier_count)
    if earlier_count == 0 { continue }
    other_start = others[earlier_count - 1]
    if still_running(other_start, takes, start) is some(certainty) {
      occurrences.push(Occurrence { start, other_start, certainty })
    }
  }

  occurrences
}

// Returns each minute in which both jobs start. Any run takes at least a minute, so these overlap
// for certain.
pub fn starts_together(starts: [Instant], others: [Instant]) -> List<Occurrence> {
  proved require is_ascending(starts), is_ascending(others)
  claim is_each_once_in_order(result)
  claim every start in starts {
    if others.has(start) { result.any(found => found.start == start) }
  }

  claim every found in result {
    starts.has(found.start)
      and others.has(found.start)
      and found.other_start == found.start
      and found.certainty is :certain
  }

  var occurrences = List<Occurrence>(), earlier_count = 0
  for start in starts {
    earlier_count = count_before(others, start, earlier_count)
    if others.get(earlier_count) == start {
      occurrences.push(Occurrence { start, other_start: start, certainty: :certain })
    }
  }

  occurrences
}

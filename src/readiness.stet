// Decides whether the data that a run needs is ready when it starts. It needs the latest run of
// another job, its input, to have started at most `within` minutes earlier, and to have ended.
import ./clock { Instant, is_ascending }
import ./compare { Occurrence, is_each_once_in_order }
import ./plan { Durations, Minutes }
import ./timetable

pub spec fn has_recent_input(start: Instant, inputs: [Instant], within: Int) -> Bool {
  any input in inputs { start - within <= input <= start }
}

pub spec fn is_input_running(start: Instant, inputs: [Instant], minutes: Int) -> Bool {
  any input in inputs { input <= start < input + minutes }
}

fn latest_input(start: Instant, inputs: [Instant], within: Minutes) -> Instant? {
  proved require is_ascending(inputs)
  claim (result is not none) == has_recent_input(start, inputs, within)
  claim if result is some(latest) {
    inputs.has(latest)
      and latest <= start
      and every input in inputs { input <= latest or start < input }
  }

  latest = try inputs[..inputs.partition_point(input => input <= start)].last()
  if start - latest <= within { latest } else { none }
}

// Returns each of `starts` for which the input hasn't started recently enough. No duration can
// help that. The other run is the input's next one, if it starts within a day.
pub fn without_input(starts: [Instant], inputs: [Instant], within: Minutes) -> List<Occurrence> {
  proved require is_ascending(starts), is_ascending(inputs)
  claim is_each_once_in_order(result)
  claim every start in starts {
    has_recent_input(start, inputs, within) or result.any(found => found.start == start)
  }

  claim every found in result {
    starts.has(found.start)
      and not has_recent_input(found.start, inputs, within)
      and found.certainty is :certain
      and is_next_input(found.other_start, found.start, inputs)
  }

  var occurrences = List<Occurrence>()
  for start in starts {
    if latest_input(start, inputs, within) is none {
      occurrences.push(Occurrence {
        start,
        other_start: next_input(start, inputs),
        certainty: :certain,
      })
    }
  }

  occurrences
}

pub spec fn is_next_input(next: Instant?, start: Instant, inputs: [Instant]) -> Bool {
  match next {
    none => inputs.all(input => not start < input <= start + clock.minutes_per_day)
    some(first) => inputs.has(first)
      and start < first <= start + clock.minutes_per_day
      and inputs.all(input => not start < input < first)
  }
}

fn next_input(start: Instant, inputs: [Instant]) -> Instant? {
  proved require is_ascending(inputs)
  claim is_next_input(result, start, inputs)

  next = try inputs.get(inputs.partition_point(input => input <= start))
  if next - start <= timetable.days_ahead * clock.minutes_per_day { next } else { none }
}

// Returns each of `starts` for which the input has started recently enough, but may not have ended.
pub fn with_unfinished_input(
  starts: [Instant],
  inputs: [Instant],
  takes: Durations,
  within: Minutes,
) -> List<Occurrence> {
  proved require is_ascending(starts), is_ascending(inputs)
  claim is_each_once_in_order(result)
  claim every start in starts {
    if has_recent_input(start, inputs, within) and is_input_running(start, inputs, takes.longest) {
      result.any(found => found.start == start)
    }
  }

  claim every found in result {
    starts.has(found.start)
      and has_recent_input(found.start, inputs, within)
      and is_input_running(found.start, inputs, takes.longest)
      and (found.certainty is :certain) == is_input_running(found.start, inputs, takes.shortest)
      and found.other_start is some(input)
      and inputs.has(input)
      and input <= found.start < input + takes.longest
      and (found.certainty is :possible or found.start < input + takes.shortest)
  }

  var occurrences = List<Occurrence>()
  for start in starts {
    other_start = latest_input(start, inputs, within) else continue
    if compare.still_running(other_start, takes, start) is some(certainty) {
      occurrences.push(Occurrence { start, other_start, certainty })
    }
  }

  occurrences
}

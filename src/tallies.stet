// Sums up a cause's occurrences, in the same way for overlaps, early starts and runs over a limit.
import ./clock { Instant }
import ./compare { Certainty }
import ./patterns { Pattern }

// The occurrences that have one certainty. `detail` says what else is going on at the first.
pub data Tally<Detail> {
  certainty: Certainty,
  count: Int,
  first: Instant,
  detail: Detail,
  patterns: List<Pattern>,
}

// All of a cause's occurrences. A cause that's found has at least one of the two.
pub data Tallies<Detail> { certain: Tally<Detail>?, possible: Tally<Detail>? }

// The key that sorts causes for the report. Those with a certain occurrence come first, and each
// group is in order of time.
pub fn Tallies.urgency(self) -> (Bool, Instant) {
  first = @certain?.first else @possible?.first else panic("a cause has a tally")
  (@certain is none, first)
}

// Compares the jobs that can get in each other's way, and groups what goes wrong by its cause.
import ./compare { Certainty, Occurrence }
import ./patterns { Pattern }
import ./plan { Dependency, JobId, Minutes, Plan }
import ./readiness
import ./timetable { Timetable, Timetables }

// All the runs of `job` that go wrong in one way because of `other`. It has at least one tally.
pub data Clash { job: JobId, other: JobId, cause: Cause, certain: Tally?, possible: Tally? }

pub type Cause =
  | overlaps_itself
  | starts_together
  | starts_during
  | input_missing(within: Minutes)
  | input_unfinished

pub data Tally { count: Int, first: Occurrence, patterns: List<Pattern> }

// Two jobs that are being compared. The occurrences are runs of `job`.
type Pair { schedule: read Plan, job: JobId, other: JobId }

// A job can always overlap itself, but it only overlaps another if they share a resource.
pub fn find_overlaps(schedule: Plan, timetables: Timetables) -> List<Clash> {
  var found = List<Clash>()
  for id: JobId, job in schedule.jobs {
    for other_id: JobId, other in schedule.jobs {
      if id != other_id and job.resources_shared_with(other).is_empty() { continue }
      pair = Pair { schedule, job: id, other: other_id }
      own = timetables[id]
      others = timetables[other_id]
      during = compare.starts_during(own.starts_in_year(), others.starts, other.takes)
      pair.add_clash(
        edit found,
        if id == other_id { :overlaps_itself } else { :starts_during },
        during,
      )
      if id < other_id {
        pair.add_clash(edit found, :starts_together, same_starts(own, others))
      }
    }
  }

  most_urgent_first(found)
}

// A shared start counts if it's in either job's year, so that their order in the file doesn't
// matter.
fn same_starts(a: Timetable, b: Timetable) -> List<Occurrence> {
  starts = a.starts_between(min(a.year_start, b.year_start), max(a.year_end, b.year_end))
  compare.starts_together(starts, b.starts)
}

pub fn find_early_starts(schedule: Plan, timetables: Timetables) -> List<Clash> {
  var found = List<Clash>()
  for id: JobId, job in schedule.jobs {
    starts = timetables[id].starts_in_year()
    for dependency in job.after {
      Dependency { input, within } = dependency
      inputs = timetables[input].starts
      missing = readiness.without_input(starts, inputs, within)
      unfinished =
        readiness.with_unfinished_input(starts, inputs, schedule.jobs[input].takes, within)
      pair = Pair { schedule, job: id, other: input }
      pair.add_clash(edit found, :input_missing(within), missing)
      pair.add_clash(edit found, :input_unfinished, unfinished)
    }
  }

  most_urgent_first(found)
}

fn Pair.add_clash(self, edit found: List<Clash>, cause: Cause, occurrences: [Occurrence]) {
  proved require compare.is_each_once_in_order(occurrences)

  if occurrences.is_empty() { return }
  found.push(Clash {
    job: @job,
    other: @other,
    cause,
    certain: @tally(occurrences, :certain),
    possible: @tally(occurrences, :possible),
  })
}

fn Pair.tally(self, occurrences: [Occurrence], certainty: Certainty) -> Tally? {
  proved require compare.is_each_once_in_order(occurrences)
  claim (result is not none) == occurrences.any(found => found.certainty == certainty)
  claim if result is some(Tally { count, first, .. }) {
    count == occurrences.count(found => found.certainty == certainty)
      and occurrences.has(first)
      and first.certainty == certainty
      and occurrences.all(found => found.certainty != certainty or first.start <= found.start)
  }

  first = try occurrences.first_where(found => found.certainty == certainty)
  starts = occurrences.filter(found => found.certainty == certainty).map(found => found.start)
  zone = @schedule.zone_of(@job)
  other_zone = @schedule.zone_of(@other)
  Tally {
    count: starts.size,
    first,
    patterns: patterns.find(starts, zone, other_zone, @schedule.period),
  }
}

// Causes with a certain occurrence come first, and each group is in order of time.
fn most_urgent_first(found: [Clash]) -> List<Clash> {
  found.sorted_by(clash => {
    leading = clash.certain else clash.possible else panic("a clash has a tally")
    (clash.certain is none, leading.first.start)
  })
}

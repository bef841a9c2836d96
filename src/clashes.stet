// Compares the jobs that can get in each other's way, and groups what goes wrong by its cause.
import ./compare { Certainty, Occurrence }
import ./plan { Dependency, JobId, Minutes, Plan }
import ./readiness
import ./timetable { Timetable, Timetables }

// All the runs of `job` that go wrong in one way because of `other`. It has at least one tally.
pub data Clash { job: JobId, other: JobId, cause: Cause, certain: Tally?, possible: Tally? }

pub type Cause =
  | overlaps_itself
  | starts_together
  | starts_during
  | input_missing(within: Minutes)
  | input_unfinished

pub data Tally { count: Int, first: Occurrence }

// A job can always overlap itself, but it only overlaps another if they share a resource.
pub fn find_overlaps(schedule: Plan, timetables: Timetables) -> List<Clash> {
  var found = List<Clash>()
  for id: JobId, job in schedule.jobs {
    for other_id: JobId, other in schedule.jobs {
      if id != other_id and job.resources_shared_with(other).is_empty() { continue }
      cause: Cause = if id == other_id { :overlaps_itself } else { :starts_during }
      during = compare.starts_during(
        timetables[id].starts_in_year(),
        timetables[other_id].starts,
        other.takes,
      )
      add_clash(edit found, id, other_id, cause, during)
      if id < other_id {
        add_clash(
          edit found,
          id,
          other_id,
          :starts_together,
          same_starts(timetables[id], timetables[other_id]),
        )
      }
    }
  }

  most_urgent_first(found)
}

// A shared start counts if it's in either job's year, so that their order in the file doesn't
// matter.
fn same_starts(a: Timetable, b: Timetable) -> List<Occurrence> {
  starts = a.starts_between(min(a.year_start, b.year_start), max(a.year_end, b.year_end))
  compare.starts_together(starts, b.starts)
}

pub fn find_early_starts(schedule: Plan, timetables: Timetables) -> List<Clash> {
  var found = List<Clash>()
  for id: JobId, job in schedule.jobs {
    starts = timetables[id].starts_in_year()
    for dependency in job.after {
      Dependency { input, within } = dependency
      inputs = timetables[input].starts
      missing = readiness.without_input(starts, inputs, within)
      unfinished =
        readiness.with_unfinished_input(starts, inputs, schedule.jobs[input].takes, within)
      add_clash(edit found, id, input, :input_missing(within), missing)
      add_clash(edit found, id, input, :input_unfinished, unfinished)
    }
  }

  most_urgent_first(found)
}

fn add_clash(
  edit found: List<Clash>,
  job: JobId,
  other: JobId,
  cause: Cause,
  occurrences: [Occurrence],
) {
  proved require compare.is_each_once_in_order(occurrences)

  if occurrences.is_empty() { return }
  found.push(Clash {
    job,
    other,
    cause,
    certain: tally(occurrences, :certain),
    possible: tally(occurrences, :possible),
  })
}

fn tally(occurrences: [Occurrence], certainty: Certainty) -> Tally? {
  proved require compare.is_each_once_in_order(occurrences)
  claim (result is not none) == occurrences.any(found => found.certainty == certainty)
  claim if result is some(Tally { count, first }) {
    count == occurrences.count(found => found.certainty == certainty)
      and occurrences.has(first)
      and first.certainty == certainty
      and occurrences.all(found => found.certainty != certainty or first.start <= found.start)
  }

  first = try occurrences.first_where(found => found.certainty == certainty)
  Tally { count: occurrences.count(found => found.certainty == certainty), first }
}

// Causes with a certain occurrence come first, and each group is in order of time.
fn most_urgent_first(found: [Clash]) -> List<Clash> {
  found.sorted_by(clash => {
    leading = clash.certain else clash.possible else panic("a clash has a tally")
    (clash.certain is none, leading.first.start)
  })
}

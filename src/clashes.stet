// Compares the jobs that can get in each other's way, and groups what goes wrong by its cause.
part proofs/clashes

import ./clock { Instant }
import ./compare { Certainty, Occurrence }
import ./patterns { Others }
import ./plan { JobId, Minutes, Plan }
import ./readiness
import ./tallies { Tallies, Tally }
import ./timetable { Timetables, is_expansion }
import ./truth { Subject, is_overlap, is_whole_truth }

// All the runs of `job` that go wrong in one way because of `other`.
pub data Clash { job: JobId, other: JobId, cause: Cause, tallies: Tallies<OtherStart> }

pub type Cause =
  | overlaps_itself
  | starts_together
  | starts_during
  | input_missing(within: Minutes)
  | input_unfinished

// The start of the other job's run that's involved, if there is one.
pub type OtherStart = Instant?

// Two jobs that are being compared. The occurrences are runs of `job`.
type Pair { schedule: read Plan, job: JobId, other: JobId }

pub fn find_overlaps(schedule: Plan, timetables: Timetables) -> List<Clash> {
  proved require is_expansion(timetables, schedule)
  claim is_whole_truth(result, schedule, subject => is_overlap(subject))

  var found = List<Clash>()
  for id: JobId, _ in schedule.jobs {
    invariant is_whole_truth(
      found,
      schedule,
      subject => is_overlap(subject) and Int(subject.job) < id,
    )

    found.append(overlaps_of(id, schedule, timetables))
  }

  found.sorted_by(clash => clash.tallies.urgency())
}

fn overlaps_of(job: JobId, schedule: Plan, timetables: Timetables) -> List<Clash> {
  proved require is_expansion(timetables, schedule), Int(job) < schedule.jobs.size
  claim is_whole_truth(result, schedule, subject => is_overlap(subject) and subject.job == job)

  var found = List<Clash>()
  for other: JobId, _ in schedule.jobs {
    invariant is_whole_truth(
      found,
      schedule,
      subject => is_overlap(subject) and subject.job == job and Int(subject.other) < other,
    )

    found.append(Pair { schedule, job, other }.overlaps(timetables))
  }

  found
}

// A job can always overlap itself, but it only overlaps another if they clash on a resource.
fn Pair.overlaps(self, timetables: Timetables) -> List<Clash> {
  proved require @is_ready(timetables)
  claim is_whole_truth(
    result,
    @schedule,
    subject => is_overlap(subject) and subject.job == @job and subject.other == @other,
  )

  if @job != @other and not @clash_on_resource() { return [] }
  cause: Cause = if @job == @other { :overlaps_itself } else { :starts_during }
  during = @clashes(cause, @starts_during(timetables, cause))
  if @job >= @other { return during }
  during + @clashes(:starts_together, @starts_together(timetables))
}

spec fn Pair.is_ready(self, timetables: Timetables) -> Bool {
  is_expansion(timetables, @schedule)
    and Int(@job) < @schedule.jobs.size
    and Int(@other) < @schedule.jobs.size
}

spec fn Pair.subject(self, cause: Cause) -> Subject { Subject { job: @job, other: @other, cause } }

fn Pair.clash_on_resource(self) -> Bool {
  claim result == truth.clash_on_resource(@schedule, @job, @other)

  @schedule.jobs[@job].clashes_with(@schedule.jobs[@other])
}

fn Pair.starts_during(self, timetables: Timetables, cause: Cause) -> List<Occurrence> {
  proved require @is_ready(timetables)
  proved require if @job == @other {
    cause is :overlaps_itself
  } else {
    cause is :starts_during and truth.clash_on_resource(@schedule, @job, @other)
  }

  claim lists(result, @schedule, @subject(cause))

  starts = timetables[@job].starts_in_year()
  others = timetables[@other].starts
  takes = @schedule.jobs[@other].takes
  proof sees_the_year(timetables, @schedule, @job)
  proof sees_back(timetables, @schedule, @job, @other, takes.longest)
  prove every start: Instant, minutes: Minutes {
    if minutes <= takes.longest {
      truth.happens(@schedule, @subject(cause), start, minutes)
        == (starts.has(start) and compare.is_during(start, others, minutes))
    }
  }

  compare.starts_during(starts, others, takes)
}

// A shared start counts if it's in either job's year, so that their order in the file doesn't
// matter.
fn Pair.starts_together(self, timetables: Timetables) -> List<Occurrence> {
  proved require @is_ready(timetables),
    @job < @other,
    truth.clash_on_resource(@schedule, @job, @other)
  claim lists(result, @schedule, @subject(:starts_together))

  a = timetables[@job]
  b = timetables[@other]
  proof sees_the_year(timetables, @schedule, @job)
  proof sees_the_year(timetables, @schedule, @other)
  proof sees_back(timetables, @schedule, @other, @job, 0)
  starts = a.starts_between(min(a.year_start, b.year_start), max(a.year_end, b.year_end))
  compare.starts_together(starts, b.starts)
}

pub fn find_early_starts(schedule: Plan, timetables: Timetables) -> List<Clash> {
  proved require is_expansion(timetables, schedule)
  claim is_whole_truth(result, schedule, subject => not is_overlap(subject))

  var found = List<Clash>()
  for id: JobId, _ in schedule.jobs {
    invariant is_whole_truth(
      found,
      schedule,
      subject => not is_overlap(subject) and Int(subject.job) < id,
    )

    found.append(early_starts_of(id, schedule, timetables))
  }

  found.sorted_by(clash => clash.tallies.urgency())
}

fn early_starts_of(job: JobId, schedule: Plan, timetables: Timetables) -> List<Clash> {
  proved require is_expansion(timetables, schedule), Int(job) < schedule.jobs.size
  claim is_whole_truth(result, schedule, subject => not is_overlap(subject) and subject.job == job)

  lines = schedule.jobs[job].after
  var found = List<Clash>()
  for index, line in lines {
    invariant is_whole_truth(
      found,
      schedule,
      subject => not is_overlap(subject)
        and subject.job == job
        and lines[..index].any(done => done.input == subject.other),
    )

    found.append(Pair { schedule, job, other: line.input }.early_starts(timetables, line.within))
  }

  found
}

fn Pair.early_starts(self, timetables: Timetables, within: Minutes) -> List<Clash> {
  proved require @is_ready(timetables), @is_after(within)
  claim is_whole_truth(
    result,
    @schedule,
    subject => not is_overlap(subject) and subject.job == @job and subject.other == @other,
  )

  @clashes(:input_missing(within), @without_input(timetables, within))
    + @clashes(:input_unfinished, @with_unfinished_input(timetables, within))
}

spec fn Pair.is_after(self, within: Minutes) -> Bool {
  @schedule.jobs.get(Int(@job)) is some(job)
    and job.after.any(line => line.input == @other and line.within == within)
}

fn Pair.without_input(self, timetables: Timetables, within: Minutes) -> List<Occurrence> {
  proved require @is_ready(timetables), @is_after(within)
  claim lists(result, @schedule, @subject(:input_missing(within)))

  starts = timetables[@job].starts_in_year()
  inputs = timetables[@other].starts
  proof sees_the_year(timetables, @schedule, @job)
  proof sees_back(timetables, @schedule, @job, @other, within)
  prove every start: Instant {
    truth.verdict(@schedule, @subject(:input_missing(within)), start)
      == if starts.has(start) and not readiness.has_recent_input(start, inputs, within) {
        some(Certainty.certain)
      } else {
        none
      }
  }

  missing = readiness.without_input(starts, inputs, within)

  // Without this step, the proof needs the longer search.
  prove every found in missing {
    truth.names_right_run(@schedule, @subject(:input_missing(within)), found)
  } by {
    prove truth.is_in_year(@schedule, @job, found.start)
    prove not truth.starts_at(@schedule, @other, found.start)
    next_input_is_real(timetables, @schedule, @subject(:input_missing(within)), found)
  }

  missing
}

fn Pair.with_unfinished_input(self, timetables: Timetables, within: Minutes) -> List<Occurrence> {
  proved require @is_ready(timetables), @is_after(within)
  claim lists(result, @schedule, @subject(:input_unfinished))

  starts = timetables[@job].starts_in_year()
  inputs = timetables[@other].starts
  takes = @schedule.jobs[@other].takes
  proof sees_the_year(timetables, @schedule, @job)
  proof sees_back(timetables, @schedule, @job, @other, max(within, takes.longest))
  prove every start: Instant, minutes: Minutes {
    if minutes <= takes.longest {
      truth.happens(@schedule, @subject(:input_unfinished), start, minutes)
        == (starts.has(start)
          and readiness.has_recent_input(start, inputs, within)
          and readiness.is_input_running(start, inputs, minutes))
    }
  }

  readiness.with_unfinished_input(starts, inputs, takes, within)
}

// Returns one clash, or none if there are no occurrences.
fn Pair.clashes(self, cause: Cause, occurrences: [Occurrence]) -> List<Clash> {
  proved require lists(occurrences, @schedule, @subject(cause))
  claim is_whole_truth(result, @schedule, subject => subject == @subject(cause))

  if occurrences.is_empty() { return [] }
  proof counts_agree(occurrences, @schedule, @subject(cause), :certain)
  proof counts_agree(occurrences, @schedule, @subject(cause), :possible)
  [
    Clash {
      job: @job,
      other: @other,
      cause,
      tallies: Tallies {
        certain: @tally(occurrences, :certain),
        possible: @tally(occurrences, :possible),
      },
    },
  ]
}

// `occurrences` are all the runs that go wrong in this way, in order and with the right certainty.
spec fn lists(occurrences: [Occurrence], schedule: Plan, subject: Subject) -> Bool {
  compare.is_each_once_in_order(occurrences)
    and every found in occurrences {
      truth.verdict(schedule, subject, found.start) == found.certainty
        and truth.names_right_run(schedule, subject, found)
    }
    and every start: Instant {
      truth.verdict(schedule, subject, start) is none
        or occurrences.any(found => found.start == start)
    }
}

fn Pair.tally(self, occurrences: [Occurrence], certainty: Certainty) -> Tally<OtherStart>? {
  proved require compare.is_each_once_in_order(occurrences)
  claim (result is not none) == occurrences.any(found => found.certainty == certainty)
  claim if result is some(tally) {
    tally.certainty == certainty
      and tally.count == occurrences.count(found => found.certainty == certainty)
      and occurrences.has(truth.first_of(tally))
      and occurrences.all(found => found.certainty != certainty or tally.first <= found.start)
  }

  first = try occurrences.first_where(found => found.certainty == certainty)
  starts = occurrences.filter(found => found.certainty == certainty).map(found => found.start)
  Tally {
    certainty,
    count: starts.size,
    first: first.start,
    detail: first.other_start,
    patterns: patterns.find(starts, @schedule.zone_of(@job), @others(), @schedule.period),
  }
}

// A paused input is missing whatever its clock does, so its zone explains nothing.
fn Pair.others(self) -> Others {
  if @schedule.jobs[@other].is_paused { :group([]) } else { :pair(@schedule.zone_of(@other)) }
}

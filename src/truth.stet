// Says which runs go wrong, straight from the plan and for all of time. Nothing here runs. The
// claims in clashes.stet hold the findings to it, so it mustn't share their code or their margins.
import ./clashes { Cause, Clash, OtherStart }
import ./clock { Instant, minutes_per_day }
import ./compare { Certainty, Occurrence }
import ./plan { JobId, Plan }
import ./tallies { Tally }

// What a clash is about: the runs of `job` that go wrong in one way because of `other`.
pub data Subject { job: JobId, other: JobId, cause: Cause }

pub spec fn subject_of(clash: Clash) -> Subject {
  Subject { job: clash.job, other: clash.other, cause: clash.cause }
}

pub spec fn starts_at(schedule: Plan, id: JobId, instant: Instant) -> Bool {
  schedule.jobs.get(Int(id)) is some(job) and job.starts_at(schedule.zones[job.zone], instant)
}

pub spec fn is_in_year(schedule: Plan, id: JobId, instant: Instant) -> Bool {
  schedule.jobs.get(Int(id)) is some(job)
    and schedule.period.includes(schedule.zones[job.zone], instant)
}

// The job starts at some time from `first` to `last`, both included.
pub spec fn starts_between(schedule: Plan, id: JobId, first: Int, last: Int) -> Bool {
  any start: Instant { first <= start <= last and starts_at(schedule, id, start) }
}

// Neither job is paused, both name some resource, and they don't both only share it.
pub spec fn clash_on_resource(schedule: Plan, a: JobId, b: JobId) -> Bool {
  schedule.jobs.get(Int(a)) is some(job)
    and schedule.jobs.get(Int(b)) is some(other)
    and not (job.is_paused or other.is_paused)
    and any ours in job.written_resources {
      any theirs in other.written_resources {
        ours.name == theirs.name and not (ours.access is :shares and theirs.access is :shares)
      }
    }
}

// Says whether a run at `start` goes wrong in this way, if the other job's runs take `minutes`.
pub spec fn happens(schedule: Plan, subject: Subject, start: Instant, minutes: Int) -> Bool {
  Subject { job: id, other: other_id, cause } = subject
  job = schedule.jobs.get(Int(id)) else return false
  does_clash = clash_on_resource(schedule, id, other_id)
  is_checked = is_in_year(schedule, id, start)
  is_during = starts_between(schedule, other_id, start - minutes + 1, start - 1)

  starts_at(schedule, id, start) and match cause {
    :overlaps_itself => is_checked and id == other_id and is_during
    :starts_during => is_checked and id != other_id and does_clash and is_during

    // This is one cause for both jobs, and goes under the one that's first in the file.
    :starts_together => (is_checked or is_in_year(schedule, other_id, start))
      and id < other_id
      and does_clash
      and starts_at(schedule, other_id, start)
    :input_missing(within) => is_checked
      and job.after.any(line => line.input == other_id and line.within == within)
      and not starts_between(schedule, other_id, start - within, start)
    :input_unfinished => is_checked
      and job.after.any(
        line => line.input == other_id
          and starts_between(schedule, other_id, start - line.within, start)
      )
      and starts_between(schedule, other_id, start - minutes + 1, start)
  }
}

// It's certain if it happens with the shortest duration, and otherwise possible if it happens with
// the longest.
pub spec fn verdict(schedule: Plan, subject: Subject, start: Instant) -> Certainty? {
  other = try schedule.jobs.get(Int(subject.other))
  if happens(schedule, subject, start, other.takes.shortest) {
    :certain
  } else if happens(schedule, subject, start, other.takes.longest) {
    :possible
  } else {
    none
  }
}

// Lists the start of every run that has this verdict, in order.
pub spec fn occurrences(schedule: Plan, subject: Subject, certainty: Certainty) -> [Instant] {
  claim clock.is_ascending(result)
  claim every start: Instant {
    result.has(start) == (verdict(schedule, subject, start) == certainty)
  }

  from = clock.midnight(schedule.period.first) - minutes_per_day
  until = clock.next_midnight(schedule.period.last) + minutes_per_day
  prove every start: Instant {
    if verdict(schedule, subject, start) is not none { from <= start < until }
  } by {
    year_is_near(schedule, subject.job, start)
    year_is_near(schedule, subject.other, start)
  }

  clock.each_minute(from, until).filter(start => verdict(schedule, subject, start) == certainty)
}

// A job's year is within a day of the same dates in UTC.
pub proof fn year_is_near(schedule: Plan, id: JobId, instant: Instant) {
  spec end = clock.next_midnight(schedule.period.last)
  claim if is_in_year(schedule, id, instant) {
    clock.midnight(schedule.period.first) - minutes_per_day < instant < end + minutes_per_day
  }

  if is_in_year(schedule, id, instant) {
    prove instant + schedule.zone_of(id).offset_at(instant) < end
  }
}

// The run that's named beside an occurrence is real. If the input is missing, it's the input's next
// run within a day, and there's none only if it has none. Otherwise it can still be going,
// and is sure to be if the occurrence is certain. A run is never said to start during itself.
pub spec fn names_right_run(schedule: Plan, subject: Subject, found: Occurrence) -> Bool {
  other = schedule.jobs.get(Int(subject.other)) else return false
  is_missing = subject.cause is :input_missing(_)
  day_later = found.start + minutes_per_day
  match found.other_start {
    none => is_missing and not starts_between(schedule, subject.other, found.start, day_later)
    some(named) => starts_at(schedule, subject.other, named)
      and if is_missing {
        found.start < named <= day_later
          and not starts_between(schedule, subject.other, found.start, named - 1)
      } else {
        named <= found.start < named + other.takes.longest
          and (found.certainty is :possible or found.start < named + other.takes.shortest)
          and (named < found.start or subject.cause is :starts_together | :input_unfinished)
      }
  }
}

// There's a tally just if some run has this verdict, and it has their number and the first of them.
pub spec fn is_tally_of(
  schedule: Plan,
  subject: Subject,
  certainty: Certainty,
  tally: Tally<OtherStart>?,
) -> Bool {
  starts = occurrences(schedule, subject, certainty)
  match tally {
    none => starts.size == 0
    some(found) => found.certainty == certainty
      and found.count == starts.size
      and starts.first() == found.first
      and names_right_run(schedule, subject, first_of(found))
  }
}

pub spec fn first_of(tally: Tally<OtherStart>) -> Occurrence {
  Occurrence { start: tally.first, other_start: tally.detail, certainty: tally.certainty }
}

pub spec fn is_exact(schedule: Plan, clash: Clash) -> Bool {
  (clash.tallies.certain is not none or clash.tallies.possible is not none)
    and is_tally_of(schedule, subject_of(clash), :certain, clash.tallies.certain)
    and is_tally_of(schedule, subject_of(clash), :possible, clash.tallies.possible)
}

// Of the subjects that are `covered`, `found` has each one that ever goes wrong, once and exactly.
// It has nothing else.
pub spec fn is_whole_truth(found: [Clash], schedule: Plan, covered: fn(Subject) -> Bool) -> Bool {
  every clash in found { covered(subject_of(clash)) and is_exact(schedule, clash) }
    and every j in 0..found.size {
      every i in 0..j { subject_of(found[i]) != subject_of(found[j]) }
    }
    and every subject: Subject, start: Instant {
      if covered(subject) and verdict(schedule, subject, start) is not none {
        found.any(clash => subject_of(clash) == subject)
      }
    }
}

// Tells the causes of overlaps from those of early starts.
pub spec fn is_overlap(subject: Subject) -> Bool {
  subject.cause is :overlaps_itself | :starts_together | :starts_during
}

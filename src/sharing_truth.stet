// Says how many places are held in a shared resource, and which runs are over its limit, straight
// from the plan. Nothing here runs. The claims in sharing.stet hold the findings to it, so it
// mustn't share their code.
part proofs/sharing_truth

import ./clock { Instant, minutes_per_day }
import ./compare { Certainty }
import ./plan { Job, JobId, Plan }
import ./sharing { Holder, Holders, Overload, Peak }
import ./tallies { Tally }
import ./truth

pub spec fn shares(job: Job, resource: Str) -> Bool {
  not job.is_paused
    and any each in job.written_resources { each.name == resource and each.access is :shares }
}

// The job shares the resource, and has a run that starts at `start`, which is in its year.
pub spec fn is_sharing_run(schedule: Plan, id: JobId, resource: Str, start: Instant) -> Bool {
  schedule.jobs.get(Int(id)) is some(job)
    and shares(job, resource)
    and truth.starts_at(schedule, id, start)
    and truth.is_in_year(schedule, id, start)
}

// Counts the job's runs that hold a place at `now`, with its shortest duration if that's to be
// certain, and otherwise with its longest.
pub spec fn places_of(
  schedule: Plan,
  job: Job,
  resource: Str,
  now: Instant,
  certainty: Certainty,
) -> Int {
  zone = schedule.zones.get(Int(job.zone)) else return 0
  if not shares(job, resource) { return 0 }
  minutes = if certainty is :certain { job.takes.shortest } else { job.takes.longest }
  clock.each_minute(now - minutes + 1, now + 1)
    .count(start => is_instant(start) and job.starts_at(zone, start))
}

// A spec's numbers have no limits, but an instant has to fit in an Int.
pub spec fn is_instant(minute: Int) -> Bool { Int.min_value() <= minute <= Int.max_value() }

pub spec fn places(schedule: Plan, resource: Str, now: Instant, certainty: Certainty) -> Int {
  schedule.jobs.sum(job => places_of(schedule, job, resource, now, certainty))
}

// No sharing run in the year starts with more places held than `peak`, and one starts with just
// that many unless it's 0.
pub spec fn is_peak(schedule: Plan, resource: Str, certainty: Certainty, peak: Int) -> Bool {
  every id: JobId, start: Instant {
    if is_sharing_run(schedule, id, resource, start) {
      places(schedule, resource, start, certainty) <= peak
    }
  }
    and (peak == 0 or any id: JobId, start: Instant {
      is_sharing_run(schedule, id, resource, start)
        and places(schedule, resource, start, certainty) == peak
    })
}

pub spec fn is_exact_peak(schedule: Plan, peak: Peak) -> Bool {
  is_peak(schedule, peak.resource, :certain, peak.certain)
    and is_peak(schedule, peak.resource, :possible, peak.possible)
}

// `names` has each resource that a job shares, once, and no other.
pub spec fn lists_shared(names: [Text], schedule: Plan) -> Bool {
  every name: Text {
    names.has(name) == schedule.jobs.any(job => shares(job, name))
  }
    and every j in 0..names.size {
      every i in 0..j { names[i] != names[j] }
    }
}

pub spec fn has_every_peak(peaks: [Peak], schedule: Plan) -> Bool {
  lists_shared(peaks.map(peak => peak.resource), schedule)
    and every peak in peaks { is_exact_peak(schedule, peak) }
}

// A run is certain to be over the limit if it's so with every job's shortest duration, and
// otherwise that's possible if it's so with the longest.
pub spec fn verdict(schedule: Plan, id: JobId, resource: Str, start: Instant) -> Certainty? {
  limit = try schedule.limits.get(resource)
  if not is_sharing_run(schedule, id, resource, start) {
    none
  } else if places(schedule, resource, start, :certain) > limit {
    :certain
  } else if places(schedule, resource, start, :possible) > limit {
    :possible
  } else {
    none
  }
}

// Lists the start of every run of the job that has this verdict, in order.
pub spec fn occurrences(
  schedule: Plan,
  id: JobId,
  resource: Str,
  certainty: Certainty,
) -> [Instant] {
  claim clock.is_ascending(result)
  claim every start: Instant {
    result.has(start) == (verdict(schedule, id, resource, start) == certainty)
  }

  from = clock.midnight(schedule.period.first) - minutes_per_day
  until = clock.next_midnight(schedule.period.last) + minutes_per_day
  prove every start: Instant {
    if verdict(schedule, id, resource, start) is not none { from <= start < until }
  } by {
    truth.year_is_near(schedule, id, start)
  }

  clock.each_minute(from, until)
    .filter(start => verdict(schedule, id, resource, start) == certainty)
}

// `holders` has each job that holds places at `now`, in the file's order and with its number of
// them.
pub spec fn names_holders(
  schedule: Plan,
  resource: Str,
  now: Instant,
  certainty: Certainty,
  holders: [Holder],
) -> Bool {
  every holder in holders {
    holder.runs > 0
      and schedule.jobs.get(Int(holder.job)) is some(job)
      and holder.runs == places_of(schedule, job, resource, now, certainty)
  }
    and every j in 0..holders.size {
      every i in 0..j { holders[i].job < holders[j].job }
    }
    and holders.sum(holder => holder.runs) == places(schedule, resource, now, certainty)
}

// There's a tally just if some run has this verdict, and it has their number and the first of them.
pub spec fn is_tally_of(
  schedule: Plan,
  id: JobId,
  resource: Str,
  certainty: Certainty,
  tally: Tally<Holders>?,
) -> Bool {
  starts = occurrences(schedule, id, resource, certainty)
  match tally {
    none => starts.size == 0
    some(found) => found.certainty == certainty
      and found.count == starts.size
      and starts.first() == found.first
      and names_holders(schedule, resource, found.first, certainty, found.detail)
  }
}

pub spec fn is_exact(schedule: Plan, found: Overload) -> Bool {
  schedule.limits.get(found.resource) == found.limit
    and (found.tallies.certain is not none or found.tallies.possible is not none)
    and is_tally_of(schedule, found.job, found.resource, :certain, found.tallies.certain)
    and is_tally_of(schedule, found.job, found.resource, :possible, found.tallies.possible)
}

// Of the jobs and resources that are `covered`, `found` has each pair that's ever over the limit,
// once and exactly. It has nothing else.
pub spec fn is_whole_truth(
  found: [Overload],
  schedule: Plan,
  covered: fn(JobId, Text) -> Bool,
) -> Bool {
  every each in found {
    covered(each.job, each.resource) and is_exact(schedule, each)
  }
    and every j in 0..found.size {
      every i in 0..j {
        found[i].job != found[j].job or found[i].resource != found[j].resource
      }
    }
    and every id: JobId, resource: Text, start: Instant {
      if covered(id, resource) and verdict(schedule, id, resource, start) is not none {
        found.any(each => each.job == id and each.resource == resource)
      }
    }
}

// One run, with the time that it really takes.
pub data Run { job: JobId, start: Instant, minutes: Int }

// These are different runs of jobs that share the resource, and all of them are going at `now`.
pub spec fn are_sharing_at(schedule: Plan, resource: Str, runs: [Run], now: Instant) -> Bool {
  runs.all_distinct(run => (run.job, run.start)) and every run in runs {
    schedule.jobs.get(Int(run.job)) is some(job)
      and shares(job, resource)
      and truth.starts_at(schedule, run.job, run.start)
      and run.minutes <= job.takes.longest
      and run.start <= now < run.start + run.minutes
  }
}

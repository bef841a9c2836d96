// Says how many places are held in a shared resource, straight from the plan and for all of time.
// Nothing here runs. The claims in sharing.stet hold it to this, so it mustn't share their code.
import ./clock { Instant }
import ./compare { Certainty }
import ./plan { Job, JobId, Plan }
import ./sharing { Peak }
import ./truth

pub spec fn shares(job: Job, resource: Str) -> Bool {
  any each in job.resources { each.name == resource and each.access is :shares }
}

// The job shares the resource, and has a run that starts at `start`, which is in its year.
pub spec fn is_sharing_run(schedule: Plan, id: JobId, resource: Str, start: Instant) -> Bool {
  schedule.jobs.get(Int(id)) is some(job)
    and shares(job, resource)
    and truth.starts_at(schedule, id, start)
    and truth.is_in_year(schedule, id, start)
}

// Counts the job's runs that hold a place at `now`, with its shortest duration if that's to be
// certain, and otherwise with its longest.
pub spec fn places_of(
  schedule: Plan,
  job: Job,
  resource: Str,
  now: Instant,
  certainty: Certainty,
) -> Int {
  zone = schedule.zones.get(Int(job.zone)) else return 0
  if not shares(job, resource) { return 0 }
  minutes = if certainty is :certain { job.takes.shortest } else { job.takes.longest }
  clock.each_minute(now - minutes + 1, now + 1)
    .count(start => is_instant(start) and job.starts_at(zone, start))
}

// A spec's numbers have no limits, but an instant has to fit in an Int.
pub spec fn is_instant(minute: Int) -> Bool { Int.min_value() <= minute <= Int.max_value() }

pub spec fn places(schedule: Plan, resource: Str, now: Instant, certainty: Certainty) -> Int {
  schedule.jobs.sum(job => places_of(schedule, job, resource, now, certainty))
}

// No sharing run in the year starts with more places held than `peak`, and one starts with just
// that many unless it's 0.
pub spec fn is_peak(schedule: Plan, resource: Str, certainty: Certainty, peak: Int) -> Bool {
  every id: JobId, start: Instant {
    if is_sharing_run(schedule, id, resource, start) {
      places(schedule, resource, start, certainty) <= peak
    }
  }
    and (peak == 0 or any id: JobId, start: Instant {
      is_sharing_run(schedule, id, resource, start)
        and places(schedule, resource, start, certainty) == peak
    })
}

pub spec fn is_exact_peak(schedule: Plan, peak: Peak) -> Bool {
  is_peak(schedule, peak.resource, :certain, peak.certain)
    and is_peak(schedule, peak.resource, :possible, peak.possible)
}

// `names` has each resource that a job shares, once, and no other.
pub spec fn lists_shared(names: [Text], schedule: Plan) -> Bool {
  every name: Text {
    names.has(name) == schedule.jobs.any(job => shares(job, name))
  }
    and every j in 0..names.size {
      every i in 0..j { names[i] != names[j] }
    }
}

pub spec fn has_every_peak(peaks: [Peak], schedule: Plan) -> Bool {
  lists_shared(peaks.map(peak => peak.resource), schedule)
    and every peak in peaks { is_exact_peak(schedule, peak) }
}

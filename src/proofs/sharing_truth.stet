// The lemmas that connect real runs with the places that are counted.
part of sharing_truth

// Whatever the runs really take, each has a place of its own among those that can be held. This
// goes through the first `job_count` jobs.
pub proof fn each_run_has_a_place(
  schedule: Plan,
  resource: Str,
  runs: [Run],
  now: Instant,
  job_count: Int,
) {
  require are_sharing_at(schedule, resource, runs, now), 0 <= job_count <= schedule.jobs.size
  decreases job_count
  claim runs.count(run => Int(run.job) < job_count)
    <= schedule.jobs[..job_count].sum(job => places_of(schedule, job, resource, now, :possible))

  if job_count > 0 {
    each_run_has_a_place(schedule, resource, runs, now, job_count - 1)
    own_runs_have_places(schedule, resource, runs, now, job_count - 1)
  }
}

proof fn own_runs_have_places(
  schedule: Plan,
  resource: Str,
  runs: [Run],
  now: Instant,
  index: Int,
) {
  require are_sharing_at(schedule, resource, runs, now), 0 <= index < schedule.jobs.size

  spec job = schedule.jobs[index]
  claim runs.count(run => Int(run.job) == index)
    <= places_of(schedule, job, resource, now, :possible)

  spec own = runs.filter(run => Int(run.job) == index)
  spec starts = clock.each_minute(now - job.takes.longest + 1, now + 1)
    .filter(start => is_instant(start) and job.starts_at(schedule.zones[job.zone], start))
  prove every run in own { starts.has(run.start) }
  pigeonhole(own, run => run.start, starts)
}

pub proof fn has_a_peak(peaks: [Peak], schedule: Plan, id: JobId, resource: Text, start: Instant) {
  require has_every_peak(peaks, schedule), is_sharing_run(schedule, id, resource, start)
  claim peaks.any(
    peak => peak.resource == resource
      and places(schedule, resource, start, :possible) <= peak.possible
  )

  prove peaks.map(peak => peak.resource).has(resource)
}

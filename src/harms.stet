// The harms that a report must never do, each proved from the claims on `findings.find`. They're
// worded from the user's side, so that a slip in one of the rules doesn't carry over to them.
part of findings

// A plan is never passed if two runs can hold a resource in the same minute though one of them
// needs it to itself, or if a job can run twice at once. `a`'s run is the one that starts later, if
// either does.
pub proof fn a_clean_plan_has_no_overlap(
  schedule: Plan,
  a: JobId,
  a_start: Instant,
  b: JobId,
  b_start: Instant,
  b_minutes: Int,
  a_holds: Resource,
  b_holds: Resource,
) {
  require Int(a) < schedule.jobs.size, truth.starts_at(schedule, a, a_start)
  require Int(b) < schedule.jobs.size, truth.starts_at(schedule, b, b_start)
  require truth.is_in_year(schedule, a, a_start), b_minutes <= schedule.jobs[b].takes.longest
  require b_start <= a_start < b_start + b_minutes
  require if a == b {
    a_start != b_start
  } else {
    schedule.jobs[a].written_resources.has(a_holds)
      and schedule.jobs[b].written_resources.has(b_holds)
      and a_holds.name == b_holds.name
      and (a_holds.access is :uses or b_holds.access is :uses)
  }

  spec subject = if a == b {
    Subject { job: a, other: b, cause: :overlaps_itself }
  } else if a_start != b_start {
    Subject { job: a, other: b, cause: :starts_during }
  } else if a < b {
    Subject { job: a, other: b, cause: :starts_together }
  } else {
    Subject { job: b, other: a, cause: :starts_together }
  }

  claim if find(schedule) returns found { found.count() > 0 }

  // Whatever else is found, this very run is reported.
  claim if find(schedule) returns found { counts_run(found.overlaps, schedule, subject, a_start) }

  prove truth.verdict(schedule, subject, a_start) is not none
}

// One of the findings is about this subject, and the run at `start` is among those that it counts.
spec fn counts_run(found: [Clash], schedule: Plan, subject: Subject, start: Instant) -> Bool {
  truth.verdict(schedule, subject, start) is not none
    and found.any(clash => truth.subject_of(clash) == subject and truth.is_exact(schedule, clash))
}

// A plan is never passed if a run can lack its data.
pub proof fn a_clean_plan_has_its_data(
  schedule: Plan,
  job: JobId,
  start: Instant,
  line: Dependency,
) {
  require Int(job) < schedule.jobs.size, schedule.jobs[job].after.has(line)
  require truth.starts_at(schedule, job, start), truth.is_in_year(schedule, job, start)

  spec missing = Subject { job, other: line.input, cause: :input_missing(line.within) }
  spec unfinished = Subject { ..missing, cause: :input_unfinished }
  claim if find(schedule) returns found { found.count() > 0 or has_its_data(schedule, line, start) }

  // Whatever else is found, a run that isn't reported has its data.
  claim if find(schedule) returns found {
    counts_run(found.early_starts, schedule, missing, start)
      or counts_run(found.early_starts, schedule, unfinished, start)
      or has_its_data(schedule, line, start)
  }

  longest = schedule.jobs[line.input].takes.longest
  prove truth.verdict(schedule, missing, start) is not none
    or truth.verdict(schedule, unfinished, start) is not none
    or not truth.starts_between(schedule, line.input, start - longest + 1, start)
}

// The input has a recent run, and every run of it so far has ended, however slow it was.
spec fn has_its_data(schedule: Plan, line: Dependency, start: Instant) -> Bool {
  producer = schedule.jobs.get(Int(line.input)) else return false
  truth.starts_between(schedule, line.input, start - line.within, start) and every input: Instant {
    if input <= start and truth.starts_at(schedule, line.input, input) {
      input + producer.takes.longest <= start
    }
  }
}

// A plan is never passed if a run is due at a time that its clock doesn't show just once.
pub proof fn a_clean_plan_keeps_its_times(schedule: Plan, id: JobId, due: WallTime) {
  require Int(id) < schedule.jobs.size, schedule.jobs[id].is_due_at(due)
  require clock.midnight(schedule.period.first) <= due < clock.next_midnight(schedule.period.last)

  spec zone = schedule.zone_of(id)
  claim if find(schedule) returns found {
    found.count() > 0 or not (zone.skips(due) or zone.repeats(due))
  }

  prove if zone.skips(due) {
    irregular.befalls(:skipped_time, schedule.jobs[id], zone, schedule.period)
  }

  prove if zone.repeats(due) {
    irregular.befalls(:repeated_time, schedule.jobs[id], zone, schedule.period)
  }
}

// A plan is never passed if more runs than a resource's limit can share it in the same minute, and
// a peak is never too low to be a safe limit. `last` is the latest of those runs to start.
pub proof fn a_clean_plan_keeps_its_limits(
  schedule: Plan,
  resource: Text,
  runs: [sharing_truth.Run],
  last: sharing_truth.Run,
  now: Instant,
) {
  require sharing_truth.are_sharing_at(schedule, resource, runs, now)
  require runs.has(last), runs.all(run => run.start <= last.start)
  require truth.is_in_year(schedule, last.job, last.start)
  claim if find(schedule) returns found and schedule.limits.get(resource) is some(limit) {
    runs.size <= limit or found.count() > 0
  }

  claim if find(schedule) returns found {
    found.peaks.any(peak => peak.resource == resource and runs.size <= peak.possible)
  }

  sharing_truth.each_run_has_a_place(schedule, resource, runs, last.start, schedule.jobs.size)
  prove runs.size <= sharing_truth.places(schedule, resource, last.start, :possible)
  if find(schedule) returns found {
    sharing_truth.has_a_peak(found.peaks, schedule, last.job, resource, last.start)
  }

  prove if schedule.limits.get(resource) is some(limit) and runs.size > limit {
    sharing_truth.verdict(schedule, last.job, resource, last.start) is not none
  }
}

// A paused job is never blamed. It overlaps nothing, holds no place and has no finding of its own.
pub proof fn a_paused_job_is_in_nobodys_way(schedule: Plan, id: JobId) {
  require Int(id) < schedule.jobs.size, schedule.jobs[id].is_paused
  claim every resource: Text, now: Instant, certainty: Certainty {
    sharing_truth.places_of(schedule, schedule.jobs[id], resource, now, certainty) == 0
  }

  claim if find(schedule) returns found {
    found.overlaps.all(clash => clash.job != id and clash.other != id)
      and found.irregularities.all(each => each.job != id)
      and found.early_starts.all(
        clash => clash.job != id and (clash.other != id or clash.cause is :input_missing(_))
      )
      and found.overloads.all(
        each => each.job != id
          and not is_holder(id, each.tallies.certain)
          and not is_holder(id, each.tallies.possible)
      )
  }

  if find(schedule) returns found {
    prove every clash in found.overlaps { clash.job != id and clash.other != id } by {
      a_clash_is_of_real_runs(schedule, clash, id)
    }

    prove every clash in found.early_starts {
      clash.job != id and (clash.other != id or clash.cause is :input_missing(_))
    } by {
      a_clash_is_of_real_runs(schedule, clash, id)
    }

    prove every each in found.overloads {
      each.job != id
        and not is_holder(id, each.tallies.certain)
        and not is_holder(id, each.tallies.possible)
    } by {
      a_tally_is_of_sharers(schedule, each.job, each.resource, :certain, each.tallies.certain, id)
      a_tally_is_of_sharers(schedule, each.job, each.resource, :possible, each.tallies.possible, id)
    }
  }
}

spec fn is_holder(id: JobId, tally: Tally<Holders>?) -> Bool {
  tally is some(held) and held.detail.any(holder => holder.job == id)
}

// Pausing a job never hides that another has lost its data.
pub proof fn a_paused_input_is_missed(
  schedule: Plan,
  job: JobId,
  start: Instant,
  line: Dependency,
) {
  require Int(job) < schedule.jobs.size, schedule.jobs[job].after.has(line)
  require truth.starts_at(schedule, job, start), truth.is_in_year(schedule, job, start)
  require schedule.jobs[line.input].is_paused

  spec missing = Subject { job, other: line.input, cause: :input_missing(line.within) }
  claim if find(schedule) returns found {
    found.early_starts.any(clash => truth.subject_of(clash) == missing)
  }

  prove truth.verdict(schedule, missing, start) is some(:certain)
}

// The lemmas that say which jobs a true finding can name.
part of findings

// A clash has a first run, and names a real run of the other job unless that's missing.
proof fn a_clash_is_of_real_runs(schedule: Plan, clash: Clash, paused: JobId) {
  require truth.is_exact(schedule, clash)
  require Int(paused) < schedule.jobs.size, schedule.jobs[paused].is_paused
  claim clash.job != paused and (clash.other != paused or clash.cause is :input_missing(_))

  // Whichever tally it has begins with a real run, and a paused job has none.
  if clash.tallies.certain is some(tally) {
    prove truth.starts_at(schedule, clash.job, tally.first)
  } else if clash.tallies.possible is some(tally) {
    prove truth.starts_at(schedule, clash.job, tally.first)
  }
}

proof fn a_tally_is_of_sharers(
  schedule: Plan,
  job: JobId,
  resource: Str,
  certainty: Certainty,
  tally: Tally<Holders>?,
  paused: JobId,
) {
  require sharing_truth.is_tally_of(schedule, job, resource, certainty, tally)
  require Int(paused) < schedule.jobs.size, schedule.jobs[paused].is_paused
  claim tally is none or (job != paused and not is_holder(paused, tally))
}

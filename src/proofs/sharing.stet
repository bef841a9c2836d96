// The lemmas that connect the timetables' lists with what sharing_truth.stet says.
part of sharing

// Every job's year is within these minutes.
spec fn is_counted(schedule: Plan, now: Int) -> Bool {
  clock.midnight(schedule.period.first) - minutes_per_day
    <= now
    < clock.next_midnight(schedule.period.last) + minutes_per_day
}

spec fn has_places(held: Occupancy, schedule: Plan, resource: Str, certainty: Certainty) -> Bool {
  every now: Instant {
    held.covers(now) == is_counted(schedule, now)
      and (not held.covers(now) or held.going(now) == places(schedule, resource, now, certainty))
  }
}

spec fn Pool.is_ready(self) -> Bool {
  is_expansion(@timetables, @schedule)
    and has_places(@fewest, @schedule, @resource, :certain)
    and has_places(@most, @schedule, @resource, :possible)
}

spec fn Pool.is_sharer(self, id: JobId) -> Bool {
  @schedule.jobs.get(Int(id)) is some(job) and shares(job, @resource)
}

spec fn Pool.has_limit(self, limit: Limit) -> Bool { @schedule.limits.get(@resource) == limit }

// A timetable has all the runs that hold a place, in any minute that's counted.
proof fn sees_the_places(
  timetables: Timetables,
  schedule: Plan,
  id: JobId,
  resource: Str,
  now: Instant,
  certainty: Certainty,
) {
  require is_expansion(timetables, schedule), Int(id) < schedule.jobs.size
  require is_counted(schedule, now), shares(schedule.jobs[id], resource)

  spec job = schedule.jobs[id]
  spec minutes = holding_time(job.takes, certainty)
  claim timetables[id].starts.count(start => start <= now < start + minutes)
    == places_of(schedule, job, resource, now, certainty)

  spec zone = schedule.zones[job.zone]
  prove every start: Instant {
    if start <= now < start + minutes {
      timetables[id].starts.has(start) == job.starts_at(zone, start)
    }
  }

  spec listed = timetables[id].starts.filter(start => start <= now < start + minutes)
  spec real = clock.each_minute(now - minutes + 1, now + 1)
    .filter(start => sharing_truth.is_instant(start) and job.starts_at(zone, start))
  prove every start in listed { real.has(start) }
  prove every start in real { listed.has(start) }
  same_members_sorted(listed, real, (a, b) => a < b)
}

// A sharing job's starts in its year are just its sharing runs, and each is in a minute that's
// counted.
proof fn sees_the_runs(timetables: Timetables, schedule: Plan, id: JobId, resource: Str) {
  require is_expansion(timetables, schedule), Int(id) < schedule.jobs.size
  require shares(schedule.jobs[id], resource)

  spec own = timetables[id]
  claim every start: Instant {
    is_sharing_run(schedule, id, resource, start)
      == (own.starts.has(start) and own.year_start <= start < own.year_end)
  }

  claim every start: Instant {
    if own.year_start <= start < own.year_end { is_counted(schedule, start) }
  }
}

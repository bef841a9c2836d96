// Counts the places that are held in each shared resource, and finds the runs that start with one
// over its limit. A run that shares a resource holds one place in it.
import ./clock { Instant, Zone, minutes_per_day }
import ./compare { Certainty }
import ./occupancy { Counter, Occupancy }
import ./patterns { Pattern }
import ./plan { Durations, JobId, Limit, Minutes, Plan, ZoneId }
import ./timetable { Timetables }

// The most places that are held as any of a resource's sharing runs in the year starts, with the
// shortest durations and with the longest.
pub data Peak { resource: Text, certain: Int, possible: Int }

// All the runs of `job` that start with `resource` over its limit. It has at least one tally.
pub data Overload { job: JobId, resource: Text, limit: Limit, certain: Tally?, possible: Tally? }

// `holders` are the jobs that hold places at the first occurrence, in the file's order.
pub data Tally { count: Int, first: Instant, holders: List<Holder>, patterns: List<Pattern> }

pub data Holder { job: JobId, runs: Int }

pub data Usage { peaks: List<Peak>, overloads: List<Overload> }

// One shared resource, with the places that are held in each minute if every run takes its shortest
// duration, and if it takes its longest.
type Pool {
  schedule: read Plan,
  timetables: read Timetables,
  resource: Str,
  fewest: Occupancy,
  most: Occupancy,
}

pub fn find(schedule: Plan, timetables: Timetables) -> Usage {
  var peaks = List<Peak>(), overloads = List<Overload>()
  for resource in schedule.shared_resources() {
    pool = Pool {
      schedule,
      timetables,
      resource,
      fewest: count_places(schedule, timetables, resource, :certain),
      most: count_places(schedule, timetables, resource, :possible),
    }

    peaks.push(Peak { resource, certain: pool.peak(pool.fewest), possible: pool.peak(pool.most) })
    if schedule.limits.get(resource) is some(limit) { overloads.append(pool.overloads(limit)) }
  }

  Usage { peaks, overloads: most_urgent_first(overloads, schedule) }
}

// How long a run is certain to hold its place, or how long it possibly does.
fn holding_time(takes: Durations, certainty: Certainty) -> Minutes {
  match certainty {
    :certain => takes.shortest
    :possible => takes.longest
  }
}

// A clock is less than a day from UTC, so the answer covers every job's year.
fn count_places(
  schedule: Plan,
  timetables: Timetables,
  resource: Str,
  certainty: Certainty,
) -> Occupancy {
  var counter = Counter.new(
    clock.midnight(schedule.period.first) - minutes_per_day,
    clock.next_midnight(schedule.period.last) + minutes_per_day,
  )
  for id: JobId, job in schedule.jobs {
    if job.shares(resource) {
      counter.add_runs(timetables[id].starts, holding_time(job.takes, certainty))
    }
  }

  counter.finish()
}

fn Pool.peak(self, held: Occupancy) -> Int {
  var most = 0
  for id: JobId, job in @schedule.jobs {
    if not job.shares(@resource) { continue }
    for start in @timetables[id].starts_in_year() { most = max(most, held.at(start)) }
  }

  most
}

fn Pool.overloads(self, limit: Limit) -> List<Overload> {
  zones = @zones()
  var found = List<Overload>()
  for id: JobId, job in @schedule.jobs {
    if not job.shares(@resource) { continue }
    certain = @tally(id, limit, :certain, zones)
    possible = @tally(id, limit, :possible, zones)
    if certain is not none or possible is not none {
      found.push(Overload { job: id, resource: @resource, limit, certain, possible })
    }
  }

  found
}

// The zones of the jobs that share the resource.
fn Pool.zones(self) -> List<Zone> {
  var ids = List<ZoneId>()
  for job in @schedule.jobs {
    if job.shares(@resource) { ids.push_unique(job.zone) }
  }

  ids.map(id => @schedule.zones[id])
}

// Says whether a sharing run that starts at `start` is over the limit.
fn Pool.verdict(self, start: Instant, limit: Limit) -> Certainty? {
  if @fewest.at(start) > limit {
    :certain
  } else if @most.at(start) > limit {
    :possible
  } else {
    none
  }
}

fn Pool.tally(self, job: JobId, limit: Limit, certainty: Certainty, zones: [Zone]) -> Tally? {
  starts = @timetables[job].starts_in_year().filter(start => @verdict(start, limit) == certainty)
  first = try starts.first()
  Tally {
    count: starts.size,
    first,
    holders: @holders(first, certainty),
    patterns: patterns.find_among(starts, @schedule.zone_of(job), zones),
  }
}

fn Pool.holders(self, now: Instant, certainty: Certainty) -> List<Holder> {
  var found = List<Holder>()
  for id: JobId, job in @schedule.jobs {
    if not job.shares(@resource) { continue }
    minutes = holding_time(job.takes, certainty)
    runs = @timetables[id].starts_between(now - minutes + 1, now + 1).size
    if runs > 0 { found.push(Holder { job: id, runs }) }
  }

  found
}

// Those with a certain occurrence come first, and each group is in order of time. Ties go by the
// file's order of jobs, and then by the job's order of resources.
fn most_urgent_first(found: [Overload], schedule: Plan) -> List<Overload> {
  found.sorted_by(overload => {
    leading = overload.certain else overload.possible else panic("an overload has a tally")
    position = schedule.jobs[overload.job].resources.find_where(
      each => each.name == overload.resource
    ) else panic("the job shares the resource")
    (overload.certain is none, leading.first, Int(overload.job), position)
  })
}

// Counts the places that are held in each shared resource, and finds the runs that start with one
// over its limit. A run that shares a resource holds one place in it.
part proofs/sharing

import ./clock { Instant, Zone, minutes_per_day }
import ./compare { Certainty }
import ./occupancy { Counter, Occupancy }
import ./patterns
import ./plan { Durations, JobId, Limit, Minutes, Plan, ZoneId }
import ./sharing_truth { is_sharing_run, is_whole_truth, places, places_of, shares }
import ./tallies { Tallies, Tally }
import ./timetable { Timetables, is_expansion }

// The most places that are held as any of a resource's sharing runs in the year starts, with the
// shortest durations and with the longest.
pub data Peak { resource: Text, certain: Int, possible: Int }

// All the runs of `job` that start with `resource` over its limit.
pub data Overload { job: JobId, resource: Text, limit: Limit, tallies: Tallies<Holders> }

// The jobs that hold places in some minute, in the file's order.
pub type Holders = List<Holder>

pub data Holder { job: JobId, runs: Int }

pub data Usage { peaks: List<Peak>, overloads: List<Overload> }

// One shared resource, with the places that are held in each minute if every run takes its shortest
// duration, and if it takes its longest.
type Pool {
  schedule: read Plan,
  timetables: read Timetables,
  resource: Str,
  fewest: Occupancy,
  most: Occupancy,
}

pub fn find(schedule: Plan, timetables: Timetables) -> Usage {
  proved require is_expansion(timetables, schedule)
  claim sharing_truth.has_every_peak(result.peaks, schedule)
  claim is_whole_truth(result.overloads, schedule, (_, _) => true)

  resources = schedule.shared_resources()
  var peaks = List<Peak>(), overloads = List<Overload>()
  for index, resource in resources {
    invariant peaks.map(peak => peak.resource) == resources[..index]
    invariant every peak in peaks { sharing_truth.is_exact_peak(schedule, peak) }
    invariant is_whole_truth(overloads, schedule, (_, name) => resources[..index].has(name))

    pool = Pool {
      schedule,
      timetables,
      resource,
      fewest: count_places(schedule, timetables, resource, :certain),
      most: count_places(schedule, timetables, resource, :possible),
    }

    peaks.push(Peak { resource, certain: pool.peak(:certain), possible: pool.peak(:possible) })
    if schedule.limits.get(resource) is some(limit) { overloads.append(pool.overloads(limit)) }
  }

  Usage {
    peaks,
    overloads: overloads.sorted_by(each => (each.tallies.urgency(), each.place_in(schedule))),
  }
}

// How long a run is certain to hold its place, or how long it possibly does.
fn holding_time(takes: Durations, certainty: Certainty) -> Minutes {
  match certainty {
    :certain => takes.shortest
    :possible => takes.longest
  }
}

// A clock is less than a day from UTC, so the answer covers every job's year.
fn count_places(
  schedule: Plan,
  timetables: Timetables,
  resource: Str,
  certainty: Certainty,
) -> Occupancy {
  proved require is_expansion(timetables, schedule)
  claim has_places(result, schedule, resource, certainty)

  var counter = Counter.new(
    clock.midnight(schedule.period.first) - minutes_per_day,
    clock.next_midnight(schedule.period.last) + minutes_per_day,
  )
  for id: JobId, job in schedule.jobs {
    invariant every now: Instant {
      counter.covers(now) == is_counted(schedule, now)
        and (not counter.covers(now)
          or counter.going(now) == schedule.jobs[..Int(id)].sum(
            done => places_of(schedule, done, resource, now, certainty)
          ))
    }

    if job.shares(resource) {
      prove every now: Instant {
        if is_counted(schedule, now) {
          timetables[id].starts.count(
            start => start <= now < start + holding_time(job.takes, certainty)
          ) == places_of(schedule, job, resource, now, certainty)
        }
      } by {
        sees_the_places(timetables, schedule, id, resource, now, certainty)
      }

      counter.add_runs(timetables[id].starts, holding_time(job.takes, certainty))
    }
  }

  counter.finish()
}

fn Pool.held(self, now: Instant, certainty: Certainty) -> Int {
  proved require @is_ready()
  claim result == places(@schedule, @resource, now, certainty)

  match certainty {
    :certain => @fewest.at(now)
    :possible => @most.at(now)
  }
}

fn Pool.peak(self, certainty: Certainty) -> Int {
  proved require @is_ready()
  claim sharing_truth.is_peak(@schedule, @resource, certainty, result)

  var most = 0
  for id: JobId, job in @schedule.jobs {
    invariant every done: JobId, start: Instant {
      if Int(done) < id and is_sharing_run(@schedule, done, @resource, start) {
        places(@schedule, @resource, start, certainty) <= most
      }
    }

    invariant most == 0 or any done: JobId, start: Instant {
      is_sharing_run(@schedule, done, @resource, start)
        and places(@schedule, @resource, start, certainty) == most
    }

    if not job.shares(@resource) { continue }
    most = max(most, @peak_of(id, certainty))
  }

  most
}

fn Pool.peak_of(self, job: JobId, certainty: Certainty) -> Int {
  proved require @is_ready(), @is_sharer(job)
  claim every start: Instant {
    if is_sharing_run(@schedule, job, @resource, start) {
      places(@schedule, @resource, start, certainty) <= result
    }
  }

  claim result == 0 or any start: Instant {
    is_sharing_run(@schedule, job, @resource, start)
      and places(@schedule, @resource, start, certainty) == result
  }

  proof sees_the_runs(@timetables, @schedule, job, @resource)
  starts = @timetables[job].starts_in_year()
  var most = 0
  for index, start in starts {
    invariant every done in starts[..index] {
      places(@schedule, @resource, done, certainty) <= most
    }

    invariant most == 0
      or any done in starts { places(@schedule, @resource, done, certainty) == most }

    most = max(most, @held(start, certainty))
  }

  most
}

fn Pool.overloads(self, limit: Limit) -> List<Overload> {
  proved require @is_ready(), @has_limit(limit)
  claim is_whole_truth(result, @schedule, (_, name) => name == @resource)

  zones = @zones()
  var found = List<Overload>()
  for id: JobId, job in @schedule.jobs {
    invariant is_whole_truth(found, @schedule, (done, name) => Int(done) < id and name == @resource)

    if not job.shares(@resource) { continue }
    certain = @tally(id, limit, :certain, zones)
    possible = @tally(id, limit, :possible, zones)
    if certain is not none or possible is not none {
      found.push(Overload {
        job: id,
        resource: @resource,
        limit,
        tallies: Tallies { certain, possible },
      })
    }
  }

  found
}

// The zones of the jobs that share the resource.
fn Pool.zones(self) -> List<Zone> {
  var ids = List<ZoneId>()
  for job in @schedule.jobs {
    if job.shares(@resource) { ids.push_unique(job.zone) }
  }

  ids.map(id => @schedule.zones[id])
}

// Says whether a sharing run that starts at `start` is over the limit.
fn Pool.verdict(self, start: Instant, limit: Limit) -> Certainty? {
  proved require @is_ready()

  if @held(start, :certain) > limit {
    :certain
  } else if @held(start, :possible) > limit {
    :possible
  } else {
    none
  }
}

fn Pool.starts_over(self, job: JobId, limit: Limit, certainty: Certainty) -> List<Instant> {
  proved require @is_ready(), @is_sharer(job), @has_limit(limit)
  claim clock.is_ascending(result)
  claim every start: Instant {
    result.has(start) == (sharing_truth.verdict(@schedule, job, @resource, start) == certainty)
  }

  proof sees_the_runs(@timetables, @schedule, job, @resource)
  starts = @timetables[job].starts_in_year()
  var over = List<Instant>()
  for index, start in starts {
    invariant clock.is_ascending(over)
    invariant every done: Instant {
      over.has(done)
        == (starts[..index].has(done)
          and sharing_truth.verdict(@schedule, job, @resource, done) == certainty)
    }

    if @verdict(start, limit) == certainty { over.push(start) }
  }

  over
}

fn Pool.tally(
  self,
  job: JobId,
  limit: Limit,
  certainty: Certainty,
  zones: [Zone],
) -> Tally<Holders>? {
  proved require @is_ready(), @is_sharer(job), @has_limit(limit)
  claim sharing_truth.is_tally_of(@schedule, job, @resource, certainty, result)

  starts = @starts_over(job, limit, certainty)
  proof same_members_sorted(
    starts,
    sharing_truth.occurrences(@schedule, job, @resource, certainty),
    (a, b) => a < b,
  )
  first = try starts.first()
  Tally {
    certainty,
    count: starts.size,
    first,
    detail: @holders(first, certainty),
    patterns: patterns.find(starts, @schedule.zone_of(job), :group(zones), @schedule.period),
  }
}

fn Pool.holders(self, now: Instant, certainty: Certainty) -> Holders {
  proved require @is_ready(), is_counted(@schedule, now)
  claim sharing_truth.names_holders(@schedule, @resource, now, certainty, result)

  var found = List<Holder>()
  for id: JobId, job in @schedule.jobs {
    invariant found.sum(holder => holder.runs) == @schedule.jobs[..Int(id)].sum(
      done => places_of(@schedule, done, @resource, now, certainty)
    )

    if not job.shares(@resource) { continue }
    runs = @held_by(id, now, certainty)
    if runs > 0 { found.push(Holder { job: id, runs }) }
  }

  found
}

fn Pool.held_by(self, job: JobId, now: Instant, certainty: Certainty) -> Size {
  proved require @is_ready(), @is_sharer(job), is_counted(@schedule, now)
  claim result == places_of(@schedule, @schedule.jobs[job], @resource, now, certainty)

  minutes = holding_time(@schedule.jobs[job].takes, certainty)
  going = @timetables[job].starts_between(now - minutes + 1, now + 1)
  proof sees_the_places(@timetables, @schedule, job, @resource, now, certainty)
  proof same_members_sorted(
    going,
    @timetables[job].starts.filter(start => start <= now < start + minutes),
    (a, b) => a < b,
  )
  going.size
}

// Overloads that are equally urgent go by the file's order of jobs, and then by the job's order of
// resources.
fn Overload.place_in(self, schedule: Plan) -> (Int, Int) {
  position = schedule.jobs[@job].resources().find_where(each => each.name == @resource)
    else panic("the job shares the resource")
  (Int(@job), position)
}

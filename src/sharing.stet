// Counts the places that are held in each shared resource. A run that shares it holds one.
import ./clock { minutes_per_day }
import ./compare { Certainty }
import ./occupancy { Counter, Occupancy }
import ./plan { Durations, JobId, Minutes, Plan }
import ./timetable { Timetables }

// The most places that are held as any of a resource's sharing runs in the year starts, with the
// shortest durations and with the longest.
pub data Peak { resource: Text, certain: Int, possible: Int }

// One resource, and the runs that may share it.
type Pool { schedule: read Plan, timetables: read Timetables, resource: Str }

pub fn find_peaks(schedule: Plan, timetables: Timetables) -> List<Peak> {
  var peaks = List<Peak>()
  for resource in schedule.shared_resources() {
    pool = Pool { schedule, timetables, resource }
    peaks.push(Peak {
      resource,
      certain: pool.peak(pool.places_held(:certain)),
      possible: pool.peak(pool.places_held(:possible)),
    })
  }

  peaks
}

// How long a run is certain to hold its place, or how long it possibly does.
fn holding_time(takes: Durations, certainty: Certainty) -> Minutes {
  match certainty {
    :certain => takes.shortest
    :possible => takes.longest
  }
}

// A clock is less than a day from UTC, so the answer covers every job's year.
fn Pool.places_held(self, certainty: Certainty) -> Occupancy {
  var counter = Counter.new(
    clock.midnight(@schedule.period.first) - minutes_per_day,
    clock.next_midnight(@schedule.period.last) + minutes_per_day,
  )
  for id: JobId, job in @schedule.jobs {
    if job.shares(@resource) {
      counter.add_runs(@timetables[id].starts, holding_time(job.takes, certainty))
    }
  }

  counter.finish()
}

fn Pool.peak(self, held: Occupancy) -> Int {
  var most = 0
  for id: JobId, job in @schedule.jobs {
    if not job.shares(@resource) { continue }
    for start in @timetables[id].starts_in_year() { most = max(most, held.at(start)) }
  }

  most
}

// Finds the runs that a job's own calendar gets wrong, at clock changes and at month ends. These
// don't depend on any duration, so they're all certain.
import time
import ./calendar { MissingDay }
import ./clock { WallTime, Zone, is_ascending }
import ./plan { JobId, Period, Plan }

// `count` is how many of the job's runs have this cause.
pub data Irregularity { job: JobId, cause: Cause, count: Int }

pub type Cause =
  | skipped_time(first: WallTime)
  | repeated_time(first: WallTime)
  | missing_day(day: MissingDay, first: time.YearMonth)

pub fn find(schedule: Plan) -> List<Irregularity> {
  Period { first, last } = schedule.period
  dates = first.through(last)
  var found = List<Irregularity>()
  for id: JobId, job in schedule.jobs {
    found.append(at_clock_changes(id, job.calendar.due_times(first, last), schedule.zone_of(id)))
    found.append(at_month_ends(id, job.calendar, dates))
  }

  found
}

// What the scheduler does with these times isn't asked, since they're always reported.
fn at_clock_changes(job: JobId, due: [WallTime], zone: Zone) -> List<Irregularity> {
  proved require is_ascending(due)
  claim result.any(found => found.cause is :skipped_time(_))
    == any wall_time in due { zone.skips(wall_time) }
  claim result.any(found => found.cause is :repeated_time(_))
    == any wall_time in due { zone.repeats(wall_time) }

  claim every found in result {
    found.job == job and match found.cause {
      :skipped_time(first) => due.has(first)
        and zone.skips(first)
        and due.all(wall_time => first <= wall_time or not zone.skips(wall_time))
        and found.count == due.count(wall_time => zone.skips(wall_time))
      :repeated_time(first) => due.has(first)
        and zone.repeats(first)
        and due.all(wall_time => first <= wall_time or not zone.repeats(wall_time))
        and found.count == due.count(wall_time => zone.repeats(wall_time))
      :missing_day(_, _) => false
    }
  }

  skipped = due.filter(wall_time => is_skipped(zone, wall_time))
  repeated = due.filter(wall_time => is_repeated(zone, wall_time))
  var found = List<Irregularity>()
  if skipped.first() is some(first) {
    found.push(Irregularity { job, cause: :skipped_time(first), count: skipped.size })
  }

  if repeated.first() is some(first) {
    found.push(Irregularity { job, cause: :repeated_time(first), count: repeated.size })
  }

  found
}

fn is_skipped(zone: Zone, wall_time: WallTime) -> Bool {
  claim result == zone.skips(wall_time)

  zone.instants(wall_time).is_empty()
}

fn is_repeated(zone: Zone, wall_time: WallTime) -> Bool {
  claim result == zone.repeats(wall_time)

  zone.instants(wall_time).size > 1
}

// A month counts if its last day is among `dates`.
fn at_month_ends(job: JobId, due: calendar.Calendar, dates: [time.Date]) -> List<Irregularity> {
  var by_day = Map<MissingDay, Irregularity>()
  for date in dates {
    month = date.year_month()
    if date != month.last_day() { continue }
    for day in due.missing_days(month) {
      edit found =
        by_day.get_or_insert(day, Irregularity { job, cause: :missing_day(day, month), count: 0 })
      found.count += due.times.size
    }
  }

  by_day.values()
}

// Finds the runs that a job's own calendar gets wrong, at clock changes and at month ends. These
// don't depend on any duration, so they're all certain.
import time
import ./calendar { Calendar }
import ./clock { WallTime, Zone, is_ascending }
import ./missing_days { MissingDay }
import ./missing_days_truth
import ./plan { Job, JobId, Period, Plan }

// `count` is how many of the job's runs have this cause.
pub data Irregularity { job: JobId, cause: Cause, count: Int }

pub type Cause =
  | skipped_time(first: WallTime)
  | repeated_time(first: WallTime)
  | missing_day(day: MissingDay, first: time.YearMonth)

// A cause, without its first occurrence.
pub type Kind = skipped_time | repeated_time | missing_day(MissingDay)

pub spec fn Irregularity.kind(self) -> Kind {
  match @cause {
    :skipped_time(_) => :skipped_time
    :repeated_time(_) => :repeated_time
    :missing_day(day, _) => :missing_day(day)
  }
}

// Says whether at least one of the job's runs in the year has this kind of cause.
pub spec fn befalls(kind: Kind, job: Job, zone: Zone, period: Period) -> Bool {
  due = job.written_calendar.due_between(period.first, period.last)
  not job.is_paused and match kind {
    :skipped_time => due.any(wall_time => zone.skips(wall_time))
    :repeated_time => due.any(wall_time => zone.repeats(wall_time))
    :missing_day(day) => period.dates().any(date => ends_without(date, job.written_calendar, day))
  }
}

// It has its cause's true first occurrence and true count.
pub spec fn Irregularity.is_exact(self, job: Job, zone: Zone, period: Period) -> Bool {
  not job.is_paused
    and (is_exact_at_changes(
      self,
      job.written_calendar.due_between(period.first, period.last),
      zone,
    ) or is_exact_at_month_ends(self, job.written_calendar, period.dates()))
}

spec fn has_each_cause_once(found: [Irregularity]) -> Bool {
  every j in 0..found.size {
    every i in 0..j {
      found[i].job != found[j].job or found[i].kind() != found[j].kind()
    }
  }
}

// `found` is all that there is to report of the first `job_count` jobs, and nothing else.
pub spec fn is_whole_truth(found: [Irregularity], schedule: Plan, job_count: Int) -> Bool {
  has_each_cause_once(found)
    and every each in found {
      Int(each.job) < job_count
        and schedule.jobs.get(Int(each.job)) is some(job)
        and each.is_exact(job, schedule.zones[job.zone], schedule.period)
    }
    and every index, job in schedule.jobs {
      every kind: Kind {
        if index < job_count and befalls(kind, job, schedule.zones[job.zone], schedule.period) {
          found.any(each => Int(each.job) == index and each.kind() == kind)
        }
      }
    }
}

pub fn find(schedule: Plan) -> List<Irregularity> {
  claim is_whole_truth(result, schedule, schedule.jobs.size)

  var found = List<Irregularity>()
  for id: JobId, job in schedule.jobs {
    invariant is_whole_truth(found, schedule, id)

    found.append(of_job(id, job, schedule.zone_of(id), schedule.period))
  }

  found
}

fn of_job(id: JobId, job: Job, zone: Zone, period: Period) -> List<Irregularity> {
  claim has_each_cause_once(result)
  claim every found in result { found.job == id and found.is_exact(job, zone, period) }
  claim every kind: Kind {
    if befalls(kind, job, zone, period) { result.any(found => found.kind() == kind) }
  }

  due = job.calendar() else return []
  at_clock_changes(id, due.due_times(period.first, period.last), zone)
    + at_month_ends(id, due, period.dates())
}

spec fn is_exact_at_changes(found: Irregularity, due: [WallTime], zone: Zone) -> Bool {
  match found.cause {
    :skipped_time(first) => due.has(first)
      and zone.skips(first)
      and due.all(wall_time => first <= wall_time or not zone.skips(wall_time))
      and found.count == due.count(wall_time => zone.skips(wall_time))
    :repeated_time(first) => due.has(first)
      and zone.repeats(first)
      and due.all(wall_time => first <= wall_time or not zone.repeats(wall_time))
      and found.count == due.count(wall_time => zone.repeats(wall_time))
    :missing_day(_, _) => false
  }
}

// What the scheduler does with these times isn't asked, since they're always reported.
fn at_clock_changes(job: JobId, due: [WallTime], zone: Zone) -> List<Irregularity> {
  proved require is_ascending(due)
  claim result.any(found => found.cause is :skipped_time(_))
    == any wall_time in due { zone.skips(wall_time) }
  claim result.any(found => found.cause is :repeated_time(_))
    == any wall_time in due { zone.repeats(wall_time) }

  claim every found in result { found.job == job and is_exact_at_changes(found, due, zone) }
  claim has_each_cause_once(result)

  skipped = due.filter(wall_time => is_skipped(zone, wall_time))
  repeated = due.filter(wall_time => is_repeated(zone, wall_time))
  var found = List<Irregularity>()
  if skipped.first() is some(first) {
    found.push(Irregularity { job, cause: :skipped_time(first), count: skipped.size })
  }

  if repeated.first() is some(first) {
    found.push(Irregularity { job, cause: :repeated_time(first), count: repeated.size })
  }

  found
}

fn is_skipped(zone: Zone, wall_time: WallTime) -> Bool {
  claim result == zone.skips(wall_time)

  zone.instants(wall_time).is_empty()
}

fn is_repeated(zone: Zone, wall_time: WallTime) -> Bool {
  claim result == zone.repeats(wall_time)

  zone.instants(wall_time).size > 1
}

// `date` is the last of a month that lacks this day of the calendar's.
spec fn ends_without(date: time.Date, due: Calendar, day: MissingDay) -> Bool {
  date.day == time.month_length(date.year, date.month)
    and missing_days_truth.is_missing(due, date.year_month(), day)
}

spec fn is_exact_at_month_ends(found: Irregularity, due: Calendar, dates: [time.Date]) -> Bool {
  found.cause is :missing_day(day, month)
    and dates.first_where(date => ends_without(date, due, day)) is some(first)
    and first.year_month() == month
    and found.count == due.times.size * dates.count(date => ends_without(date, due, day))
}

// A month counts if its last day is among `dates`.
fn at_month_ends(job: JobId, due: Calendar, dates: [time.Date]) -> List<Irregularity> {
  claim every found in result {
    found.job == job and is_exact_at_month_ends(found, due, dates)
  }

  claim has_each_cause_once(result)
  claim every day: MissingDay {
    result.any(found => found.kind() == :missing_day(day))
      == dates.any(date => ends_without(date, due, day))
  }

  var by_day = Map<MissingDay, Irregularity>()
  for index, date in dates {
    invariant every day, found in by_day {
      found.job == job
        and found.kind() == :missing_day(day)
        and is_exact_at_month_ends(found, due, dates[..index])
    }

    invariant every day: MissingDay {
      by_day.has(day) == dates[..index].any(done => ends_without(done, due, day))
    }

    month = date.year_month()
    if date != month.last_day() { continue }
    missing = missing_days.find(due, month)
    for position, day in missing {
      invariant every known, found in by_day {
        found.job == job
          and found.kind() == :missing_day(known)
          and if missing[..position].has(known) {
            is_exact_at_month_ends(found, due, dates[..index + 1])
          } else {
            is_exact_at_month_ends(found, due, dates[..index])
          }
      }

      invariant every known: MissingDay {
        by_day.has(known)
          == (missing[..position].has(known)
            or dates[..index].any(done => ends_without(done, due, known)))
      }

      // Without this step, the proof needs the longer search.
      spec months_before = dates[..index].count(done => ends_without(done, due, day))
      prove due.times.size * dates[..index + 1].count(done => ends_without(done, due, day))
        == due.times.size * months_before + due.times.size

      edit found =
        by_day.get_or_insert(day, Irregularity { job, cause: :missing_day(day, month), count: 0 })
      found.count += due.times.size
    }
  }

  by_day.values()
}

// Expands each job's calendar into the instants at which its runs start.
import time
import ./clock { Instant, WallTime, Zone, is_ascending }
import ./plan { Job, JobId, Period, Plan }

// `starts` also covers some time on each side of the checked year, since a run from December may
// still be going in January. The year itself is from `year_start` up to `year_end`.
pub type Timetable {
  pub readonly starts: List<Instant>,
  pub readonly year_start: Instant,
  pub readonly year_end: Instant,
}
  claim is_ascending(@starts)

pub type Timetables = SideTable<JobId, Timetable>

// Two zones' clocks are always less than this many days apart.
const max_days_apart = 2

// When a run has no input, the report names the input's next run if it's within this many days.
pub const days_ahead = 1

pub fn expand_all(schedule: Plan) -> Timetables {
  Timetables.filled_by(schedule.jobs, job => Timetable.new(schedule, job))
}

pub fn Timetable.new(schedule: Plan, job: Job) -> Timetable {
  zone = schedule.zones[job.zone]
  Period { first, last } = widen(schedule.period, schedule.longest_reach())
  due = job.calendar.due_times(first, last)
  Timetable {
    starts: start_instants(job, zone, due),
    year_start: schedule.period.start_in(zone),
    year_end: schedule.period.end_in(zone),
  }
}

// Returns the dates that cover the period in any zone, `reach` minutes before it and `days_ahead`
// after it.
fn widen(period: Period, reach: Int) -> Period {
  first = period.first.day_number() - reach.ceil_div(clock.minutes_per_day) - max_days_apart
  last = period.last.day_number() + days_ahead + max_days_apart
  Period { first: time.Date.from_day_number(first), last: time.Date.from_day_number(last) }
}

// Runs that fall in the same minute, as late ones do after a jump, are one run.
fn start_instants(job: Job, zone: Zone, due: [WallTime]) -> List<Instant> {
  claim is_ascending(result)
  claim every instant: Instant {
    result.has(instant) == any wall_time in due { job.starts_for(zone, wall_time, instant) }
  }

  // A job that follows the wall clock starts at just those instants when its clock shows a due
  // time.
  claim if job.if_skipped is :drop and job.if_repeated is :twice {
    every instant: Instant {
      result.has(instant) == due.has(instant + zone.offset_at(instant))
    }
  }

  var starts = List<Instant>()
  for index, wall_time in due {
    invariant every instant: Instant {
      starts.has(instant) == any done in due[..index] { job.starts_for(zone, done, instant) }
    }

    starts.extend(starts_for(job, zone, wall_time))
  }

  starts.sort()
  starts.dedup()
  starts
}

fn starts_for(job: Job, zone: Zone, wall_time: WallTime) -> List<Instant> {
  claim every instant: Instant {
    result.has(instant) == job.starts_for(zone, wall_time, instant)
  }

  shown = zone.instants(wall_time)
  match shown.min() {
    none => if job.if_skipped is :late { [zone.reaches(wall_time)] } else { [] }
    some(first) => if job.if_repeated is :once { [first] } else { shown }
  }
}

pub fn Timetable.starts_between(self, from: Instant, until: Instant) -> [Instant] {
  claim is_ascending(result)
  claim every instant: Instant {
    result.has(instant) == (@starts.has(instant) and from <= instant < until)
  }

  first = @starts.partition_point(start => start < from)
  end = @starts.partition_point(start => start < until)
  if first < end { @starts[first..end] } else { [] }
}

pub fn Timetable.starts_in_year(self) -> [Instant] { @starts_between(@year_start, @year_end) }

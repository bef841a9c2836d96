// Expands each job's calendar into the instants at which its runs start.
import time
import ./clock { Instant, WallTime, Zone, is_ascending, minutes_per_day }
import ./plan { Job, JobId, Period, Plan }

// `starts` also covers some time on each side of the checked year, since a run from December may
// still be going in January. The year itself is from `year_start` up to `year_end`.
pub type Timetable {
  pub readonly starts: List<Instant>,
  pub readonly year_start: Instant,
  pub readonly year_end: Instant,
}
  claim is_ascending(@starts)

pub type Timetables = SideTable<JobId, Timetable>

// Two zones' clocks are always less than this many days apart.
const max_days_apart = 2

// When a run has no input, the report names the input's next run if it's within this many days.
pub const days_ahead = 1

// A clock is less than a day from UTC, so this holds every instant that's in the period in any
// zone, along with the `reach` minutes before it and the day after it.
pub spec fn is_near(period: Period, reach: Int, instant: Instant) -> Bool {
  clock.midnight(period.first) - minutes_per_day - reach
    <= instant
    < clock.next_midnight(period.last) + 2 * minutes_per_day
}

// It has only real starts, it has all of those near the period, and its year is the job's.
pub spec fn Timetable.is_of(self, job: Job, zone: Zone, period: Period, reach: Int) -> Bool {
  every start in @starts { job.starts_at(zone, start) }
    and every instant: Instant {
      if is_near(period, reach, instant) and job.starts_at(zone, instant) { @starts.has(instant) }
    }
    and zone.first_reaches(@year_start, clock.midnight(period.first))
    and zone.first_reaches(@year_end, clock.next_midnight(period.last))
}

// Each job has its own timetable, which goes back as far as any run can matter.
pub spec fn is_expansion(timetables: Timetables, schedule: Plan) -> Bool {
  timetables.size == schedule.jobs.size and any reach: Int {
    schedule.is_within_reach(reach) and every index, job in schedule.jobs {
      timetables.items[index].is_of(job, schedule.zones[job.zone], schedule.period, reach)
    }
  }
}

pub fn expand_all(schedule: Plan) -> Timetables {
  claim is_expansion(result, schedule)

  reach = schedule.longest_reach()
  Timetables.filled_by(
    schedule.jobs,
    job => Timetable.new(job, schedule.zones[job.zone], schedule.period, reach),
  )
}

fn Timetable.new(job: Job, zone: Zone, period: Period, reach: Size) -> Timetable {
  claim result.is_of(job, zone, period, reach)

  Period { first, last } = widen(period, reach)
  prove every wall_time: WallTime, instant: Instant {
    if is_near(period, reach, instant) and job.starts_for(zone, wall_time, instant) {
      clock.midnight(first) <= wall_time < clock.next_midnight(last)
    }
  } by {
    if zone.skips(wall_time) { clock.reached_within_a_day(zone, instant, wall_time) }
  }

  due = job.calendar()?.due_times(first, last) else List<WallTime>()
  Timetable {
    starts: start_instants(job, zone, due),
    year_start: period.start_in(zone),
    year_end: period.end_in(zone),
  }
}

// Returns the dates that cover the period in any zone, `reach` minutes before it and `days_ahead`
// after it.
fn widen(period: Period, reach: Int) -> Period {
  claim clock.midnight(result.first) <= clock.midnight(period.first) - reach - 2 * minutes_per_day
  claim clock.midnight(result.last) >= clock.midnight(period.last) + 3 * minutes_per_day

  first = period.first.day_number() - reach.ceil_div(minutes_per_day) - max_days_apart
  last = period.last.day_number() + days_ahead + max_days_apart
  Period { first: time.Date.from_day_number(first), last: time.Date.from_day_number(last) }
}

// Runs that fall in the same minute, as late ones do after a jump, are one run.
fn start_instants(job: Job, zone: Zone, due: [WallTime]) -> List<Instant> {
  claim is_ascending(result)
  claim every instant: Instant {
    result.has(instant) == any wall_time in due { job.starts_for(zone, wall_time, instant) }
  }

  // A job that follows the wall clock starts at just those instants when its clock shows a due
  // time.
  claim if job.if_skipped is :drop and job.if_repeated is :twice {
    every instant: Instant {
      result.has(instant) == due.has(instant + zone.offset_at(instant))
    }
  }

  var starts = List<Instant>()
  for index, wall_time in due {
    invariant every instant: Instant {
      starts.has(instant) == any done in due[..index] { job.starts_for(zone, done, instant) }
    }

    starts.extend(starts_for(job, zone, wall_time))
  }

  starts.sort()
  starts.dedup()
  starts
}

fn starts_for(job: Job, zone: Zone, wall_time: WallTime) -> List<Instant> {
  claim every instant: Instant {
    result.has(instant) == job.starts_for(zone, wall_time, instant)
  }

  shown = zone.instants(wall_time)
  match shown.min() {
    none => if job.if_skipped is :late { [zone.reaches(wall_time)] } else { [] }
    some(first) => if job.if_repeated is :once { [first] } else { shown }
  }
}

pub fn Timetable.starts_between(self, from: Instant, until: Instant) -> [Instant] {
  claim is_ascending(result)
  claim every instant: Instant {
    result.has(instant) == (@starts.has(instant) and from <= instant < until)
  }

  first = @starts.partition_point(start => start < from)
  end = @starts.partition_point(start => start < until)
  if first < end { @starts[first..end] } else { [] }
}

pub fn Timetable.starts_in_year(self) -> [Instant] { @starts_between(@year_start, @year_end) }

// What the consultant supplies: the year to check, the zones, the jobs and the limits.
import time
import ./calendar { Calendar }
import ./clock { Instant, Offset, WallTime, Zone }

// A year is checked, so nothing longer than a year can be judged.
pub const max_minutes = 366 * clock.minutes_per_day

pub type Minutes = Int where 1 <= it <= max_minutes

// How long a run can take.
pub data Durations { shortest: Minutes, longest: Minutes } where shortest <= longest

// The dates to check, both included. Each job reads them on its own zone's calendar. There are at
// least two, so that the periods of any two zones overlap.
pub data Period { first: time.Date, last: time.Date } where first.day_number() < last.day_number()

pub fn Period.dates(self) -> List<time.Date> {
  claim result.size == time.epoch_day(@last) - time.epoch_day(@first) + 1
  claim every index, date in result { time.epoch_day(date) == time.epoch_day(@first) + index }

  @first.through(@last)
}

// The zone's clock has come to the period's first day, and not yet to the day after its last.
pub spec fn Period.includes(self, zone: Zone, instant: Instant) -> Bool {
  zone.has_reached(instant, clock.midnight(@first))
    and not zone.has_reached(instant, clock.next_midnight(@last))
}

pub fn Period.start_in(self, zone: Zone) -> Instant { zone.reaches(clock.midnight(@first)) }

// The first instant that's after the period.
pub fn Period.end_in(self, zone: Zone) -> Instant { zone.reaches(clock.next_midnight(@last)) }

// Returns the zone's offsets in the period's first minute and in its last.
pub fn Period.offsets_at_ends(self, zone: Zone) -> (Offset, Offset) {
  claim every first: Instant, before: Instant {
    if before + 1 == first and @includes(zone, first) and not @includes(zone, before) {
      result.0 == zone.offset_at(first)
    }
  }

  claim every last: Instant, after: Instant {
    if last + 1 == after and @includes(zone, last) and not @includes(zone, after) {
      result.1 == zone.offset_at(last)
    }
  }

  (zone.offset_at(@start_in(zone)), zone.offset_at(@end_in(zone) - 1))
}

// Says whether any of the zone's changes jumps over some of the period's times, in either
// direction.
pub fn Period.has_change_in(self, zone: Zone) -> Bool {
  zone.changes.any(change => {
    from = change.at + zone.offset_at(change.at - 1)
    to = change.at + change.offset
    min(from, to) < clock.next_midnight(@last) and max(from, to) > clock.midnight(@first)
  })
}

pub type ZoneId = index of Plan.zones
pub type JobId = index of Plan.jobs

pub const max_limit = 1000

// How many runs can share a resource at once.
pub type Limit = Int where 1 <= it <= max_limit

// Any number of runs can share a resource that isn't in `limits`.
pub data Plan { period: Period, zones: List<Zone>, jobs: List<Job>, limits: Map<Text, Limit> }
  where every job in jobs {
    Int(job.zone) < zones.size and job.after.all(dependency => Int(dependency.input) < jobs.size)
  }

// The `written_` fields have what the file says, even if the job is paused. To check a job, ask
// `calendar()` and `resources()`, which take account of that.
pub data Job {
  name: Text,
  written_calendar: Calendar,
  zone: ZoneId,
  takes: Durations,
  written_resources: List<Resource>,  // In the order that the job gives them.
  after: Dependencies = [],
  if_skipped: IfSkipped = :drop,
  if_repeated: IfRepeated = :twice,
  is_paused: Bool = false,
}

pub data Resource { name: ResourceName, access: Access }

// It's in the form of `unicode.name_key`, so that case doesn't matter. A # in it would be a
// comment that had lost its space.
pub type ResourceName = Text where not is_reserved(it) and not it.has('#')

// The keywords of the lines that every job has, and of those that it can leave out.
pub const required_settings: [Str] = ["at", "in", "takes"]

pub const optional_settings: [Str] = [
  "uses", "shares", "after", "if-skipped", "if-repeated", "paused",
]

// Among resources, one of these words is a setting that has been put on the wrong line, where it
// would be lost unnoticed. A required setting can't be lost like that, since a job that lacks its
// line is refused anyway. So a resource can be named `at`, `in` or `takes`.
pub fn is_reserved(word: Str) -> Bool { word == "limit" or optional_settings.has(word) }

// A job that `uses` a resource needs it to itself. One that `shares` it can run beside others that
// do.
pub type Access = uses | shares

// Each run needs the data from a run of `input` that started at most `within` minutes earlier.
pub data Dependency { input: JobId, within: Minutes }

// Each job is named at most once.
pub type Dependencies = List<Dependency>
  where every j in 0..it.size {
    every i in 0..j { it[i].input != it[j].input }
  }

// What the job's scheduler does about a run that's due at a skipped time. `late` starts it as soon
// as the clocks have jumped.
pub type IfSkipped = drop | late

// What it does about a run that's due at a repeated time. `once` starts it the first time only.
pub type IfRepeated = twice | once

// Says whether the scheduler starts a run at `instant` because the job is due at `wall_time`.
pub spec fn Job.starts_for(self, zone: Zone, wall_time: WallTime, instant: Instant) -> Bool {
  if zone.skips(wall_time) {
    @if_skipped is :late and zone.first_reaches(instant, wall_time)
  } else {
    zone.shows(instant, wall_time)
      and (@if_repeated is :twice
        or every earlier: Instant { earlier >= instant or not zone.shows(earlier, wall_time) })
  }
}

// A paused job is never due, whatever its calendar says.
pub spec fn Job.is_due_at(self, wall_time: WallTime) -> Bool {
  not @is_paused and @written_calendar.is_due_at(wall_time)
}

// Says whether a run starts at `instant`, which can be in any year.
pub spec fn Job.starts_at(self, zone: Zone, instant: Instant) -> Bool {
  any wall_time: WallTime {
    @is_due_at(wall_time) and @starts_for(zone, wall_time, instant)
  }
}

// A paused job has no calendar, since it's never due.
pub fn Job.calendar(self) -> read Calendar? {
  if @is_paused { none } else { @written_calendar }
}

// A paused job has no resources, since it neither uses nor shares those that it names.
pub fn Job.resources(self) -> [Resource] {
  if @is_paused { [] } else { @written_resources }
}

// Returns this job's resources that the other job can't have at the same time.
pub fn Job.resources_clashing_with(self, other: Job) -> List<Resource> {
  @resources().filter(ours => other.clashes_over(ours))
}

pub fn Job.clashes_with(self, other: Job) -> Bool {
  @resources().any(ours => other.clashes_over(ours))
}

// Says whether this job can't run while another has `resource`.
fn Job.clashes_over(self, resource: Resource) -> Bool {
  @resources().any(ours => ours.clashes_with(resource))
}

fn Resource.clashes_with(self, other: Resource) -> Bool {
  @name == other.name and (@access is :uses or other.access is :uses)
}

pub fn Job.uses_or_shares(self, name: Str) -> Bool {
  @resources().any(resource => resource.name == name)
}

pub fn Job.shares(self, name: Str) -> Bool { is_shared_in(@resources(), name) }

pub fn is_shared_in(resources: [Resource], name: Str) -> Bool {
  resources.any(resource => resource.access is :shares and resource.name == name)
}

// Lists them in the order that `shares` lines first name them.
pub fn Plan.shared_resources(self) -> List<Text> {
  claim every name: Text { result.has(name) == @jobs.any(job => job.shares(name)) }
  claim every j in 0..result.size {
    every i in 0..j { result[i] != result[j] }
  }

  var names = List<Text>()
  for job in @jobs {
    for resource in job.resources() {
      if resource.access is :shares { names.push_unique(resource.name) }
    }
  }

  names
}

pub fn Plan.zone_of(self, job: JobId) -> read Zone { @zones[@jobs[job].zone] }

// No run takes longer than `minutes`, and no job accepts data that's older.
pub spec fn Plan.is_within_reach(self, minutes: Int) -> Bool {
  every job in @jobs {
    job.takes.longest <= minutes and job.after.all(dependency => dependency.within <= minutes)
  }
}

// The most minutes for which a run can matter after it starts.
pub fn Plan.longest_reach(self) -> Size {
  claim @is_within_reach(result)

  var reach = 0
  for job in @jobs {
    reach = max(reach, job.takes.longest)
    for dependency in job.after { reach = max(reach, dependency.within) }
  }

  reach
}

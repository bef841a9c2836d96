// Times in whole minutes, and the zones that relate a wall clock to the common clock.
import time

pub const minutes_per_hour = 60
pub const minutes_per_day = 24 * minutes_per_hour

// The units in which a length of time is written, largest first.
pub table Unit | symbol: Str | minutes: Int {
  day          | "d"         | minutes_per_day
  hour         | "h"         | minutes_per_hour
  minute       | "m"         | 1
}

// A minute on the common clock, counted from 1970-01-01 00:00 UTC.
pub type Instant = Int

// What a wall clock shows, counted in minutes from its own 1970-01-01 00:00.
pub type WallTime = Int

// How many minutes a wall clock is ahead of UTC.
pub type Offset = Int where -minutes_per_day < it < minutes_per_day

pub spec fn is_ascending(times: [Int]) -> Bool {
  every j in 0..times.size {
    every i in 0..j { times[i] < times[j] }
  }
}

// Every minute from `from` up to `until`, on either kind of clock.
pub spec fn each_minute(from: Int, until: Int) -> [Int] {
  claim is_ascending(result)
  claim every minute in result { from <= minute < until }
  claim every minute: Int { result.has(minute) == (from <= minute < until) }

  minutes = range_list(from, until)
  prove every minute: Int {
    if from <= minute < until { minutes[minute - from] == minute }
  }

  minutes
}

// From `at` onward, the zone has this offset.
pub data Change { at: Instant, offset: Offset }

pub type Zone {
  pub readonly name: Text,
  pub readonly first_offset: Offset,
  pub readonly changes: List<Change>,
  offsets: List<Offset>,  // Each offset that the zone ever has, once.
}
  claim every j in 0..@changes.size {
    every i in 0..j { @changes[i].at < @changes[j].at }
  }
  claim @offsets.has(@first_offset)
  claim every change in @changes { @offsets.has(change.offset) }
  claim every j in 0..@offsets.size {
    every i in 0..j { @offsets[i] != @offsets[j] }
  }

pub fn Zone.new(name: Str, offset: Offset) -> Zone {
  Zone { name, first_offset: offset, changes: [], offsets: [offset] }
}

pub fn Zone.last_offset(self) -> Offset { @changes.last()?.offset else @first_offset }

// Changes to `offset` when the clock reaches `wall_time`. Returns false, and changes nothing,
// unless that's later than the last change.
pub fn Zone.add_change(edit self, wall_time: WallTime, offset: Offset) -> Bool {
  at = wall_time - @last_offset()
  if @changes.last() is some(previous) and previous.at >= at { return false }
  @changes.push(Change { at, offset })
  if not @offsets.has(offset) { @offsets.push(offset) }
  true
}

pub fn Zone.offset_at(self, instant: Instant) -> Offset {
  // It's the offset of the latest change so far, or the first offset if there has been none.
  claim if @changes.all(change => instant < change.at) { result == @first_offset }
  claim every i in 0..@changes.size {
    if @changes[i].at <= instant and (i + 1 == @changes.size or instant < @changes[i + 1].at) {
      result == @changes[i].offset
    }
  }

  passed = @changes.partition_point(change => change.at <= instant)
  if passed == 0 { @first_offset } else { @changes[passed - 1].offset }
}

pub fn Zone.wall_time(self, instant: Instant) -> WallTime { instant + @offset_at(instant) }

pub spec fn Zone.shows(self, instant: Instant, wall_time: WallTime) -> Bool {
  instant + @offset_at(instant) == wall_time
}

pub spec fn Zone.skips(self, wall_time: WallTime) -> Bool {
  every instant: Instant { not @shows(instant, wall_time) }
}

pub spec fn Zone.repeats(self, wall_time: WallTime) -> Bool {
  any first: Instant, second: Instant {
    first != second and @shows(first, wall_time) and @shows(second, wall_time)
  }
}

// The clock shows `wall_time` or something later, and it never has before.
pub spec fn Zone.first_reaches(self, instant: Instant, wall_time: WallTime) -> Bool {
  instant + @offset_at(instant) >= wall_time and every earlier: Instant {
    earlier >= instant or earlier + @offset_at(earlier) < wall_time
  }
}

pub spec fn Zone.has_reached(self, now: Int, wall_time: WallTime) -> Bool {
  any instant: Instant {
    instant <= now and instant + @offset_at(instant) >= wall_time
  }
}

// Returns each instant at which the clock shows `wall_time`, in no particular order. A skipped time
// has none, and a repeated time has more than one.
pub fn Zone.instants(self, wall_time: WallTime) -> List<Instant> {
  claim every instant: Int { result.has(instant) == @shows(instant, wall_time) }

  claim every j in 0..result.size {
    every i in 0..j { result[i] != result[j] }
  }

  var found = List<Instant>()
  for index, offset in @offsets {
    invariant every instant: Int {
      found.has(instant)
        == (@shows(instant, wall_time) and @offsets[..index].has(wall_time - instant))
    }

    if @offset_at(wall_time - offset) == offset { found.push(wall_time - offset) }
  }

  found
}

// Returns the first instant at which the clock shows `wall_time` or jumps over it.
pub fn Zone.reaches(self, wall_time: WallTime) -> Instant {
  require wall_time >= Int.min_value() + minutes_per_day  // Any date is far later.
  claim @first_reaches(result, wall_time)

  var candidates = @instants(wall_time)
  if @changes.first_where(change => change.at + change.offset > wall_time) is some(jump) {
    candidates.push(jump.at)
  }

  first = candidates.min() else panic("only a change can skip a time")
  prove every earlier: Instant {
    if earlier < first { earlier + @offset_at(earlier) < wall_time }
  } by {
    shown_or_jumped_over(self, earlier, wall_time)
  }

  first
}

// A clock that has got as far as `wall_time` either showed it at its present offset, or was changed
// to something later.
proof fn shown_or_jumped_over(zone: Zone, now: Instant, wall_time: WallTime) {
  require wall_time >= Int.min_value() + minutes_per_day
  claim if now + zone.offset_at(now) >= wall_time {
    zone.shows(wall_time - zone.offset_at(now), wall_time)
      or any change in zone.changes { change.at <= now and change.at + change.offset > wall_time }
  }
}

pub proof fn reached_within_a_day(zone: Zone, instant: Instant, wall_time: WallTime) {
  require zone.first_reaches(instant, wall_time)
  claim wall_time - minutes_per_day < instant < wall_time + minutes_per_day

  if instant > Int.min_value() {
    before: Instant = instant - 1
    prove before + zone.offset_at(before) < wall_time
  }
}

pub fn midnight(date: time.Date) -> WallTime { date.day_number() * minutes_per_day }

pub fn next_midnight(date: time.Date) -> WallTime { midnight(date) + minutes_per_day }

pub fn date_of(wall_time: WallTime) -> time.Date {
  time.Date.from_day_number(wall_time.floor_div(minutes_per_day))
}

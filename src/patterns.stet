// Notices when all of a cause's occurrences come at a clock change or a month end, which is usually
// why jobs that get along for the rest of the year collide.
import time
import ./clock { Instant, Zone }
import ./plan { Period }

pub type Pattern =
  | near_clock_change          // Within a day of a change in the zone of a job that's involved.
  | zones_apart(minutes: Int)  // The first zone is this far ahead, as it isn't all year.
  | near_month_end             // In the first or last `month_end_days` of a month.

pub const month_end_days = 3

// Returns what all of `starts` have in common. They belong to a job in `zone`.
pub fn find(starts: [Instant], zone: Zone, other_zone: Zone, period: Period) -> List<Pattern> {
  require not starts.is_empty()

  var patterns = List<Pattern>()
  first_lead = lead(zone, other_zone, starts[0])
  if starts.all(start => is_near_change(zone, start) or is_near_change(other_zone, start)) {
    patterns.push(:near_clock_change)
  } else if does_lead_vary(zone, other_zone, period)
      and starts.all(start => lead(zone, other_zone, start) == first_lead) {
    patterns.push(:zones_apart(first_lead))
  }

  if are_near_month_end(starts, zone) { patterns.push(:near_month_end) }
  patterns
}

// The same for a cause that involves any number of jobs, which are in `zones`. It names no gap.
pub fn find_among(starts: [Instant], zone: Zone, zones: [Zone]) -> List<Pattern> {
  var patterns = List<Pattern>()
  if starts.all(start => zones.any(each => is_near_change(each, start))) {
    patterns.push(:near_clock_change)
  }

  if are_near_month_end(starts, zone) { patterns.push(:near_month_end) }
  patterns
}

fn are_near_month_end(starts: [Instant], zone: Zone) -> Bool {
  starts.all(start => is_near_month_end(clock.date_of(zone.wall_time(start))))
}

fn is_near_change(zone: Zone, instant: Instant) -> Bool {
  zone.changes.any(change => (change.at - instant).abs() <= clock.minutes_per_day)
}

fn is_near_month_end(date: time.Date) -> Bool {
  date.day <= month_end_days
    or date.day > time.days_in_month(date.year, date.month) - month_end_days
}

// How many minutes `zone` is ahead of `other_zone`.
fn lead(zone: Zone, other_zone: Zone, instant: Instant) -> Int {
  zone.offset_at(instant) - other_zone.offset_at(instant)
}

// The period is read on `zone`'s calendar.
fn does_lead_vary(zone: Zone, other_zone: Zone, period: Period) -> Bool {
  (start, end) = (period.start_in(zone), period.end_in(zone))
  (zone.changes + other_zone.changes).any(
    change => start < change.at < end
      and lead(zone, other_zone, change.at - 1) != lead(zone, other_zone, change.at)
  )
}

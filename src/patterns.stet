// Notices when all of a cause's occurrences come at a clock change or a month end, which is usually
// why jobs that get along for the rest of the year collide.
import time
import ./clock { Instant, Zone }
import ./plan { Period }

pub type Pattern =
  // Within a day of a change in the zone of a job that's involved.
  | near_clock_change
  // The job's zone is this far ahead of the other, as it isn't all year.
  | zones_apart(minutes: Int, other_zone: Text)
  // In the first or last `month_end_days` of a month.
  | near_month_end

// The zones of the other jobs that a cause involves. A gap is only named between a pair of jobs.
pub type Others = pair(zone: read Zone) | group(zones: [Zone])

pub const month_end_days = 3

// Returns what all of `starts` have in common. They belong to a job in `zone`.
pub fn find(starts: [Instant], zone: Zone, others: Others, period: Period) -> List<Pattern> {
  require not starts.is_empty()

  var patterns = List<Pattern>()
  if starts.all(start => others.are_near_change(start) or is_near_change(zone, start)) {
    patterns.push(:near_clock_change)
  } else if others is :pair(other) and common_lead(starts, zone, other, period) is some(minutes) {
    patterns.push(:zones_apart(minutes, other.name))
  }

  if starts.all(start => is_near_month_end(clock.date_of(zone.wall_time(start)))) {
    patterns.push(:near_month_end)
  }

  patterns
}

fn Others.are_near_change(self, instant: Instant) -> Bool {
  match self {
    :pair(zone) => is_near_change(zone, instant)
    :group(zones) => zones.any(zone => is_near_change(zone, instant))
  }
}

fn is_near_change(zone: Zone, instant: Instant) -> Bool {
  zone.changes.any(change => (change.at - instant).abs() <= clock.minutes_per_day)
}

fn is_near_month_end(date: time.Date) -> Bool {
  date.day <= month_end_days
    or date.day > time.days_in_month(date.year, date.month) - month_end_days
}

// Returns `zone`'s lead if it's the same at all of `starts`, though it varies during the period.
fn common_lead(starts: [Instant], zone: Zone, other_zone: Zone, period: Period) -> Int? {
  if not does_lead_vary(zone, other_zone, period) { return none }
  first = lead(zone, other_zone, starts[0])
  if starts.all(start => lead(zone, other_zone, start) == first) { first } else { none }
}

// How many minutes `zone` is ahead of `other_zone`.
fn lead(zone: Zone, other_zone: Zone, instant: Instant) -> Int {
  zone.offset_at(instant) - other_zone.offset_at(instant)
}

// The period is read on `zone`'s calendar.
fn does_lead_vary(zone: Zone, other_zone: Zone, period: Period) -> Bool {
  (start, end) = (period.start_in(zone), period.end_in(zone))
  (zone.changes + other_zone.changes).any(
    change => start < change.at < end
      and lead(zone, other_zone, change.at - 1) != lead(zone, other_zone, change.at)
  )
}

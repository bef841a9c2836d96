import ./helpers { plan_with }

// Each resource with its certain and possible peaks.
fn peaks(jobs: Str) -> List<(Text, Int, Int)> {
  schedule = plan_with(jobs)
  find_peaks(schedule, timetable.expand_all(schedule))
    .map(peak => (peak.resource, peak.certain, peak.possible))
}

test "peaks are in the order that 'shares' lines first name their resources" {
  jobs = "job a; at 0 1 * * *; in UTC; takes 1m; uses db disk; shares tape;"
    + "job b; at 0 2 * * *; in UTC; takes 1m; shares ftp db tape"
  expect peaks(jobs) == [("tape", 1, 1), ("ftp", 1, 1), ("db", 1, 1)]
}

test "a place is free again in the minute when its run ends" {
  expect peaks("job a; at @hourly; in UTC; takes 60m to 61m; shares db") == [("db", 1, 2)]
}

test "a run that uses the resource holds no place" {
  job = "at @daily; in UTC; takes 1h"
  expect peaks("job a; {job}; uses db; job b; {job}; shares db") == [("db", 1, 1)]
}

// 2026 has a fifth Tuesday in December, and 2027 doesn't.
test "a run from before the year holds a place, but isn't a peak by itself" {
  old_year = "job a; at 0 0 * dec tue#5; in UTC; takes 3d to 366d; shares db;"
  expect peaks(old_year) == [("db", 0, 0)]
  expect peaks(old_year + "job b; at 0 0 1 1 *; in UTC; takes 1m; shares db") == [("db", 1, 2)]
}

test "a run from after the year holds a place in a zone where the year hasn't ended" {
  jobs = "job a; at 0 0 1 1 *; in UTC; takes 5h; shares db;"
    + "job b; at 59 23 31 12 *; in New_York; takes 1m; shares db"
  expect peaks(jobs) == [("db", 2, 2)]
}

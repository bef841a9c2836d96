import ./helpers { plan_with }
import ./patterns { Pattern }

// Each resource with its certain and possible peaks.
fn peaks(jobs: Str) -> List<(Text, Int, Int)> {
  schedule = plan_with(jobs)
  find(schedule, timetable.expand_all(schedule)).peaks
    .map(peak => (peak.resource, peak.certain, peak.possible))
}

test "peaks are in the order that 'shares' lines first name their resources" {
  jobs = "job a; at 0 1 * * *; in UTC; takes 1m; uses db disk; shares tape;"
    + "job b; at 0 2 * * *; in UTC; takes 1m; shares ftp db tape"
  expect peaks(jobs) == [("tape", 1, 1), ("ftp", 1, 1), ("db", 1, 1)]
}

test "a place is free again in the minute when its run ends" {
  expect peaks("job a; at @hourly; in UTC; takes 60m to 61m; shares db") == [("db", 1, 2)]
}

test "a run that uses the resource holds no place" {
  job = "at @daily; in UTC; takes 1h"
  expect peaks("job a; {job}; uses db; job b; {job}; shares db") == [("db", 1, 1)]
}

// 2026 has a fifth Tuesday in December, and 2027 doesn't.
test "a run from before the year holds a place, but isn't a peak by itself" {
  old_year = "job a; at 0 0 * dec tue#5; in UTC; takes 3d to 366d; shares db;"
  expect peaks(old_year) == [("db", 0, 0)]
  expect peaks(old_year + "job b; at 0 0 1 1 *; in UTC; takes 1m; shares db") == [("db", 1, 2)]
}

test "a run from after the year holds a place in a zone where the year hasn't ended" {
  jobs = "job a; at 0 0 1 1 *; in UTC; takes 5h; shares db;"
    + "job b; at 59 23 31 12 *; in New_York; takes 1m; shares db"
  expect peaks(jobs) == [("db", 2, 2)]
}

fn overloads(jobs: Str) -> List<Overload> {
  schedule = plan_with(jobs)
  find(schedule, timetable.expand_all(schedule)).overloads
}

test "certain overloads come first, then earlier ones, and ties go by the job and its resources" {
  limits = "resource x; limit 1; resource y; limit 1; resource z; limit 1;"
  jobs = "job j0; at 0,1 0 1 1 *; in UTC; takes 1m to 2m; shares x;"
    + "job j1; at 0 0 1 6 *; in UTC; takes 1m; shares y x;"
    + "job j2; at 0 0 1 6 *; in UTC; takes 1m; shares y; shares x;"
    + "job j3; at 0,1 0 1 3 *; in UTC; takes 2m; shares z"
  expect overloads(limits + jobs).map(each => "j{Int(each.job)} {each.resource}")
    == ["j3 z", "j1 y", "j1 x", "j2 y", "j2 x", "j0 x"]
}

// a and b only meet on the day when New York's clocks go forward, which a third job may be in.
test "a clock change counts just if a job that shares the resource is in its zone" {
  job = "at 0 12 14 3 *; in UTC; takes 1m; shares db"
  third = each("shares db", "uses db", "shares ftp")
  expected: List<Pattern> = if third == "shares db" { [:near_clock_change] } else { [] }
  jobs = "resource db; limit 1; job a; {job}; job b; {job}; job c; at 0 0 1 8 *; in New_York; takes 1m; {third}"
  expect overloads(jobs).map(each => each.tallies.certain?.patterns)
    == [some(expected), some(expected)]
}

// The 4th in London is still the 3rd in New York, and London is 5h ahead on only some of the year.
test "a month's end is read on the job's own clock, and no gap between zones is named" {
  jobs = "resource db; limit 1; job a; at 0 1 4 6 *; in London; takes 1m; shares db;"
    + "job b; at 0 20 3 6 *; in New_York; takes 1m; shares db"
  expect overloads(jobs).map(each => each.tallies.certain?.patterns.size) == [0, 1]
  expect overloads(jobs)[1].tallies.certain?.patterns == [:near_month_end]
}

import ./helpers { at, plan_with }

// A clash as its jobs' names, its cause, and its certain and possible counts.
type Summary = (Text, Cause, Int, Int)

fn overlaps(jobs: Str) -> List<Clash> {
  schedule = plan_with(jobs)
  find_overlaps(schedule, timetable.expand_all(schedule))
}

fn summarize(jobs: Str, found: [Clash]) -> List<Summary> {
  schedule = plan_with(jobs)
  found.map(
    clash => (
      "{schedule.jobs[clash.job].name} {schedule.jobs[clash.other].name}",
      clash.cause,
      clash.tallies.certain?.count else 0,
      clash.tallies.possible?.count else 0,
    )
  )
}

fn overlap_counts(jobs: Str) -> List<Summary> { summarize(jobs, overlaps(jobs)) }

test "only jobs that have a resource in common overlap" {
  a = "job a; at 0 3 * * *; in UTC; takes 1h; uses db;"
  b = "job b; at 30 3 * * *; in UTC; takes 1h;"
  expect overlap_counts("{a} {b} uses disk").is_empty()
  expect overlap_counts("{a} {b} uses disk db") == [("b a", :starts_during, 365, 0)]
}

test "two jobs overlap on a resource unless both share it" {
  (a, b) = (each("uses", "shares"), each("uses", "shares"))
  jobs = "job a; at 0 3 * * *; in UTC; takes 1h; {a} db; job b; at 0,30 3 * * *; in UTC; takes 1m; {b} db"
  if a == "shares" and b == "shares" {
    expect overlap_counts(jobs).is_empty()
  } else {
    expect overlap_counts(jobs)
      == [("a b", :starts_together, 365, 0), ("b a", :starts_during, 365, 0)]
  }
}

test "a job that shares still overlaps itself" {
  expect overlap_counts("job a; at @hourly; in UTC; takes 61m; shares db")
    == [("a a", :overlaps_itself, 8760, 0)]
}

test "jobs that start in the same minute are one cause" {
  jobs = "job a; at 0 14 * * *; in London; takes 1h; uses db; job b; at 0 9 * * *; in New_York; takes 1h; uses db"

  // New York changes its clocks 14 days before London in spring, and 7 days after it in autumn.
  expect overlap_counts(jobs) == [("a b", :starts_together, 365 - 21, 0)]
}

test "a job overlaps itself without any resource" {
  expect overlap_counts("job a; at @hourly; in UTC; takes 50m to 61m")
    == [("a a", :overlaps_itself, 0, 8760)]
  expect overlap_counts("job a; at @hourly; in UTC; takes 60m").is_empty()
}

test "one cause can be certain on some days and possible on others" {
  jobs = "job a; at 0 3 * * *; in UTC; takes 1h to 2h; uses db; job b; at 30 4 * * *; in London; takes 5m; uses db"
  [clash] = overlaps(jobs) else panic("there's one cause")
  expect clash.tallies.certain?.count == 217
    and clash.tallies.certain?.first == at("2027-03-28 03:30")
  expect clash.tallies.possible?.count == 148
    and clash.tallies.possible?.first == at("2027-01-01 04:30")
}

test "a run from the old year can overlap one in the new, and certain causes come first" {
  jobs = "job a; at 0 23 31 12 *; in UTC; takes 2h to 30h; uses db;"
    + "job b; at 0 0 1 1 *; in New_York; takes 1m; uses db; job c; at 30 0 1 1 *; in UTC; takes 1m; uses db"
  expect overlap_counts(jobs) == [("c a", :starts_during, 1, 0), ("b a", :starts_during, 0, 1)]
}

test "causes are in order of their first certain occurrence, and not of the file" {
  jobs = "job a; at 0,1 0 1 9 *; in UTC; takes 2m; job b; at 0,1 0 1 2 *; in UTC; takes 1m to 2m;"
    + "job c; at 0,1 0 1 6 *; in UTC; takes 2m; job d; at 0,1 0 1 1 *; in UTC; takes 1m to 2m"
  expect overlap_counts(jobs).map(summary => summary.0) == ["c c", "a a", "d d", "b b"]
}

test "a shared start at New Year counts whichever job is listed first" {
  a = "job a; at 0 20 31 12 *; in New_York; takes 1m; uses db;"
  b = "job b; at 0 1 1 1 *; in UTC; takes 1m; uses db;"
  expect overlaps(each(a + b, b + a)).map(clash => clash.tallies.certain?.count) == [2]
}

fn early_start_counts(jobs: Str) -> List<Summary> {
  schedule = plan_with(jobs)
  summarize(jobs, find_early_starts(schedule, timetable.expand_all(schedule)))
}

test "a dropped run leaves the job after it without data" {
  b = "job b; at 0 4 * * *; in London; takes 1m; after a within 6h;"
  a = "job a; at 30 1 * * *; in London; takes 1h;"
  expect early_start_counts(b + a) == [("b a", :input_missing(360), 1, 0)]
  expect early_start_counts(b + a + "if-skipped late").is_empty()
}

test "a short month leaves the job after it without data" {
  jobs = "job a; at 0 22 31 * *; in UTC; takes 1h; job b; at 0 6 1 * *; in UTC; takes 1m; after a within 1d"
  expect early_start_counts(jobs) == [("b a", :input_missing(1440), 5, 0)]
}

test "data from the year before counts" {
  jobs = "job a; at 0 0 1 6 *; in UTC; takes 1m; job b; at 0 1 * * *; in UTC; takes 1m; after a within 366d"
  expect early_start_counts(jobs).is_empty()
}

test "the hour that's lost in spring can use up a margin" {
  jobs = "job a; at 30 0 * * *; in London; takes 1h to 2h; job b; at 30 2 * * *; in London; takes 1m; after a within 6h"
  expect early_start_counts(jobs) == [("b a", :input_unfinished, 0, 1)]
}

// b runs on the day when New York's clocks go forward, or while it's 4h behind UTC.
test "a paused input's zone brings about no pattern" {
  b = "job b; at 0 12 {each("14 3", "14 7")} *; in UTC; takes 1m; after a within 1h;"
  a = "job a; at @yearly; in New_York; takes 1m;"
  is_paused = each(false, true)
  schedule = plan_with(b + a + if is_paused { "paused" } else { "" })
  [clash] = find_early_starts(schedule, timetable.expand_all(schedule)) else panic("one cause")
  expect clash.tallies.certain?.patterns.size == if is_paused { 0 } else { 1 }
}

import ./helpers { at, plan_with, plan_with_change_at_edge }
import ./irregular
import ./clock

fn one_run_each(schedule: Plan) -> SideTable<JobId, Int> {
  SideTable<JobId, Int>.filled_by(schedule.jobs, _ => 1)
}

fn says_no_change(schedule: Plan) -> Bool {
  write(schedule, one_run_each(schedule), []).contains("none of Z's clock changes is in this year")
}

test "a change that skips the year's last hour is in the year" {
  expect not says_no_change(
    plan_with(
      "zone Z; offset +00:00; change 2027-12-31 23:00 to +01:00; job a; at @hourly; in Z; takes 1m"
    )
  )
}

test "a change is in the year just if it skips or repeats one of the year's hours" {
  schedule = plan_with_change_at_edge()
  expect says_no_change(schedule) == irregular.find(schedule).is_empty()
}

fn doubts_with(zone: Str) -> List<Text> {
  schedule = plan_with("zone Z; {zone}; job a; at @daily; in UTC; takes 1m")
  doubts(schedule, one_run_each(schedule))
}

test "a zone that ends the year as it began isn't pointed out, whatever came between" {
  changes = each(
    "",
    "change 2027-03-28 01:00 to +01:00; change 2027-10-31 02:00 to +00:00",
    "change 2026-10-25 02:00 to -01:00; change 2027-03-28 01:00 to +01:00; change 2027-10-31 02:00 to -01:00; change 2028-03-26 01:00 to +01:00",
  )
  expect doubts_with("offset +00:00; {changes}").is_empty()
}

// Watches the clock from before the year until it first shows 2028, far from UTC on either side.
test "a zone is pointed out just if its first and last minutes have different offsets" {
  before = each(-660, 0, 825)
  after = before + each(-60, 30, 60)
  when = at(each("2027-01-01 00:00", "2028-01-01 00:00")) + each(-61, -60, -1, 0, 1, 30, 60)
  (year_start, year_end) = (at("2027-01-01 00:00"), at("2028-01-01 00:00"))
  var offsets = List<Int>(), now = year_start - 2 * 1440, offset = before
  loop {
    if now + before == when { offset = after }
    shown = now + offset
    if shown >= year_end { break }
    if shown >= year_start or not offsets.is_empty() { offsets.push(offset) }
    now += 1
  }

  (first, last) = (offsets[0], offsets[offsets.size - 1])
  change = "{clock.date_of(when)} {wording.time_of_day(when)} to {wording.offset(after)}"
  notes = doubts_with("offset {wording.offset(before)}; change {change}")
    .filter(note => not note.starts_with("none of"))
  if first == last {
    expect notes.is_empty()
  } else {
    expect notes == [
      "Z starts the year at {wording.offset(first)} and ends it at {wording.offset(last)}, so a clock change may be missing",
    ]
  }
}

test "a resource's users are the jobs that use it and those that share it" {
  job = "at @daily; in UTC; takes 1m"
  schedule =
    plan_with("job a; {job}; shares tape db ftp; uses disk; job b; {job}; uses db; shares ftp")
  expect doubts(schedule, one_run_each(schedule))
    == ["a is the only job that uses tape", "a is the only job that uses disk"]
}

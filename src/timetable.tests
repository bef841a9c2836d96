import ./helpers { at, plan_with }
import ./plan_file

fn timetable(settings: Str) -> Timetable { expand_all(plan_with("job a; {settings}")).items[0] }

// Returns the starts on this UTC date, as minutes after midnight.
fn starts_on(date: Str, settings: Str) -> List<Int> {
  midnight = at("{date} 00:00")
  timetable("takes 1m; {settings}")
    .starts_between(midnight, midnight + 1440)
    .map(start => start - midnight)
}

test "a run moves on the common clock when its zone's clocks change" {
  expect starts_on("2027-03-13", "at 0 9 * * *; in New_York") == [14 * 60]
  expect starts_on("2027-03-14", "at 0 9 * * *; in New_York") == [13 * 60]
}

test "a skipped run is dropped, or starts at the jump" {
  expect starts_on("2027-03-28", "at 30 1 * * *; in London").is_empty()
  expect starts_on("2027-03-28", "at 30 1 * * *; in London; if-skipped late") == [60]
}

test "late runs and one that's due at the jump are a single run" {
  expect starts_on("2027-03-28", "at 0,30 1,2 * * *; in London; if-skipped late") == [60, 90]
}

test "a repeated run starts twice, or only the first time" {
  expect starts_on("2027-10-31", "at 15,45 1 * * *; in London") == [15, 45, 75, 105]
  expect starts_on("2027-10-31", "at 15,45 1 * * *; in London; if-repeated once") == [15, 45]
}

test "the year is the one on the job's own calendar" {
  starts = copy timetable("at 0 23 * * *; in New_York; takes 1m").starts_in_year()
  expect starts.size == 365
  expect starts.first() == at("2027-01-02 04:00") and starts.last() == at("2028-01-01 04:00")
}

test "a run from the year before is kept if it may still be going" {
  expect timetable("at 0 0 1 12 *; in UTC; takes 1d to 40d").starts.has(at("2026-12-01 00:00"))
}

test "the first and last years that a file can name have room on both sides" {
  year = each("0003", "from 9997-12-31")
  schedule = plan_file.parse("year {year}\njob a\nat 0 0 1 6 *\nin UTC\ntakes 366d")
  expect expand_all(schedule).items[0].starts_in_year().size == 1
}

test "runs are expanded as far back as any after line looks, wherever that line is" {
  near = "after a within 1h;"
  far = "after c within 40d;"
  schedule = plan_with(
    "job a; at 0 0 1 12 *; in UTC; takes 1m; job b; at @daily; in UTC; takes 1m;"
      + each(near + far, far + near)
      + "job c; at @daily; in UTC; takes 1m"
  )
  expect expand_all(schedule).items[0].starts.has(at("2026-12-01 00:00"))
}

test "a paused job has no run, in the year or on either side of it" {
  expect timetable("at 30 1 * * *; in London; takes 40d; if-skipped late; paused").starts.is_empty()
}

import ./helpers { at, date, plan_with }
import ./plan_file

fn causes(settings: Str) -> List<(Cause, Int)> {
  find(plan_with("job a; takes 1m; {settings}")).map(found => (found.cause, found.count))
}

test "a skipped or repeated time is reported whatever the scheduler does with it" {
  policy = "if-skipped {each("drop", "late")}; if-repeated {each("twice", "once")}"
  expect causes("at 30 1 * * *; in London; {policy}")
    == [(:skipped_time(at("2027-03-28 01:30")), 1), (:repeated_time(at("2027-10-31 01:30")), 1)]
}

test "each run in the hour counts, even for a job that runs all day" {
  expect causes("at */15 * * * *; in New_York")
    == [(:skipped_time(at("2027-03-14 02:00")), 4), (:repeated_time(at("2027-11-07 01:00")), 4)]
}

test "a job that's due beside the change isn't reported" {
  expect causes("at {each("59 0 * * *", "0 2 * * *", "30 1 * * mon-sat")}; in London").is_empty()
  expect causes("at 30 1 * * *; in UTC").is_empty()
}

test "each day that months lack is a cause of its own" {
  february = date("2027-02-01").year_month()
  expect causes("at 0 6,18 30,31 * *; in UTC")
    == [(:missing_day(:numbered(30), february), 2), (:missing_day(:numbered(31), february), 2)]
  expect causes("at 0 6,18 31 * *; in UTC") == [(:missing_day(:numbered(31), february), 10)]
  expect causes("at 0 6 * * fri#5; in UTC") == [(:missing_day(:fifth(5), february), 7)]
}

test "a day that a step lands on can be missing too" {
  february = date("2027-02-01").year_month()
  expect causes("at 0 9 {each("15,30", "15-30/15", "10-30/10", "10/10")} * *; in UTC")
    == [(:missing_day(:numbered(30), february), 1)]
}

test "a year that starts within a month counts that month's end once" {
  schedule = plan_file.parse("year from 2027-02-15\njob a\nat 0 0 30 * *\nin UTC\ntakes 1m")
  expect find(schedule).map(found => found.count) == [1]
}

test "a paused job has no skipped or repeated time, and no missing day" {
  job = "at 30 1 28,31 * fri#5; in London"
  expect causes(job).size == 4 and causes("{job}; paused").is_empty()
}

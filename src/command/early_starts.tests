// Jobs that start before their data is ready.
import server/scenarios
import /src/helpers { schedule_with }
import /src/main { expect_last_findings }

with scenarios

// bill has 366 runs, since 01:00 comes twice in New York on Sunday 7 November.
test "reports each kind of early start" {
  jobs = """
    job load; at 30 5 * * *; in London; takes 20m to 45m
    job rates; at 0 0 * * mon-sat; in UTC; takes 1m
    job bill; at 0 1 * * *; in New_York; takes 5m; after load within 6h; after rates within 6h
    """
  findings = """
    STARTS BEFORE THE DATA IS READY

    bill starts with no run of rates in the last 6h
      certain: 53 times, first on Sun 2027-01-03 01:00 New_York (06:00 UTC)
        rates starts 18h later, at 00:00 UTC, and takes 1m.

    bill starts with no run of load in the last 6h
      certain: 21 times, first on Mon 2027-03-15 01:00 New_York (05:00 UTC)
        load starts 30m later, at 05:30 London, and takes 20m to 45m.
        Only while New_York is 4h behind London.

    bill starts before load has finished
      possible: 345 times, first on Fri 2027-01-01 01:00 New_York (06:00 UTC)
        load started 30m earlier, at 05:30 London, and takes 20m to 45m.
        Only while New_York is 5h behind London.
    """
  expect_last_findings(schedule_with(jobs), findings)
}

test "says when a cause only comes with a clock change" {
  jobs = "job a; at 30 1 * * *; in New_York; takes 1h to 90m; job b; at 0 3 * * *; in New_York; takes 1m; after a within 6h"
  findings = """
    b starts before a has finished
      certain: 1 time, first on Sun 2027-03-14 03:00 New_York (07:00 UTC)
        a started 30m earlier, at 01:30 New_York, and takes 1h to 1h30m.
        Only within a day of a clock change.
    """
  expect_last_findings(schedule_with(jobs), findings)
}

// load's date is three days after bill's, though it starts less than a day later.
test "an input's next run is named even if it's in the next year and far to the east" {
  (minute, explanation) = each(
    (30, "load starts 1d later, at 00:30 Kiritimati, and takes 1m."),
    (31, "load doesn't start in the next 24 hours either."),
  )
  jobs = """
    zone Samoa; offset -11:00; zone Kiritimati; offset +14:00
    job bill; at 30 23 31 12 *; in Samoa; takes 1m; after load within 1h
    job load; at {minute} 0 3 1 *; in Kiritimati; takes 1m
    """
  findings = """
    bill starts with no run of load in the last 1h
      certain: 1 time, first on Fri 2027-12-31 23:30 Samoa (Sat 2028-01-01 10:30 UTC)
        {explanation}
        Only within 3 days of a month's end.
    """
  expect_last_findings(schedule_with(jobs), findings)
}

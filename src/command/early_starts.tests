// Jobs that start before their data is ready.
import server/scenarios
import /src/helpers { london_section, new_york_section, schedule_with }
import /src/main { expect_findings, expect_last_findings }

with scenarios

// bill has 366 runs, since 01:00 comes twice in New York on Sunday 7 November.
test "reports each kind of early start" {
  jobs = """
    job load; at 30 5 * * *; in London; takes 20m to 45m
    job rates; at 0 0 * * mon-sat; in UTC; takes 1m
    job bill; at 0 1 * * *; in New_York; takes 5m; after load within 6h; after rates within 6h
    """
  findings = """
    STARTS BEFORE THE DATA IS READY

    bill starts with no run of rates in the last 6h
      certain: 53 times, first on Sun 2027-01-03 01:00 New_York (06:00 UTC)
        rates starts 18h later, at 00:00 UTC, and takes 1m.

    bill starts with no run of load in the last 6h
      certain: 21 times, first on Mon 2027-03-15 01:00 New_York (05:00 UTC)
        load starts 30m later, at 05:30 London, and takes 20m to 45m.
        Only while New_York is 4h behind London.

    bill starts before load has finished
      possible: 345 times, first on Fri 2027-01-01 01:00 New_York (06:00 UTC)
        load started 30m earlier, at 05:30 London, and takes 20m to 45m.
        Only while New_York is 5h behind London.
    """
  expect_last_findings(schedule_with(jobs), findings)
}

test "says when a cause only comes with a clock change" {
  jobs = "job a; at 30 1 * * *; in New_York; takes 1h to 90m; job b; at 0 3 * * *; in New_York; takes 1m; after a within 6h"
  findings = """
    b starts before a has finished
      certain: 1 time, first on Sun 2027-03-14 03:00 New_York (07:00 UTC)
        a started 30m earlier, at 01:30 New_York, and takes 1h to 1h30m.
        Only within a day of a clock change.
    """
  expect_last_findings(schedule_with(jobs), findings)
}

// load's date is three days after bill's, though it starts less than a day later.
test "an input's next run is named even if it's in the next year and far to the east" {
  (minute, explanation) = each(
    (30, "load starts 1d later, at 00:30 Kiritimati, and takes 1m."),
    (31, "load doesn't start in the next 24 hours either."),
  )
  jobs = """
    zone Samoa; offset -11:00; zone Kiritimati; offset +14:00
    job bill; at 30 23 31 12 *; in Samoa; takes 1m; after load within 1h
    job load; at {minute} 0 3 1 *; in Kiritimati; takes 1m
    """
  findings = """
    bill starts with no run of load in the last 1h
      certain: 1 time, first on Fri 2027-12-31 23:30 Samoa (Sat 2028-01-01 10:30 UTC)
        {explanation}
        Only within 3 days of a month's end.
    """
  expect_last_findings(schedule_with(jobs), findings)
}

test "an early start can be certain at one gap between zones, and possible at another" {
  plan = """
    year 2027
    {london_section}
    {new_york_section}
    job export; at 0 9 * * mon-fri; in London; takes 20m to 1h10m
    job invoices; at 0 5 * * mon-fri; in New_York; takes 15m; after export within 6h
    """
  report = """
    Checked 2 jobs from 2027-01-01 to 2027-12-31: 1 finding.

    Job       Zone      Runs
    export    London     261
    invoices  New_York   261

    STARTS BEFORE THE DATA IS READY

    invoices starts before export has finished
      certain: 15 times, first on Mon 2027-03-15 05:00 New_York (09:00 UTC)
        export starts then too, at 09:00 London, and takes 20m to 1h10m.
        Only while New_York is 4h behind London.
      possible: 246 times, first on Fri 2027-01-01 05:00 New_York (10:00 UTC)
        export started 1h earlier, at 09:00 London, and takes 20m to 1h10m.
        Only while New_York is 5h behind London.
    """
  expect_findings(plan, report)
}

test "a skipped run is reported, and so is the job that it leaves without data" {
  plan = """
    year 2027
    {london_section}
    job import; at 30 1 * * *; in London; takes 10m
    job report; at 0 4 * * *; in London; takes 5m; after import within 6h
    """
  report = """
    Checked 2 jobs from 2027-01-01 to 2027-12-31: 3 findings.

    Job     Zone    Runs
    import  London   365
    report  London   365

    SKIPPED AND REPEATED RUNS

    import is due at a time that the clocks skip
      certain: 1 time, first on Sun 2027-03-28 01:30 London
        That run never starts.

    import is due at a time that the clocks repeat
      certain: 1 time, first on Sun 2027-10-31 01:30 London
        That run starts each time.

    STARTS BEFORE THE DATA IS READY

    report starts with no run of import in the last 6h
      certain: 1 time, first on Sun 2027-03-28 04:00 London (03:00 UTC)
        import starts 21h30m later, at 01:30 London, and takes 10m.
        Only within a day of a clock change.
    """
  expect_findings(plan, report)
}

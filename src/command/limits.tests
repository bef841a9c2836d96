// The peaks of shared resources, and runs that are over a limit.
import server/scenarios
import /src/helpers { london_section, new_york_section, schedule_with }
import /src/main { expect_clean, expect_findings, expect_last_findings }

with scenarios

test "a resource that's just at its limit is no finding" {
  plan = """
    year 2027
    resource db; limit 2
    job sync; at */15 * * * *; in UTC; takes 2m to 15m; shares db
    job backup; at 0 1 * * *; in UTC; takes 1h to 2h; shares db; shares tape
    job leap; at 0 0 * 2 *; in UTC; takes 1m; shares ftp
    job yearly; at 0 12 1 7 *; in UTC; takes 1m; uses ftp
    """
  report = """
    Checked 4 jobs from 2027-01-01 to 2027-12-31: no findings.

    Job     Zone    Runs
    sync    UTC   35,040
    backup  UTC      365
    leap    UTC       28
    yearly  UTC        1

    Shared  Limit  Certain peak  Possible peak
    db          2             2              2
    tape     none             1              1
    ftp      none             1              1

    Note: backup is the only job that uses tape.
    """
  expect_clean(plan, report)
}

test "reports in three zones can meet over a limit" {
  plan = """
    year 2027
    {london_section}
    {new_york_section}
    zone Sydney; offset +11:00; change 2027-04-04 03:00 to +10:00; change 2027-10-03 02:00 to +11:00
    job uk-report; at 0 6 * * mon-fri; in London; takes 5m to 10m; shares warehouse
    job us-report; at 0 1 * * mon-fri; in New_York; takes 5m to 15m; shares warehouse
    job au-report; at 0 16 * * mon-fri; in Sydney; takes 5m to 15m; shares warehouse
    resource WAREHOUSE; limit 2
    """
  report = """
    Checked 3 jobs from 2027-01-01 to 2027-12-31: 3 findings.

    Job        Zone      Runs
    uk-report  London     261
    us-report  New_York   261
    au-report  Sydney     261

    Shared     Limit  Certain peak  Possible peak
    warehouse      2             3              3

    OVER THE LIMIT

    uk-report starts with warehouse over its limit of 2
      certain: 25 times, first on Mon 2027-03-29 06:00 London (05:00 UTC)
        3 runs hold it then: uk-report, us-report, au-report.

    us-report starts with warehouse over its limit of 2
      certain: 25 times, first on Mon 2027-03-29 01:00 New_York (05:00 UTC)
        3 runs hold it then: uk-report, us-report, au-report.

    au-report starts with warehouse over its limit of 2
      certain: 25 times, first on Mon 2027-03-29 16:00 Sydney (05:00 UTC)
        3 runs hold it then: uk-report, us-report, au-report.
    """
  expect_findings(plan, report)
}

test "being over a limit can be certain for one run and possible for the next" {
  plan = """
    year 2027
    resource db; limit 2
    job backup; at 0 1 * * *; in UTC; takes 30m to 1h; shares db
    job extract; at 20 1 * * *; in UTC; takes 1h; shares db
    job feed; at 29,30 1 * * sun; in UTC; takes 1m; shares db
    job mail; at 0 2 * * *; in UTC; takes 5m; shares db
    job reindex; at 2 2 1 1 *; in UTC; takes 1m; uses db
    """
  report = """
    Checked 5 jobs from 2027-01-01 to 2027-12-31: 3 findings.

    Job      Zone  Runs
    backup   UTC    365
    extract  UTC    365
    feed     UTC    104
    mail     UTC    365
    reindex  UTC      1

    Shared  Limit  Certain peak  Possible peak
    db          2             3              3

    OVERLAPS

    reindex starts while extract is running, and both use db
      certain: 1 time, first on Fri 2027-01-01 02:02 UTC
        extract started 42m earlier, at 01:20 UTC, and takes 1h.
        Only within 3 days of a month's end.

    reindex starts while mail is running, and both use db
      certain: 1 time, first on Fri 2027-01-01 02:02 UTC
        mail started 2m earlier, at 02:00 UTC, and takes 5m.
        Only within 3 days of a month's end.

    OVER THE LIMIT

    feed starts with db over its limit of 2
      certain: 52 times, first on Sun 2027-01-03 01:29 UTC
        3 runs hold it then: backup, extract, feed.
      possible: 52 times, first on Sun 2027-01-03 01:30 UTC
        3 runs can hold it then: backup, extract, feed.
    """
  expect_findings(plan, report)
}

test "a job's own runs hold places, as do those from the year before" {
  plan = """
    year 2027
    resource pool; limit 1000
    job poll; at * * * 12 *; in UTC; takes 10h to 1d; shares pool
    job new-year; at 0 0 1 1 *; in UTC; takes 1m; shares pool
    """
  report = """
    Checked 2 jobs from 2027-01-01 to 2027-12-31: 3 findings.

    Job       Zone    Runs
    poll      UTC   44,640
    new-year  UTC        1

    Shared  Limit  Certain peak  Possible peak
    pool    1,000           600          1,440

    OVERLAPS

    poll starts while its previous run is still going
      certain: 44,639 times, first on Wed 2027-12-01 00:01 UTC
        poll started 1m earlier, at 00:00 UTC, and takes 10h to 1d.

    OVER THE LIMIT

    new-year starts with pool over its limit of 1,000
      possible: 1 time, first on Fri 2027-01-01 00:00 UTC
        1,440 runs can hold it then: poll (1,439 runs), new-year.
        Only within 3 days of a month's end.

    poll starts with pool over its limit of 1,000
      possible: 43,640 times, first on Wed 2027-12-01 16:40 UTC
        1,001 runs can hold it then: poll (1,001 runs).
    """
  expect_findings(plan, report)
}

test "says when a limit is only passed at a clock change or a month end" {
  plan = """
    year 2027
    {london_section}
    resource db; limit 1
    resource ledger; limit 1
    job backup; at 30 1 * * *; in London; takes 20m; shares db; if-skipped late; if-repeated once
    job audit; at 10 1 * 3 *; in UTC; takes 5m; shares db
    job close; at 0 22 L * *; in UTC; takes 2h to 5h; shares ledger
    job bills; at 0 2 * * *; in UTC; takes 10m; shares ledger
    """
  report = """
    Checked 4 jobs from 2027-01-01 to 2027-12-31: 4 findings.

    Job     Zone    Runs
    backup  London   365
    audit   UTC       31
    close   UTC       12
    bills   UTC      365

    Shared  Limit  Certain peak  Possible peak
    db          1             2              2
    ledger      1             1              2

    SKIPPED AND REPEATED RUNS

    backup is due at a time that the clocks skip
      certain: 1 time, first on Sun 2027-03-28 01:30 London
        That run starts late, at 02:00.

    backup is due at a time that the clocks repeat
      certain: 1 time, first on Sun 2027-10-31 01:30 London
        That run starts only the first time.

    OVER THE LIMIT

    audit starts with db over its limit of 1
      certain: 1 time, first on Sun 2027-03-28 01:10 UTC
        2 runs hold it then: backup, audit.
        Only within a day of a clock change.

    bills starts with ledger over its limit of 1
      possible: 12 times, first on Fri 2027-01-01 02:00 UTC
        2 runs can hold it then: close, bills.
        Only within 3 days of a month's end.
    """
  expect_findings(plan, report)
}

test "runs over a limit come before early starts" {
  jobs = """
    resource db; limit 1; job a; at 0 6 * * *; in UTC; takes 20m; shares db
    job b; at 10 6 * * *; in UTC; takes 1m; shares db; after a within 1h
    """
  findings = """
    OVER THE LIMIT

    b starts with db over its limit of 1
      certain: 365 times, first on Fri 2027-01-01 06:10 UTC
        2 runs hold it then: a, b.

    STARTS BEFORE THE DATA IS READY

    b starts before a has finished
      certain: 365 times, first on Fri 2027-01-01 06:10 UTC
        a started 10m earlier, at 06:00 UTC, and takes 20m.
    """
  expect_last_findings(schedule_with(jobs), findings)
}

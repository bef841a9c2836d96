// Jobs that overlap with each other or with themselves.
import server/scenarios
import /src/helpers { new_york_section, schedule_with }
import /src/main { expect_findings, expect_last_findings }

with scenarios

test "reports each kind of overlap" {
  jobs = """
    job a; at 0 3 * * *; in UTC; takes 1h to 2h; uses db disk
    job b; at 30 4 * * *; in London; takes 5m; uses disk db tape
    job c; at 0 22 * * sun; in New_York; takes 1m; uses disk
    job d; at @hourly; in UTC; takes 30m to 90m
    """
  findings = """
    OVERLAPS

    a and c start in the same minute, and both use disk
      certain: 18 times, first on Mon 2027-01-04 03:00 UTC
        c starts then too, at 22:00 New_York, and takes 1m.
        Only while UTC is 5h ahead of New_York.

    b starts while a is running, and both use disk, db
      certain: 217 times, first on Sun 2027-03-28 04:30 London (03:30 UTC)
        a started 30m earlier, at 03:00 UTC, and takes 1h to 2h.
        Only while London is 1h ahead of UTC.
      possible: 148 times, first on Fri 2027-01-01 04:30 London (04:30 UTC)
        a started 1h30m earlier, at 03:00 UTC, and takes 1h to 2h.
        Only while London has the same time as UTC.

    d starts while its previous run is still going
      possible: 8,760 times, first on Fri 2027-01-01 00:00 UTC
        d started 1h earlier, at 23:00 UTC, and takes 30m to 1h30m.
    """
  expect_last_findings(schedule_with(jobs), findings)
}

test "a step can be 60 minutes or 24 hours" {
  plan = """
    year 2027
    job poll; at */60 * * * *; in UTC; takes 20m; uses db
    job purge; at 15/60 */24 * * *; in UTC; takes 10m; uses db
    job digest; at 30-45/60 6/24 * * *; in UTC; takes 10m; uses db
    """
  report = """
    Checked 3 jobs from 2027-01-01 to 2027-12-31: 1 finding.

    Job     Zone   Runs
    poll    UTC   8,760
    purge   UTC     365
    digest  UTC     365

    OVERLAPS

    purge starts while poll is running, and both use db
      certain: 365 times, first on Fri 2027-01-01 00:15 UTC
        poll started 15m earlier, at 00:00 UTC, and takes 20m.
    """
  expect_findings(plan, report)
}

test "an overlap names just the resources that clash, in the first job's order" {
  jobs = """
    job a; at 0 6 * * *; in UTC; takes 20m; shares db ftp; uses printer
    job b; at 0,10 6 * * *; in UTC; takes 1m; shares printer db; uses ftp
    """
  findings = """
    a and b start in the same minute, and both use ftp, printer
      certain: 365 times, first on Fri 2027-01-01 06:00 UTC
        b starts then too, at 06:00 UTC, and takes 1m.

    b starts while a is running, and both use printer, ftp
      certain: 365 times, first on Fri 2027-01-01 06:10 UTC
        a started 10m earlier, at 06:00 UTC, and takes 20m.
    """
  expect_last_findings(schedule_with(jobs), findings)
}

test "jobs that share a resource only overlap with those that use it" {
  plan = """
    year 2027
    job load; at 0 5 * * *; in UTC; takes 30m to 1h10m; uses warehouse
    job sales; at 0 6 * * mon-fri; in UTC; takes 20m; shares Warehouse, ftp; uses printer
    job stock; at 10 6 * * mon; in UTC; takes 20m; shares printer warehouse; uses ftp
    """
  report = """
    Checked 3 jobs from 2027-01-01 to 2027-12-31: 2 findings.

    Job    Zone  Runs
    load   UTC    365
    sales  UTC    261
    stock  UTC     52

    Shared     Limit  Certain peak  Possible peak
    warehouse   none             2              2
    ftp         none             1              1
    printer     none             1              1

    OVERLAPS

    stock starts while sales is running, and both use printer, ftp
      certain: 52 times, first on Mon 2027-01-04 06:10 UTC
        sales started 10m earlier, at 06:00 UTC, and takes 20m.

    sales starts while load is running, and both use warehouse
      possible: 261 times, first on Fri 2027-01-01 06:00 UTC
        load started 1h earlier, at 05:00 UTC, and takes 30m to 1h10m.
    """
  expect_findings(plan, report)
}

test "a shared start at New Year counts if it's in either job's year" {
  plan = """
    year 2027
    {new_york_section}
    job close; at 0 20 31 12 *; in New_York; takes 1m; uses ledger
    job open; at 0 1 1 1 *; in UTC; takes 1m; uses Ledger
    """
  report = """
    Checked 2 jobs from 2027-01-01 to 2027-12-31: 1 finding.

    Job    Zone      Runs
    close  New_York     1
    open   UTC          1

    OVERLAPS

    close and open start in the same minute, and both use ledger
      certain: 2 times, first on Thu 2026-12-31 20:00 New_York (Fri 2027-01-01 01:00 UTC)
        open starts then too, at 01:00 UTC, and takes 1m.
        Only while New_York is 5h behind UTC.
        Only within 3 days of a month's end.
    """
  expect_findings(plan, report)
}

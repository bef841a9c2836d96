// What pausing a job does to the report.
import server/scenarios
import /src/helpers { london_section, schedule_with }
import /src/main { check, expect_clean, expect_findings, expect_last_findings }

with scenarios

test "a paused job keeps its row, and isn't counted or checked" {
  plan = """
    year 2027
    {london_section}
    job export; at 0 9 * * *; in London; takes 10m
    job old-report; paused  # off since the audit
    at 30 1 28,31 * *; in London; takes 5d; after export within 1h
    """
  report = """
    Checked 1 job from 2027-01-01 to 2027-12-31: no findings.

    Job         Zone      Runs
    export      London     365
    old-report  London  paused
    """
  expect_clean(plan, report)
}

test "a paused job overlaps nothing, and isn't one of a resource's users" {
  plan = """
    year 2027
    job load; at 15 3 * * *; in UTC; takes 30m to 1h20m; uses warehouse erp-db
    job reindex; at 0 3 * * sun; in UTC; takes 1h to 3h; uses erp-db warehouse; paused
    job cube; at 30 4 * * *; in UTC; takes 20m; uses warehouse
    """
  report = """
    Checked 2 jobs from 2027-01-01 to 2027-12-31: 1 finding.

    Job      Zone    Runs
    load     UTC      365
    reindex  UTC   paused
    cube     UTC      365

    Note: load is the only job that uses erp-db.

    OVERLAPS

    cube starts while load is running, and both use warehouse
      possible: 365 times, first on Fri 2027-01-01 04:30 UTC
        load started 1h15m earlier, at 03:15 UTC, and takes 30m to 1h20m.
    """
  expect_findings(plan, report)
}

test "a paused job has no part in the peaks or their order, and its resource's section can stay" {
  plan = """
    year 2027
    resource warehouse; limit 2
    resource tape; limit 1
    job archive; at 0 6 * * *; in UTC; takes 366d; shares ftp tape warehouse; paused
    job sales; at 0 6 * * mon-fri; in UTC; takes 5m to 15m; shares warehouse ftp
    job stock; at 10 6 * * mon-fri; in UTC; takes 5m; shares ftp warehouse
    """
  report = """
    Checked 2 jobs from 2027-01-01 to 2027-12-31: no findings.

    Job      Zone    Runs
    archive  UTC   paused
    sales    UTC      261
    stock    UTC      261

    Shared     Limit  Certain peak  Possible peak
    warehouse      2             1              2
    ftp         none             1              2
    """
  expect_clean(plan, report)
}

test "a paused job holds no place, and its zone's clock changes don't count" {
  plan = """
    year 2027
    {london_section}
    resource db; limit 1
    job audit; at 0 12 28 3 *; in UTC; takes 1h; shares db
    job count; at 30 12 28 3 *; in UTC; takes 10m; shares db
    job feed; at 0 * * * *; in London; takes 45m; shares db; paused
    """
  report = """
    Checked 2 jobs from 2027-01-01 to 2027-12-31: 1 finding.

    Job    Zone      Runs
    audit  UTC          1
    count  UTC          1
    feed   London  paused

    Shared  Limit  Certain peak  Possible peak
    db          1             2              2

    OVER THE LIMIT

    count starts with db over its limit of 1
      certain: 1 time, first on Sun 2027-03-28 12:30 UTC
        2 runs hold it then: audit, count.
    """
  expect_findings(plan, report)
}

test "a file whose jobs are all paused has no findings" {
  plan = """
    year 2027
    job backup; at 0 1 * * *; in UTC; takes 1h; paused; shares db
    """
  report = """
    Checked 0 jobs from 2027-01-01 to 2027-12-31: no findings.

    Job     Zone    Runs
    backup  UTC   paused
    """
  expect_clean(plan, report)
}

// Leaves out the padding, since a row can change the widths of its table's columns.
fn words_by_line(report: Str) -> List<Text> {
  report.lines().map(line => line.words().list().join(" "))
}

test "pausing a job gives the report that deleting it would, apart from its row" {
  others: [Str; 3] = [
    "job audit; at 0 12 14 3 *; in UTC; takes 1h; shares db ftp; uses tape;",
    "job count; at 30 12 14 3 *; in UTC; takes 10m; shares db; after audit within 1h;",
    "job bills; at 30 1,12 * * *; in London; takes 5m; uses ftp;",
  ]
  resources = each("shares link ftp db tape", "uses db tape disk", "uses ftp; shares tape db")
  paused = "job old; at */30 * 14,31 * *; in New_York; takes 1h to 366d; {resources};"
    + "after bills within 1m; paused;"
  position = each(0..=3)
  all = others[..position].join("") + paused + others[position..].join("")
  with_paused = check(schedule_with("resource db; limit 1;" + all))
  without = check(schedule_with("resource db; limit 1;" + others.join("")))
  var lines = words_by_line(with_paused.stdout)
  expect lines.remove(3 + position) == "old New_York paused"
  expect lines == words_by_line(without.stdout)
  expect with_paused.exit_code == 1 and without.exit_code == 1
}

// This is the one finding that names a paused job, as NOTES.md's rule 4 calls for.
test "a job that comes after a paused one never has its data" {
  jobs = """
    job export; at 0 6 * * *; in UTC; takes 20m; paused
    job report; at 0 7 * * *; in UTC; takes 1m; after export within 6h
    """
  findings = """
    STARTS BEFORE THE DATA IS READY

    report starts with no run of export in the last 6h
      certain: 365 times, first on Fri 2027-01-01 07:00 UTC
        export doesn't start in the next 24 hours either.
    """
  expect_last_findings(schedule_with(jobs), findings)
}

test "a paused input keeps its row beside the finding that names it" {
  plan = """
    year 2027
    {london_section}
    job export; at 0 1 * * *; in London; takes 1h; paused
    job report; at 0 9 * jul mon; in UTC; takes 1h; after export within 12h
    """
  report = """
    Checked 1 job from 2027-01-01 to 2027-12-31: 1 finding.

    Job     Zone      Runs
    export  London  paused
    report  UTC          4

    STARTS BEFORE THE DATA IS READY

    report starts with no run of export in the last 12h
      certain: 4 times, first on Mon 2027-07-05 09:00 UTC
        export doesn't start in the next 24 hours either.
    """
  expect_findings(plan, report)
}

// These tests run the real main on a simulated machine.
import server/scenarios { CommandResult, run_command, start_command, write_file }
import ./helpers { file_of, london_section, new_york_section, schedule_with }

// Runs the tool on a file with these lines, which semicolons can separate. It's only the tests of
// how input and output are reached that need to run it in another way.
pub fn check(plan: Str) -> CommandResult {
  var outcome = CommandResult {}
  with_tool(() => {
    write_file("plan.jobs", file_of(plan))
    outcome = run_command("plan.jobs")
  })

  outcome
}

fn with_tool(scene: fn()) { scenarios.run(main, autostart: false, scene) }

// Expects this whole report, and the exit code for no findings.
pub fn expect_clean(plan: Str, report: Str) {
  expect check(plan) == CommandResult { exit_code: 0, stdout: "{report}\n" }
}

// Expects this whole report, and the exit code for some findings.
pub fn expect_findings(plan: Str, report: Str) {
  expect check(plan) == CommandResult { exit_code: 1, stdout: "{report}\n" }
}

// Expects the report to end with these findings.
pub fn expect_last_findings(plan: Str, findings: Str) {
  outcome = check(plan)
  expect outcome.exit_code == 1 and outcome.stderr == ""
  expect outcome.stdout.last_bytes(findings.size + 3) == "\n\n{findings}\n"
}

pub fn expect_refusal(plan: Str, line_number: Int, reason: Str) {
  expect check(plan)
    == CommandResult { exit_code: 2, stderr: "collide: plan.jobs:{line_number}: {reason}\n" }
}

test "a schedule with nothing wrong exits with 0" with scenarios {
  expect_clean(
    schedule_with("job a; at @daily; in London; takes 1h"),
    "Checked 1 job from 2027-01-01 to 2027-12-31: no findings.\n\nJob  Zone    Runs\na    London   365",
  )
}

// c is due on 30 April, which is a fifth Friday, so it doesn't miss that month's 31st.
test "reports what happens to skipped and repeated runs" with scenarios {
  jobs = """
    job a; at 30 1 * * *; in London; takes 5m
    job b; at 45 1 * * *; in London; takes 5m; if-skipped late; if-repeated once
    job c; at 0 9 31 * fri#5; in UTC; takes 5m
    """
  findings = """
    SKIPPED AND REPEATED RUNS

    a is due at a time that the clocks skip
      certain: 1 time, first on Sun 2027-03-28 01:30 London
        That run never starts.

    a is due at a time that the clocks repeat
      certain: 1 time, first on Sun 2027-10-31 01:30 London
        That run starts each time.

    b is due at a time that the clocks skip
      certain: 1 time, first on Sun 2027-03-28 01:45 London
        That run starts late, at 02:00.

    b is due at a time that the clocks repeat
      certain: 1 time, first on Sun 2027-10-31 01:45 London
        That run starts only the first time.

    c is due on day 31, which some months lack
      certain: 4 times, first in February 2027
        That run never starts.

    c is due on the fifth Friday, which some months lack
      certain: 7 times, first in February 2027
        That run never starts.
    """
  expect_last_findings(schedule_with(jobs), findings)
}

test "a job that's due at every month's end has no findings" with scenarios {
  plan = """
    year 2027
    job close; at 0 9 31,L * *; in UTC; takes 5m
    job sweep; at 0 9 28,29,30,31 * *; in UTC; takes 5m
    job even; at 0 9 2/2 * *; in UTC; takes 5m
    """
  report = """
    Checked 3 jobs from 2027-01-01 to 2027-12-31: no findings.

    Job    Zone  Runs
    close  UTC     12
    sweep  UTC     41
    even   UTC    179
    """
  expect_clean(plan, report)
}

test "only the months on whose last day a job isn't due are reported" with scenarios {
  plan = """
    year 2027
    job payroll; at 0 9 LW,31 * *; in UTC; takes 5m
    job bills; at 0 9,21 30,31 * *; in UTC; takes 5m
    job audit; at 0 9 28,31 * *; in UTC; takes 5m
    job stock; at 0 9 31 * fri; in UTC; takes 5m
    job wages; at 0 9 15-30/15 * *; in UTC; takes 5m
    job rota; at 0 9 * * fri#5,friL; in UTC; takes 5m
    """
  report = """
    Checked 6 jobs from 2027-01-01 to 2027-12-31: 7 findings.

    Job      Zone  Runs
    payroll  UTC     15
    bills    UTC     36
    audit    UTC     19
    stock    UTC     59
    wages    UTC     23
    rota     UTC     12

    SKIPPED AND REPEATED RUNS

    payroll is due on day 31, which some months lack
      certain: 1 time, first in February 2027
        That run never starts.

    bills is due on day 30, which some months lack
      certain: 2 times, first in February 2027
        That run never starts.

    bills is due on day 31, which some months lack
      certain: 2 times, first in February 2027
        That run never starts.

    audit is due on day 31, which some months lack
      certain: 4 times, first in April 2027
        That run never starts.

    stock is due on day 31, which some months lack
      certain: 4 times, first in February 2027
        That run never starts.

    wages is due on day 30, which some months lack
      certain: 1 time, first in February 2027
        That run never starts.

    rota is due on the fifth Friday, which some months lack
      certain: 7 times, first in February 2027
        That run never starts.
    """
  expect_findings(plan, report)
}

test "the 28th isn't the last day of a leap year's February" with scenarios {
  plan = """
    year 2028
    job audit; at 0 9 28,31 * *; in UTC; takes 5m
    job even; at 0 9 2/2 * *; in UTC; takes 5m
    job close; at 0 9 29-31,31 * *; in UTC; takes 5m
    """
  report = """
    Checked 3 jobs from 2028-01-01 to 2028-12-31: 2 findings.

    Job    Zone  Runs
    audit  UTC     19
    even   UTC    179
    close  UTC     30

    SKIPPED AND REPEATED RUNS

    audit is due on day 31, which some months lack
      certain: 5 times, first in February 2028
        That run never starts.

    even is due on day 30, which some months lack
      certain: 1 time, first in February 2028
        That run never starts.
    """
  expect_findings(plan, report)
}

// September 2028's last Sunday is the 24th.
test "a last-Sunday job is told of the month that it loses, and no other" with scenarios {
  plan = """
    year 2028
    job backup; at 0 9 25-31 * */7; in UTC; takes 1h
    job listed; at 0 9 25,26,27,28,29,30,31 * */7; in UTC; takes 1h
    job late-month; at 0 9 20-31 * */7; in UTC; takes 1h
    job odd-mondays; at 0 9 */2 * mon; in UTC; takes 1h
    """
  report = """
    Checked 4 jobs from 2028-01-01 to 2028-12-31: 2 findings.

    Job          Zone  Runs
    backup       UTC     11
    listed       UTC     11
    late-month   UTC     20
    odd-mondays  UTC     27

    SKIPPED AND REPEATED RUNS

    backup is due on day 31, which some months lack
      certain: 1 time, first in September 2028
        That run never starts.

    listed is due on day 31, which some months lack
      certain: 1 time, first in September 2028
        That run never starts.
    """
  expect_findings(plan, report)
}

// In a long month, these are the last Sunday and the last Monday. In 2028, September's last Sunday
// and April's last Monday are on the 24th.
test "a monthly job's lost run is reported even if L would have given it" with scenarios {
  (fields, first) = each(("25-30,L * */7", "September"), ("*/31,25-31 * monL", "April"))
  findings = """
    backup is due on day 31, which some months lack
      certain: 1 time, first in {first} 2028
        That run never starts.
    """
  expect_last_findings("year 2028; job backup; at 0 9 {fields}; in UTC; takes 1h", findings)
}

test "jobs that go by weekdays and lose no run have no findings" with scenarios {
  plan = """
    year 2027
    job listed; at 0 9 25,26,27,28,29,30,31 * */7; in UTC; takes 1h; uses db #main
    job second; at 0 9 * * fri#2 # 2nd Friday; in UTC; takes 1h; uses db rate-limit
    job weekly; at 0 12 * * fri # 2; in UTC; takes 1h; uses rate-limit #2
    job summer; at 0 9 * aug,sep fri; in UTC; takes 1h
    job first-friday; at 0 9 * sep fri#1; in UTC; takes 1h
    """
  report = """
    Checked 5 jobs from 2027-01-01 to 2027-12-31: no findings.

    Job           Zone  Runs
    listed        UTC     12
    second        UTC     12
    weekly        UTC     53
    summer        UTC      8
    first-friday  UTC      1
    """
  expect_clean(plan, report)
}

test "a step from the 1st loses its run if the next month isn't one of the job's" with scenarios {
  jobs = "job quarterly; at 0 9 {each("1,31", "1-31/30")} 3,6,9,12 *; in UTC; takes 1h"
  findings = """
    quarterly is due on day 31, which some months lack
      certain: 2 times, first in June 2027
        That run never starts.
    """
  expect_last_findings(schedule_with(jobs), findings)
}

test "a step from the 1st loses nothing before another of its months, and nor does 1-31"
    with scenarios {
  plan = """
    year 2026
    job backup; at 0 9,21 25-31 * */7; in UTC; takes 1h
    job quarterly; at 0 9 1-31/30 3,6,9,12 *; in UTC; takes 1h
    job first-half; at 0 9 */10 jan-jun *; in UTC; takes 1h
    job all-year; at 0 9 */10 * *; in UTC; takes 1h
    job june; at 0 9 1-31 jun *; in UTC; takes 1h
    """
  report = """
    Checked 5 jobs from 2026-01-01 to 2026-12-31: 3 findings.

    Job         Zone  Runs
    backup      UTC     22
    quarterly   UTC      6
    first-half  UTC     21
    all-year    UTC     43
    june        UTC     30

    SKIPPED AND REPEATED RUNS

    backup is due on day 29, which some months lack
      certain: 2 times, first in February 2026
        That run never starts.

    quarterly is due on day 31, which some months lack
      certain: 2 times, first in June 2026
        That run never starts.

    first-half is due on day 31, which some months lack
      certain: 1 time, first in June 2026
        That run never starts.
    """
  expect_findings(plan, report)
}

test "reports each kind of overlap" with scenarios {
  jobs = """
    job a; at 0 3 * * *; in UTC; takes 1h to 2h; uses db disk
    job b; at 30 4 * * *; in London; takes 5m; uses disk db tape
    job c; at 0 22 * * sun; in New_York; takes 1m; uses disk
    job d; at @hourly; in UTC; takes 30m to 90m
    """
  findings = """
    OVERLAPS

    a and c start in the same minute, and both use disk
      certain: 18 times, first on Mon 2027-01-04 03:00 UTC
        c starts then too, at 22:00 New_York, and takes 1m.
        Only while UTC is 5h ahead of New_York.

    b starts while a is running, and both use disk, db
      certain: 217 times, first on Sun 2027-03-28 04:30 London (03:30 UTC)
        a started 30m earlier, at 03:00 UTC, and takes 1h to 2h.
        Only while London is 1h ahead of UTC.
      possible: 148 times, first on Fri 2027-01-01 04:30 London (04:30 UTC)
        a started 1h30m earlier, at 03:00 UTC, and takes 1h to 2h.
        Only while London has the same time as UTC.

    d starts while its previous run is still going
      possible: 8,760 times, first on Fri 2027-01-01 00:00 UTC
        d started 1h earlier, at 23:00 UTC, and takes 30m to 1h30m.
    """
  expect_last_findings(schedule_with(jobs), findings)
}

// bill has 366 runs, since 01:00 comes twice in New York on Sunday 7 November.
test "reports each kind of early start" with scenarios {
  jobs = """
    job load; at 30 5 * * *; in London; takes 20m to 45m
    job rates; at 0 0 * * mon-sat; in UTC; takes 1m
    job bill; at 0 1 * * *; in New_York; takes 5m; after load within 6h; after rates within 6h
    """
  findings = """
    STARTS BEFORE THE DATA IS READY

    bill starts with no run of rates in the last 6h
      certain: 53 times, first on Sun 2027-01-03 01:00 New_York (06:00 UTC)
        rates starts 18h later, at 00:00 UTC, and takes 1m.

    bill starts with no run of load in the last 6h
      certain: 21 times, first on Mon 2027-03-15 01:00 New_York (05:00 UTC)
        load starts 30m later, at 05:30 London, and takes 20m to 45m.
        Only while New_York is 4h behind London.

    bill starts before load has finished
      possible: 345 times, first on Fri 2027-01-01 01:00 New_York (06:00 UTC)
        load started 30m earlier, at 05:30 London, and takes 20m to 45m.
        Only while New_York is 5h behind London.
    """
  expect_last_findings(schedule_with(jobs), findings)
}

test "says when a cause only comes with a clock change" with scenarios {
  jobs = "job a; at 30 1 * * *; in New_York; takes 1h to 90m; job b; at 0 3 * * *; in New_York; takes 1m; after a within 6h"
  findings = """
    b starts before a has finished
      certain: 1 time, first on Sun 2027-03-14 03:00 New_York (07:00 UTC)
        a started 30m earlier, at 01:30 New_York, and takes 1h to 1h30m.
        Only within a day of a clock change.
    """
  expect_last_findings(schedule_with(jobs), findings)
}

// load's date is three days after bill's, though it starts less than a day later.
test "an input's next run is named even if it's in the next year and far to the east"
    with scenarios {
  (minute, explanation) = each(
    (30, "load starts 1d later, at 00:30 Kiritimati, and takes 1m."),
    (31, "load doesn't start in the next 24 hours either."),
  )
  jobs = """
    zone Samoa; offset -11:00; zone Kiritimati; offset +14:00
    job bill; at 30 23 31 12 *; in Samoa; takes 1m; after load within 1h
    job load; at {minute} 0 3 1 *; in Kiritimati; takes 1m
    """
  findings = """
    bill starts with no run of load in the last 1h
      certain: 1 time, first on Fri 2027-12-31 23:30 Samoa (Sat 2028-01-01 10:30 UTC)
        {explanation}
        Only within 3 days of a month's end.
    """
  expect_last_findings(schedule_with(jobs), findings)
}

const example: [u8] = embed "../examples/retailer.jobs"

test "the example's report ends as README.md shows" with scenarios {
  ending = """
    invoices starts before sales-export has finished
      certain: 15 times, first on Mon 2027-03-15 05:00 New_York (09:00 UTC)
        sales-export starts then too, at 09:00 London, and takes 20m to 45m.
        Only while New_York is 4h behind London.
    """
  outcome = check(example.utf8() else panic("it's text"))
  expect outcome.exit_code == 1 and outcome.stderr == ""
  expect outcome.stdout.starts_with("Checked 5 jobs from 2027-01-01 to 2027-12-31: 5 findings.")
  expect outcome.stdout.ends_with("\n\n{ending}\n")
}

test "points out what looks like a slip in the file" with scenarios {
  plan = schedule_with(
    "zone Paris; offset +01:00; change 2026-03-29 02:00 to +02:00; zone Tokyo; offset +09:00;"
      + "job a; at 0 0 30 2 *; in Paris; takes 1m; uses db ledger;"
      + "job b; at @hourly; in Tokyo; takes 1m; uses db legder"
  )
  expected = """
    Job  Zone    Runs
    a    Paris      0
    b    Tokyo  8,760

    Note: none of Paris's clock changes is in this year.
    Note: a never runs in this year.
    Note: a is the only job that uses ledger.
    Note: b is the only job that uses legder.
    """
  expect check(plan).stdout.contains("\n\n{expected}\n\n")
}

test "a zone that seems to lack a change gets a note, which isn't a finding" with scenarios {
  plan = """
    year from 2027-04-01
    {london_section}
    job backup; at 30 1 * mar *; in London; takes 20m
    """
  report = """
    Checked 1 job from 2027-04-01 to 2028-03-31: no findings.

    Job     Zone    Runs
    backup  London    31

    Note: London starts the year at +01:00 and ends it at +00:00, so a clock change may be missing.
    """
  expect_clean(plan, report)
}

test "notes about zones come first, in the file's order, even for zones with no jobs"
    with scenarios {
  plan = """
    year from 2027-04-01
    zone St_Johns
      offset -03:30
      change 2027-03-14 02:00 to -02:30
      change 2027-11-07 02:00 to -03:30
    {london_section}
      change 2028-03-26 01:00 to +01:00
    zone Paris
      offset +01:00
      change 2026-03-29 02:00 to +02:00
    zone Sydney
      offset +11:00
      change 2027-04-04 03:00 to +10:00
    job backup; at 30 1 * mar *; in London; takes 20m; uses tape
    """
  report = """
    Checked 1 job from 2027-04-01 to 2028-03-31: 1 finding.

    Job     Zone    Runs
    backup  London    30

    Note: St_Johns starts the year at -02:30 and ends it at -03:30, so a clock change may be missing.
    Note: none of Paris's clock changes is in this year.
    Note: Sydney starts the year at +11:00 and ends it at +10:00, so a clock change may be missing.
    Note: backup is the only job that uses tape.

    SKIPPED AND REPEATED RUNS

    backup is due at a time that the clocks skip
      certain: 1 time, first on Sun 2028-03-26 01:30 London
        That run never starts.
    """
  expect_findings(plan, report)
}

test "a zone's first and last minutes are read on its own calendar" with scenarios {
  plan = """
    year 2027
    zone Early
      offset +00:00
      change 2027-01-01 00:00 to +01:00
    zone Late
      offset +03:00
      change 2027-12-31 24:00 to +02:00
    zone Next
      offset +03:00
      change 2027-12-31 24:00 to +04:00
    job noon; at 0 12 * * *; in Early; takes 5m
    """
  report = """
    Checked 1 job from 2027-01-01 to 2027-12-31: no findings.

    Job   Zone   Runs
    noon  Early   365

    Note: Late starts the year at +03:00 and ends it at +02:00, so a clock change may be missing.
    Note: none of Next's clock changes is in this year.
    """
  expect_clean(plan, report)
}

test "a step can be 60 minutes or 24 hours, and no more" with scenarios {
  plan = """
    year 2027
    job poll; at */60 * * * *; in UTC; takes 20m; uses db
    job purge; at 15/60 */24 * * *; in UTC; takes 10m; uses db
    job digest; at 30-45/60 6/24 * * *; in UTC; takes 10m; uses db
    """
  report = """
    Checked 3 jobs from 2027-01-01 to 2027-12-31: 1 finding.

    Job     Zone   Runs
    poll    UTC   8,760
    purge   UTC     365
    digest  UTC     365

    OVERLAPS

    purge starts while poll is running, and both use db
      certain: 365 times, first on Fri 2027-01-01 00:15 UTC
        poll started 15m earlier, at 00:00 UTC, and takes 20m.
    """
  expect_findings(plan, report)
  expect_refusal(
    "year 2027; job poll; at */61 * * * *; in UTC; takes 5m",
    3,
    "the step in '*/61' has to be 1 to 60",
  )
}

test "an overlap names just the resources that clash, in the first job's order" with scenarios {
  jobs = """
    job a; at 0 6 * * *; in UTC; takes 20m; shares db ftp; uses printer
    job b; at 0,10 6 * * *; in UTC; takes 1m; shares printer db; uses ftp
    """
  findings = """
    a and b start in the same minute, and both use ftp, printer
      certain: 365 times, first on Fri 2027-01-01 06:00 UTC
        b starts then too, at 06:00 UTC, and takes 1m.

    b starts while a is running, and both use printer, ftp
      certain: 365 times, first on Fri 2027-01-01 06:10 UTC
        a started 10m earlier, at 06:00 UTC, and takes 20m.
    """
  expect_last_findings(schedule_with(jobs), findings)
}

test "a job that both uses and shares a resource is refused" with scenarios {
  plan =
    "year 2027; job load; at 0 5 * * *; in UTC; takes 30m; shares ftp warehouse; uses WAREHOUSE"
  expect_refusal(plan, 7, "a job can't both use and share warehouse")
}

test "a setting on a line of resources is refused, with where it belongs" with scenarios {
  (line, message) = each(
    (
      "shares db limit 1",
      "'limit' can't be a resource's name: it belongs on its own line in a 'resource' section",
    ),
    (
      "uses db paused",
      "'paused' can't be a resource's name: it belongs on its own line in a 'job' section",
    ),
  )
  job = "at 0 9 * * *; in UTC; takes 1h"
  expect_refusal("year 2027; job a; {job}; {line}; job b; {job}; shares db", 6, message)
}

test "a # that touches a resource's name is refused" with scenarios {
  job = "at 0 9 * * *; in UTC; takes 1h"
  expect_refusal(
    "year 2027; job a; {job}; uses db; job b; {job}; uses db# main one",
    11,
    "'db#' can't be a resource's name: a # begins a comment only after a space",
  )
}

test "a weekday's #2 that a space has made into a comment is refused" with scenarios {
  expect_refusal(
    "year 2027; job a; at 0 9 * * fri #2; in UTC; takes 1h",
    3,
    "a # and a digit can't begin a comment here: write 'fri#2' for the second Friday, or '# 2' for a comment",
  )
}

test "jobs that share a resource only overlap with those that use it" with scenarios {
  plan = """
    year 2027
    job load; at 0 5 * * *; in UTC; takes 30m to 1h10m; uses warehouse
    job sales; at 0 6 * * mon-fri; in UTC; takes 20m; shares Warehouse, ftp; uses printer
    job stock; at 10 6 * * mon; in UTC; takes 20m; shares printer warehouse; uses ftp
    """
  report = """
    Checked 3 jobs from 2027-01-01 to 2027-12-31: 2 findings.

    Job    Zone  Runs
    load   UTC    365
    sales  UTC    261
    stock  UTC     52

    Shared     Limit  Certain peak  Possible peak
    warehouse   none             2              2
    ftp         none             1              1
    printer     none             1              1

    OVERLAPS

    stock starts while sales is running, and both use printer, ftp
      certain: 52 times, first on Mon 2027-01-04 06:10 UTC
        sales started 10m earlier, at 06:00 UTC, and takes 20m.

    sales starts while load is running, and both use warehouse
      possible: 261 times, first on Fri 2027-01-01 06:00 UTC
        load started 1h earlier, at 05:00 UTC, and takes 30m to 1h10m.
    """
  expect_findings(plan, report)
}

test "a resource that's just at its limit is no finding" with scenarios {
  plan = """
    year 2027
    resource db; limit 2
    job sync; at */15 * * * *; in UTC; takes 2m to 15m; shares db
    job backup; at 0 1 * * *; in UTC; takes 1h to 2h; shares db; shares tape
    job leap; at 0 0 * 2 *; in UTC; takes 1m; shares ftp
    job yearly; at 0 12 1 7 *; in UTC; takes 1m; uses ftp
    """
  report = """
    Checked 4 jobs from 2027-01-01 to 2027-12-31: no findings.

    Job     Zone    Runs
    sync    UTC   35,040
    backup  UTC      365
    leap    UTC       28
    yearly  UTC        1

    Shared  Limit  Certain peak  Possible peak
    db          2             2              2
    tape     none             1              1
    ftp      none             1              1

    Note: backup is the only job that uses tape.
    """
  expect_clean(plan, report)
}

test "a limit on a resource that no job shares is refused" with scenarios {
  plan = "year 2027; job sales; at 0 6 * * *; in UTC; takes 20m; shares warehouse; resource warehose; limit 2"
  expect_refusal(plan, 7, "no job shares warehose")
}

test "reports in three zones can meet over a limit" with scenarios {
  plan = """
    year 2027
    {london_section}
    {new_york_section}
    zone Sydney; offset +11:00; change 2027-04-04 03:00 to +10:00; change 2027-10-03 02:00 to +11:00
    job uk-report; at 0 6 * * mon-fri; in London; takes 5m to 10m; shares warehouse
    job us-report; at 0 1 * * mon-fri; in New_York; takes 5m to 15m; shares warehouse
    job au-report; at 0 16 * * mon-fri; in Sydney; takes 5m to 15m; shares warehouse
    resource WAREHOUSE; limit 2
    """
  report = """
    Checked 3 jobs from 2027-01-01 to 2027-12-31: 3 findings.

    Job        Zone      Runs
    uk-report  London     261
    us-report  New_York   261
    au-report  Sydney     261

    Shared     Limit  Certain peak  Possible peak
    warehouse      2             3              3

    OVER THE LIMIT

    uk-report starts with warehouse over its limit of 2
      certain: 25 times, first on Mon 2027-03-29 06:00 London (05:00 UTC)
        3 runs hold it then: uk-report, us-report, au-report.

    us-report starts with warehouse over its limit of 2
      certain: 25 times, first on Mon 2027-03-29 01:00 New_York (05:00 UTC)
        3 runs hold it then: uk-report, us-report, au-report.

    au-report starts with warehouse over its limit of 2
      certain: 25 times, first on Mon 2027-03-29 16:00 Sydney (05:00 UTC)
        3 runs hold it then: uk-report, us-report, au-report.
    """
  expect_findings(plan, report)
}

test "being over a limit can be certain for one run and possible for the next" with scenarios {
  plan = """
    year 2027
    resource db; limit 2
    job backup; at 0 1 * * *; in UTC; takes 30m to 1h; shares db
    job extract; at 20 1 * * *; in UTC; takes 1h; shares db
    job feed; at 29,30 1 * * sun; in UTC; takes 1m; shares db
    job mail; at 0 2 * * *; in UTC; takes 5m; shares db
    job reindex; at 2 2 1 1 *; in UTC; takes 1m; uses db
    """
  report = """
    Checked 5 jobs from 2027-01-01 to 2027-12-31: 3 findings.

    Job      Zone  Runs
    backup   UTC    365
    extract  UTC    365
    feed     UTC    104
    mail     UTC    365
    reindex  UTC      1

    Shared  Limit  Certain peak  Possible peak
    db          2             3              3

    OVERLAPS

    reindex starts while extract is running, and both use db
      certain: 1 time, first on Fri 2027-01-01 02:02 UTC
        extract started 42m earlier, at 01:20 UTC, and takes 1h.
        Only within 3 days of a month's end.

    reindex starts while mail is running, and both use db
      certain: 1 time, first on Fri 2027-01-01 02:02 UTC
        mail started 2m earlier, at 02:00 UTC, and takes 5m.
        Only within 3 days of a month's end.

    OVER THE LIMIT

    feed starts with db over its limit of 2
      certain: 52 times, first on Sun 2027-01-03 01:29 UTC
        3 runs hold it then: backup, extract, feed.
      possible: 52 times, first on Sun 2027-01-03 01:30 UTC
        3 runs can hold it then: backup, extract, feed.
    """
  expect_findings(plan, report)
}

test "a job's own runs hold places, as do those from the year before" with scenarios {
  plan = """
    year 2027
    resource pool; limit 1000
    job poll; at * * * 12 *; in UTC; takes 10h to 1d; shares pool
    job new-year; at 0 0 1 1 *; in UTC; takes 1m; shares pool
    """
  report = """
    Checked 2 jobs from 2027-01-01 to 2027-12-31: 3 findings.

    Job       Zone    Runs
    poll      UTC   44,640
    new-year  UTC        1

    Shared  Limit  Certain peak  Possible peak
    pool    1,000           600          1,440

    OVERLAPS

    poll starts while its previous run is still going
      certain: 44,639 times, first on Wed 2027-12-01 00:01 UTC
        poll started 1m earlier, at 00:00 UTC, and takes 10h to 1d.

    OVER THE LIMIT

    new-year starts with pool over its limit of 1,000
      possible: 1 time, first on Fri 2027-01-01 00:00 UTC
        1,440 runs can hold it then: poll (1,439 runs), new-year.
        Only within 3 days of a month's end.

    poll starts with pool over its limit of 1,000
      possible: 43,640 times, first on Wed 2027-12-01 16:40 UTC
        1,001 runs can hold it then: poll (1,001 runs).
    """
  expect_findings(plan, report)
}

test "says when a limit is only passed at a clock change or a month end" with scenarios {
  plan = """
    year 2027
    {london_section}
    resource db; limit 1
    resource ledger; limit 1
    job backup; at 30 1 * * *; in London; takes 20m; shares db; if-skipped late; if-repeated once
    job audit; at 10 1 * 3 *; in UTC; takes 5m; shares db
    job close; at 0 22 L * *; in UTC; takes 2h to 5h; shares ledger
    job bills; at 0 2 * * *; in UTC; takes 10m; shares ledger
    """
  report = """
    Checked 4 jobs from 2027-01-01 to 2027-12-31: 4 findings.

    Job     Zone    Runs
    backup  London   365
    audit   UTC       31
    close   UTC       12
    bills   UTC      365

    Shared  Limit  Certain peak  Possible peak
    db          1             2              2
    ledger      1             1              2

    SKIPPED AND REPEATED RUNS

    backup is due at a time that the clocks skip
      certain: 1 time, first on Sun 2027-03-28 01:30 London
        That run starts late, at 02:00.

    backup is due at a time that the clocks repeat
      certain: 1 time, first on Sun 2027-10-31 01:30 London
        That run starts only the first time.

    OVER THE LIMIT

    audit starts with db over its limit of 1
      certain: 1 time, first on Sun 2027-03-28 01:10 UTC
        2 runs hold it then: backup, audit.
        Only within a day of a clock change.

    bills starts with ledger over its limit of 1
      possible: 12 times, first on Fri 2027-01-01 02:00 UTC
        2 runs can hold it then: close, bills.
        Only within 3 days of a month's end.
    """
  expect_findings(plan, report)
}

test "runs over a limit come before early starts" with scenarios {
  jobs = """
    resource db; limit 1; job a; at 0 6 * * *; in UTC; takes 20m; shares db
    job b; at 10 6 * * *; in UTC; takes 1m; shares db; after a within 1h
    """
  findings = """
    OVER THE LIMIT

    b starts with db over its limit of 1
      certain: 365 times, first on Fri 2027-01-01 06:10 UTC
        2 runs hold it then: a, b.

    STARTS BEFORE THE DATA IS READY

    b starts before a has finished
      certain: 365 times, first on Fri 2027-01-01 06:10 UTC
        a started 10m earlier, at 06:00 UTC, and takes 20m.
    """
  expect_last_findings(schedule_with(jobs), findings)
}

test "a paused job keeps its row, and isn't counted or checked" with scenarios {
  plan = """
    year 2027
    {london_section}
    job export; at 0 9 * * *; in London; takes 10m
    job old-report; paused  # off since the audit
    at 30 1 28,31 * *; in London; takes 5d; after export within 1h
    """
  report = """
    Checked 1 job from 2027-01-01 to 2027-12-31: no findings.

    Job         Zone      Runs
    export      London     365
    old-report  London  paused
    """
  expect_clean(plan, report)
}

test "a paused job overlaps nothing, and isn't one of a resource's users" with scenarios {
  plan = """
    year 2027
    job load; at 15 3 * * *; in UTC; takes 30m to 1h20m; uses warehouse erp-db
    job reindex; at 0 3 * * sun; in UTC; takes 1h to 3h; uses erp-db warehouse; paused
    job cube; at 30 4 * * *; in UTC; takes 20m; uses warehouse
    """
  report = """
    Checked 2 jobs from 2027-01-01 to 2027-12-31: 1 finding.

    Job      Zone    Runs
    load     UTC      365
    reindex  UTC   paused
    cube     UTC      365

    Note: load is the only job that uses erp-db.

    OVERLAPS

    cube starts while load is running, and both use warehouse
      possible: 365 times, first on Fri 2027-01-01 04:30 UTC
        load started 1h15m earlier, at 03:15 UTC, and takes 30m to 1h20m.
    """
  expect_findings(plan, report)
}

test "a paused job has no part in the peaks or their order, and its resource's section can stay"
    with scenarios {
  plan = """
    year 2027
    resource warehouse; limit 2
    resource tape; limit 1
    job archive; at 0 6 * * *; in UTC; takes 366d; shares ftp tape warehouse; paused
    job sales; at 0 6 * * mon-fri; in UTC; takes 5m to 15m; shares warehouse ftp
    job stock; at 10 6 * * mon-fri; in UTC; takes 5m; shares ftp warehouse
    """
  report = """
    Checked 2 jobs from 2027-01-01 to 2027-12-31: no findings.

    Job      Zone    Runs
    archive  UTC   paused
    sales    UTC      261
    stock    UTC      261

    Shared     Limit  Certain peak  Possible peak
    warehouse      2             1              2
    ftp         none             1              2
    """
  expect_clean(plan, report)
}

test "a paused job holds no place, and its zone's clock changes don't count" with scenarios {
  plan = """
    year 2027
    {london_section}
    resource db; limit 1
    job audit; at 0 12 28 3 *; in UTC; takes 1h; shares db
    job count; at 30 12 28 3 *; in UTC; takes 10m; shares db
    job feed; at 0 * * * *; in London; takes 45m; shares db; paused
    """
  report = """
    Checked 2 jobs from 2027-01-01 to 2027-12-31: 1 finding.

    Job    Zone      Runs
    audit  UTC          1
    count  UTC          1
    feed   London  paused

    Shared  Limit  Certain peak  Possible peak
    db          1             2              2

    OVER THE LIMIT

    count starts with db over its limit of 1
      certain: 1 time, first on Sun 2027-03-28 12:30 UTC
        2 runs hold it then: audit, count.
    """
  expect_findings(plan, report)
}

test "a file whose jobs are all paused has no findings" with scenarios {
  plan = """
    year 2027
    job backup; at 0 1 * * *; in UTC; takes 1h; paused; shares db
    """
  report = """
    Checked 0 jobs from 2027-01-01 to 2027-12-31: no findings.

    Job     Zone    Runs
    backup  UTC   paused
    """
  expect_clean(plan, report)
}

// Leaves out the padding, since a row can change the widths of its table's columns.
fn words_by_line(report: Str) -> List<Text> {
  report.lines().map(line => line.words().list().join(" "))
}

test "pausing a job gives the report that deleting it would, apart from its row" with scenarios {
  others: [Str; 3] = [
    "job audit; at 0 12 14 3 *; in UTC; takes 1h; shares db ftp; uses tape;",
    "job count; at 30 12 14 3 *; in UTC; takes 10m; shares db; after audit within 1h;",
    "job bills; at 30 1,12 * * *; in London; takes 5m; uses ftp;",
  ]
  resources = each("shares link ftp db tape", "uses db tape disk", "uses ftp; shares tape db")
  paused = "job old; at */30 * 14,31 * *; in New_York; takes 1h to 366d; {resources};"
    + "after bills within 1m; paused;"
  position = each(0..=3)
  all = others[..position].join("") + paused + others[position..].join("")
  with_paused = check(schedule_with("resource db; limit 1;" + all))
  without = check(schedule_with("resource db; limit 1;" + others.join("")))
  var lines = words_by_line(with_paused.stdout)
  expect lines.remove(3 + position) == "old New_York paused"
  expect lines == words_by_line(without.stdout)
  expect with_paused.exit_code == 1 and without.exit_code == 1
}

// This is the one finding that names a paused job, as NOTES.md's rule 4 calls for.
test "a job that comes after a paused one never has its data" with scenarios {
  jobs = """
    job export; at 0 6 * * *; in UTC; takes 20m; paused
    job report; at 0 7 * * *; in UTC; takes 1m; after export within 6h
    """
  findings = """
    STARTS BEFORE THE DATA IS READY

    report starts with no run of export in the last 6h
      certain: 365 times, first on Fri 2027-01-01 07:00 UTC
        export doesn't start in the next 24 hours either.
    """
  expect_last_findings(schedule_with(jobs), findings)
}

test "a paused input keeps its row beside the finding that names it" with scenarios {
  plan = """
    year 2027
    {london_section}
    job export; at 0 1 * * *; in London; takes 1h; paused
    job report; at 0 9 * jul mon; in UTC; takes 1h; after export within 12h
    """
  report = """
    Checked 1 job from 2027-01-01 to 2027-12-31: 1 finding.

    Job     Zone      Runs
    export  London  paused
    report  UTC          4

    STARTS BEFORE THE DATA IS READY

    report starts with no run of export in the last 12h
      certain: 4 times, first on Mon 2027-07-05 09:00 UTC
        export doesn't start in the next 24 hours either.
    """
  expect_findings(plan, report)
}

test "a mistake in a paused job is refused with its line" with scenarios {
  backup = "job backup; at 0 1 * * *; in UTC; takes 1h"
  export = "job export; at 0 9 * * *; in UTC; takes 10m"
  (jobs, line_number, reason) = each(
    ("{backup}; paused yes", 6, "expected a line like 'paused'"),
    ("{backup}; paused; uses db; paused", 8, "'paused' is given twice"),
    (
      "{export}; job backup; paused; at 0 25 * * *; in UTC; takes 1h",
      8,
      "'25' isn't a valid hour: expected 0 to 23",
    ),
  )
  expect_refusal("year 2027; {jobs}", line_number, reason)
}

test "a weekday that ends with L is quoted as it was written" with scenarios {
  weekday = each("L", "jul")
  hint = "0 to 7, sun to sat, or a form such as friL or fri#2"
  expect_refusal(
    "year 2027; job a; at 0 0 * * {weekday}; in UTC; takes 1h",
    3,
    "'{weekday}' isn't a valid weekday: expected {hint}",
  )
}

test "- reads standard input, which can have a byte-order mark and CR LF" with scenarios {
  plan = """
    year 2027
    job poll; at @hourly; in UTC; takes 60m to 61m
    job purge; at @weekly; in UTC; takes 7d
    job bills; at @monthly; in UTC; takes 29d
    """
  report = """
    Checked 3 jobs from 2027-01-01 to 2027-12-31: 2 findings.

    Job    Zone   Runs
    poll   UTC   8,760
    purge  UTC      52
    bills  UTC      12

    OVERLAPS

    bills starts while its previous run is still going
      certain: 1 time, first on Mon 2027-03-01 00:00 UTC
        bills started 28d earlier, at 00:00 UTC, and takes 29d.
        Only within 3 days of a month's end.

    poll starts while its previous run is still going
      possible: 8,760 times, first on Fri 2027-01-01 00:00 UTC
        poll started 1h earlier, at 23:00 UTC, and takes 1h to 1h1m.
    """
  input = "\u{feff}" + file_of(plan).replace("\n", "\r\n") + "\r\n"
  with_tool(() => {
    expect run_command("-", input: input) == CommandResult { exit_code: 1, stdout: "{report}\n" }
  })
}

test "input that can't be used exits with 2" with scenarios {
  with_tool(() => {
    write_file("jobs.txt", "year 2027\njob a\n")
    expect run_command("jobs.txt")
      == CommandResult { exit_code: 2, stderr: "collide: jobs.txt:2: job a has no 'at' line\n" }
    expect run_command("-", input: "year 2027")
      == CommandResult { exit_code: 2, stderr: "collide: -: there are no jobs to check\n" }
    expect run_command("x")
      == CommandResult { exit_code: 2, stderr: "collide: \"x\": no such file or folder\n" }
    expect run_command("").exit_code == 2
  })
}

test "a reader that goes away ends the tool with 141" with scenarios {
  with_tool(() => {
    write_file("jobs.txt", file_of(schedule_with("job a; at @daily; in London; takes 1h")))
    process = start_command("jobs.txt")
    process.close_output()
    expect process.wait_for_exit(1m) == 141
  })
}

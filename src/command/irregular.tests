// Runs that are skipped or repeated at a clock change, and days that a month lacks.
import server/scenarios
import /src/helpers { schedule_with }
import /src/main { expect_clean, expect_findings, expect_last_findings }

with scenarios

// c is due on 30 April, which is a fifth Friday, so it doesn't miss that month's 31st.
test "reports what happens to skipped and repeated runs" {
  jobs = """
    job a; at 30 1 * * *; in London; takes 5m
    job b; at 45 1 * * *; in London; takes 5m; if-skipped late; if-repeated once
    job c; at 0 9 31 * fri#5; in UTC; takes 5m
    """
  findings = """
    SKIPPED AND REPEATED RUNS

    a is due at a time that the clocks skip
      certain: 1 time, first on Sun 2027-03-28 01:30 London
        That run never starts.

    a is due at a time that the clocks repeat
      certain: 1 time, first on Sun 2027-10-31 01:30 London
        That run starts each time.

    b is due at a time that the clocks skip
      certain: 1 time, first on Sun 2027-03-28 01:45 London
        That run starts late, at 02:00.

    b is due at a time that the clocks repeat
      certain: 1 time, first on Sun 2027-10-31 01:45 London
        That run starts only the first time.

    c is due on day 31, which some months lack
      certain: 4 times, first in February 2027
        That run never starts.

    c is due on the fifth Friday, which some months lack
      certain: 7 times, first in February 2027
        That run never starts.
    """
  expect_last_findings(schedule_with(jobs), findings)
}

test "a job that's due at every month's end has no findings" {
  plan = """
    year 2027
    job close; at 0 9 31,L * *; in UTC; takes 5m
    job sweep; at 0 9 28,29,30,31 * *; in UTC; takes 5m
    job even; at 0 9 2/2 * *; in UTC; takes 5m
    """
  report = """
    Checked 3 jobs from 2027-01-01 to 2027-12-31: no findings.

    Job    Zone  Runs
    close  UTC     12
    sweep  UTC     41
    even   UTC    179
    """
  expect_clean(plan, report)
}

test "only the months on whose last day a job isn't due are reported" {
  plan = """
    year 2027
    job payroll; at 0 9 LW,31 * *; in UTC; takes 5m
    job bills; at 0 9,21 30,31 * *; in UTC; takes 5m
    job audit; at 0 9 28,31 * *; in UTC; takes 5m
    job stock; at 0 9 31 * fri; in UTC; takes 5m
    job wages; at 0 9 15-30/15 * *; in UTC; takes 5m
    job rota; at 0 9 * * fri#5,friL; in UTC; takes 5m
    """
  report = """
    Checked 6 jobs from 2027-01-01 to 2027-12-31: 7 findings.

    Job      Zone  Runs
    payroll  UTC     15
    bills    UTC     36
    audit    UTC     19
    stock    UTC     59
    wages    UTC     23
    rota     UTC     12

    SKIPPED AND REPEATED RUNS

    payroll is due on day 31, which some months lack
      certain: 1 time, first in February 2027
        That run never starts.

    bills is due on day 30, which some months lack
      certain: 2 times, first in February 2027
        That run never starts.

    bills is due on day 31, which some months lack
      certain: 2 times, first in February 2027
        That run never starts.

    audit is due on day 31, which some months lack
      certain: 4 times, first in April 2027
        That run never starts.

    stock is due on day 31, which some months lack
      certain: 4 times, first in February 2027
        That run never starts.

    wages is due on day 30, which some months lack
      certain: 1 time, first in February 2027
        That run never starts.

    rota is due on the fifth Friday, which some months lack
      certain: 7 times, first in February 2027
        That run never starts.
    """
  expect_findings(plan, report)
}

test "the 28th isn't the last day of a leap year's February" {
  plan = """
    year 2028
    job audit; at 0 9 28,31 * *; in UTC; takes 5m
    job even; at 0 9 2/2 * *; in UTC; takes 5m
    job close; at 0 9 29-31,31 * *; in UTC; takes 5m
    """
  report = """
    Checked 3 jobs from 2028-01-01 to 2028-12-31: 2 findings.

    Job    Zone  Runs
    audit  UTC     19
    even   UTC    179
    close  UTC     30

    SKIPPED AND REPEATED RUNS

    audit is due on day 31, which some months lack
      certain: 5 times, first in February 2028
        That run never starts.

    even is due on day 30, which some months lack
      certain: 1 time, first in February 2028
        That run never starts.
    """
  expect_findings(plan, report)
}

// September 2028's last Sunday is the 24th.
test "a last-Sunday job is told of the month that it loses, and no other" {
  plan = """
    year 2028
    job backup; at 0 9 25-31 * */7; in UTC; takes 1h
    job listed; at 0 9 25,26,27,28,29,30,31 * */7; in UTC; takes 1h
    job late-month; at 0 9 20-31 * */7; in UTC; takes 1h
    job odd-mondays; at 0 9 */2 * mon; in UTC; takes 1h
    """
  report = """
    Checked 4 jobs from 2028-01-01 to 2028-12-31: 2 findings.

    Job          Zone  Runs
    backup       UTC     11
    listed       UTC     11
    late-month   UTC     20
    odd-mondays  UTC     27

    SKIPPED AND REPEATED RUNS

    backup is due on day 31, which some months lack
      certain: 1 time, first in September 2028
        That run never starts.

    listed is due on day 31, which some months lack
      certain: 1 time, first in September 2028
        That run never starts.
    """
  expect_findings(plan, report)
}

// In a long month, these are the last Sunday and the last Monday. In 2028, September's last Sunday
// and April's last Monday are on the 24th.
test "a monthly job's lost run is reported even if L would have given it" {
  (fields, first) = each(("25-30,L * */7", "September"), ("*/31,25-31 * monL", "April"))
  findings = """
    backup is due on day 31, which some months lack
      certain: 1 time, first in {first} 2028
        That run never starts.
    """
  expect_last_findings("year 2028; job backup; at 0 9 {fields}; in UTC; takes 1h", findings)
}

test "jobs that go by weekdays and lose no run have no findings" {
  plan = """
    year 2027
    job listed; at 0 9 25,26,27,28,29,30,31 * */7; in UTC; takes 1h; uses db #main
    job second; at 0 9 * * fri#2 # 2nd Friday; in UTC; takes 1h; uses db rate-limit
    job weekly; at 0 12 * * fri # 2; in UTC; takes 1h; uses rate-limit #2
    job summer; at 0 9 * aug,sep fri; in UTC; takes 1h
    job first-friday; at 0 9 * sep fri#1; in UTC; takes 1h
    """
  report = """
    Checked 5 jobs from 2027-01-01 to 2027-12-31: no findings.

    Job           Zone  Runs
    listed        UTC     12
    second        UTC     12
    weekly        UTC     53
    summer        UTC      8
    first-friday  UTC      1
    """
  expect_clean(plan, report)
}

test "a step from the 1st loses its run if the next month isn't one of the job's" {
  jobs = "job quarterly; at 0 9 {each("1,31", "1-31/30")} 3,6,9,12 *; in UTC; takes 1h"
  findings = """
    quarterly is due on day 31, which some months lack
      certain: 2 times, first in June 2027
        That run never starts.
    """
  expect_last_findings(schedule_with(jobs), findings)
}

test "a step from the 1st loses nothing before another of its months, and nor does 1-31" {
  plan = """
    year 2026
    job backup; at 0 9,21 25-31 * */7; in UTC; takes 1h
    job quarterly; at 0 9 1-31/30 3,6,9,12 *; in UTC; takes 1h
    job first-half; at 0 9 */10 jan-jun *; in UTC; takes 1h
    job all-year; at 0 9 */10 * *; in UTC; takes 1h
    job june; at 0 9 1-31 jun *; in UTC; takes 1h
    """
  report = """
    Checked 5 jobs from 2026-01-01 to 2026-12-31: 3 findings.

    Job         Zone  Runs
    backup      UTC     22
    quarterly   UTC      6
    first-half  UTC     21
    all-year    UTC     43
    june        UTC     30

    SKIPPED AND REPEATED RUNS

    backup is due on day 29, which some months lack
      certain: 2 times, first in February 2026
        That run never starts.

    quarterly is due on day 31, which some months lack
      certain: 2 times, first in June 2026
        That run never starts.

    first-half is due on day 31, which some months lack
      certain: 1 time, first in June 2026
        That run never starts.
    """
  expect_findings(plan, report)
}

test "a leap year has the 29th of February, but can still cost a monthly job a run" {
  plan = """
    year 2028
    job backup; at 0 9 25-30,L * */7; in UTC; takes 1h
    job leap; at 0 9 29 2 *; in UTC; takes 1h
    """
  report = """
    Checked 2 jobs from 2028-01-01 to 2028-12-31: 1 finding.

    Job     Zone  Runs
    backup  UTC     11
    leap    UTC      1

    SKIPPED AND REPEATED RUNS

    backup is due on day 31, which some months lack
      certain: 1 time, first in September 2028
        That run never starts.
    """
  expect_findings(plan, report)
}

// sweep waits from 25 April to 29 May, which is the limit that NOTES.md's rule 9 gives.
test "a run in the week before makes up for a lacking day, but nothing does for a fifth weekday" {
  plan = """
    year 2027
    job sweep; at 0 9 25-31/2 apr,may */3; in UTC; takes 1h
    job spare; at 0 9 * dec tue#5; in UTC; takes 1h
    """
  report = """
    Checked 2 jobs from 2027-01-01 to 2027-12-31: 1 finding.

    Job    Zone  Runs
    sweep  UTC      2
    spare  UTC      0

    Note: spare never runs in this year.

    SKIPPED AND REPEATED RUNS

    spare is due on the fifth Tuesday, which some months lack
      certain: 1 time, first in December 2027
        That run never starts.
    """
  expect_findings(plan, report)
}

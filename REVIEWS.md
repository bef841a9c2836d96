# Reviews

## 2027-01-09, of commit d83dc83

### What was tried
- 3,000 generated files against a separate model of the whole report, written for this review. They had twelve
  real zones (among them Apia, Lord Howe, Casablanca and Santiago), years that begin in other months, cron's
  lists, ranges, steps and special days, limits, `after` lines and paused jobs. The runs, findings, counts, peaks,
  notes, "Only" lines and exit codes all agreed. Only the order of one job's missing days differed, and no
  rule fixes that.
- The first and last years allowed, with the widest offsets and durations. Malformed years and durations,
  look-alike resource names, an empty file, a folder, closed input and output, and the report piped back in.
- Large files, with 400 clock changes: 36 jobs every minute, 96 every five minutes, 1,000 daily jobs at one
  time, and 60 jobs that share 100 resources. The worst took about 6 seconds and 370 MB.
- The gaps that README.md and NOTES.md name, which gave the bug and most of the questions below.

### Bug: a monthly job loses a month's run to a short month, and the file is passed

    year 2028
    job backup
      at 0 9 25-31 * */7
      in UTC
      takes 1h

The weekday begins with `*`, so a date has to match both fields. This is the Sunday from the 25th to the 31st,
which is a way to ask for the last Sunday in a cron that has no `L`.

**The right answer** is a finding for September 2028, and exit code 1. That month has 30 days and its last Sunday
is the 24th, so it has no run. The job waits 63 days, from 27 August to 29 October, where it otherwise waits 28 or
35. A month of 31 days always has a run. Rule 9 in NOTES.md, which the owner gave as one that must hold, says "If
a short month makes a job wait longer than usual between runs, that's reported."

**The program** says "no findings", with no note, and exits with 0. The only trace is 11 in the table of runs. It's
the same in 10 of the 12 years from 2024 to 2035: 2026 loses February, for example, and 2030 loses two months.
The same schedule is reported if its days are written as `25,26,27,28,29,30,31`.

NOTES.md's line on which of a range's days can be missing allows this silence, so that line and rule 9 disagree.

### For the owner to decide
1. **Should a step from the 1st be reported if the job doesn't run in the next month?** In 2027,
   `at 0 9 1-31/30 3,6,9,12 *` gets no findings, though June has no 31st and the job waits 92 days from 1 June,
   against 62 from 31 March. The same days as `1,31` are reported twice. NOTES.md exempts such steps, and
   `*/10` and `*/15` with them, but rule 9 could be read as covering this too.
2. **Should a `#` that touches a resource's name be refused?** `uses db# main one` is read as the three resources
   `db#`, `main` and `one`. Beside a job that `uses db` in the same minute, that gives no findings and exit code
   0, though notes point out each name. The other way round, `at 0 9 * * fri #2` is read as every Friday, with a
   comment. Neither README.md nor NOTES.md says where a comment can begin.
3. **Should an overlap be reported if the year's last run causes it just after the year?** In 2027, a job at
   `0 23 31 12 *` that takes 3h and one at `0 1 * * sat`, both in UTC and using `db`, get no findings. They're
   certain to overlap at 01:00 on 1 January 2028, which only a check of 2028 would show.
4. **Can a finding name a paused job?** This is NOTES.md's open question, and the program does as it says there.
   If the finding stays, it could say that the input is paused. Today it says "export doesn't start in the next
   24 hours either", which reads as if the job were only due later.

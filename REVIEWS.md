# Reviews

## 2027-01-09, of commit d83dc83

### What was tried
- 3,000 generated files against a separate model of the whole report, written for this review. They had twelve
  real zones (among them Apia, Lord Howe, Casablanca and Santiago), years that begin in other months, cron's
  lists, ranges, steps and special days, limits, `after` lines and paused jobs. The runs, findings, counts, peaks,
  notes, "Only" lines and exit codes all agreed. Only the order of one job's missing days differed, and no
  rule fixes that.
- The first and last years allowed, with the widest offsets and durations. Malformed years and durations,
  look-alike resource names, an empty file, a folder, closed input and output, and the report piped back in.
- Large files, with 400 clock changes: 36 jobs every minute, 96 every five minutes, 1,000 daily jobs at one
  time, and 60 jobs that share 100 resources. The worst took about 6 seconds and 370 MB.
- The gaps that README.md and NOTES.md name, which gave the bug and most of the questions below.

### Bug: a monthly job loses a month's run to a short month, and the file is passed

    year 2028
    job backup
      at 0 9 25-31 * */7
      in UTC
      takes 1h

The weekday begins with `*`, so a date has to match both fields. This is the Sunday from the 25th to the 31st,
which is a way to ask for the last Sunday in a cron that has no `L`.

**The right answer** is a finding for September 2028, and exit code 1. That month has 30 days and its last Sunday
is the 24th, so it has no run. The job waits 63 days, from 27 August to 29 October, where it otherwise waits 28 or
35. A month of 31 days always has a run. Rule 9 in NOTES.md, which the owner gave as one that must hold, says "If
a short month makes a job wait longer than usual between runs, that's reported."

**The program** says "no findings", with no note, and exits with 0. The only trace is 11 in the table of runs. It's
the same in 10 of the 12 years from 2024 to 2035: 2026 loses February, for example, and 2030 loses two months.
The same schedule is reported if its days are written as `25,26,27,28,29,30,31`.

NOTES.md's line on which of a range's days can be missing allows this silence, so that line and rule 9 disagree.

### For the owner to decide
1. **Should a step from the 1st be reported if the job doesn't run in the next month?** In 2027,
   `at 0 9 1-31/30 3,6,9,12 *` gets no findings, though June has no 31st and the job waits 92 days from 1 June,
   against 62 from 31 March. The same days as `1,31` are reported twice. NOTES.md exempts such steps, and
   `*/10` and `*/15` with them, but rule 9 could be read as covering this too.
2. **Should a `#` that touches a resource's name be refused?** `uses db# main one` is read as the three resources
   `db#`, `main` and `one`. Beside a job that `uses db` in the same minute, that gives no findings and exit code
   0, though notes point out each name. The other way round, `at 0 9 * * fri #2` is read as every Friday, with a
   comment. Neither README.md nor NOTES.md says where a comment can begin.
3. **Should an overlap be reported if the year's last run causes it just after the year?** In 2027, a job at
   `0 23 31 12 *` that takes 3h and one at `0 1 * * sat`, both in UTC and using `db`, get no findings. They're
   certain to overlap at 01:00 on 1 January 2028, which only a check of 2028 would show.
4. **Can a finding name a paused job?** This is NOTES.md's open question, and the program does as it says there.
   If the finding stays, it could say that the input is paused. Today it says "export doesn't start in the next
   24 hours either", which reads as if the job were only due later.

## 2027-01-09, a second review, of commit 24ec094

**No new bug was found.** The code hasn't changed since the review above, so its bug and questions still stand.

### What was tried
- 3,000 generated files with odd zones: offsets up to 23:59, jumps from a minute to over a day, and changes
  close together or at the year's edges. The years included 0003, 9997 and one from 29 February. Each file got
  the same report from the program as it was before pausing (bcbbe94), and from the release build. Shuffling
  its sections changed no cause or count, and adding a paused job only added that job's row.
- 30,000 damaged copies of those files, cut short or with bytes changed. None caused a panic, and none that was
  refused printed any of a report.
- Rule 9, for 6,000 lists of days, ranges, steps, `L` and `LW`, some with a weekday as the other way to match.
  In 257 a job waited longer than it ever does in July and August, and each of those was reported.
- Files reached by a link, a loop of links, a named pipe, `/dev/stdin` and a name that isn't UTF-8. A full disk,
  wide names in the table, other crons' syntax, and everyday words and punctuation on a `uses` or `shares` line.
- The ticket's "as fast", against bcbbe94. Repeated runs showed no difference beyond the machine's noise. A
  paused job that `takes 366d` does about double the time and memory of 60 jobs that run every minute, to 3
  seconds and 555 MB.
- Large files of other shapes. 5,000 daily jobs, and 2,000 with 20 `after` lines each, took about a second or
  less. 300 daily jobs and 20 every minute on one resource took 18 seconds. The worst, at 33 seconds and 413 MB,
  was 36 jobs every minute that take up to `366d`, each coming `after` all those before it.

### For the owner to decide
1. **Should a limit that's written on a `shares` line be refused?** Two jobs at `0 9 * * *` that each say
   `shares db limit 1` get no findings, no note and exit code 0, though they're over that limit every day. The
   line is read as the three resources `db`, `limit` and `1`, and the only trace is their rows in the table of
   peaks, each with the limit "none". Other keywords become names too, so `uses db paused` pauses nothing,
   though that gets a note if only one job says it.
2. **Should a missing day count if no run was lost, where a date has to match both a day and a weekday?** In
   2027, `at 0 9 25,26,27,28,29,30,31 * */7` runs on the last Sunday of all twelve months. Yet it gets "certain:
   4 times, first in April 2027", "That run never starts" and exit code 1. In 2028 it gets two findings with five
   occurrences, both first in February, which has its run. Only September's is lost. This follows NOTES.md's
   lines on missing days, but sits badly with rule 6. It bears on the bug above, too: treating `25-31` like this
   list would swap that silence for these false alarms.
3. **Should the note on a missing clock change catch a year that needs three?** With `year from 2027-03-28`,
   London changes on 28 March 2027, 31 October 2027 and 26 March 2028. Leave out the last, and a job at
   `30 1 26 3 *` gets no findings, no note and exit code 0, though its one run is skipped. The complete file is
   the one that's told "a clock change may be missing". README.md calls the note a hint, but only warns of two
   missing changes. Among 2027's dates, it takes a year from 27 or 28 March. A zone that lists no changes at
   all gets no note either.
4. **Should several `late` runs in one minute count as one?** NOTES.md says that they do. So in London, a job
   at `0,30 1,2 * * *` with `if-skipped late`, which takes 20m and shares a resource whose limit is 1, has a peak
   of 1 and no overlap. A scheduler that makes up each skipped run would start three at 02:00 on 28 March 2027.
   The two skipped times are reported, but not that the runs are taken to merge, and README.md doesn't say so.

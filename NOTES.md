# Notes

## Open questions about the spec
- **Which run of a job does a later job need?** "Expected order" doesn't say, and no guess suits
  hourly, nightly and monthly jobs alike. So each order states how recent the data has to be, as in
  `after export within 6h`, and the run that's needed is the latest one to have started.
- **What does the scheduler do with a skipped or repeated time?** Schedulers differ, so each job can
  say. One that doesn't follows the wall clock: it loses a skipped run and makes a repeated one
  twice. The time is reported either way, but the overlaps on that night depend on the answer.
- **Are several late runs one run?** Skipped runs that start `late` in the same minute are taken to be one,
  along with any run that's due then anyway. If a scheduler starts each of them, the job overlaps itself
  that night, and only the skipped times are reported.
- **Which calendar expressions?** They are taken to be cron's five fields, and not systemd's. A step can't be
  above its field's highest value, so `*/60` for minutes and `*/24` for hours are refused, though some crons
  take them. They could be read as `0`.
- **Is a missing day a finding if the job runs at the month's end anyway?** It's taken to be, so `31,L` and
  `28,29,30,31` are reported for April, though `L` and `28-31` run on the same days and aren't. The
  alternative is to say nothing of a month on whose last day the job runs.
- **Should a zone that seems to lack a change be pointed out?** A note comes only if none of its changes is
  in the year. So a year from April 2027, with just 2027's changes, silently leaves out spring 2028. A note
  could come whenever a zone ends the year at another offset, but a lasting change would get it too.

## Rules that must always hold
1. A run that's due at a local time which a clock change skips or repeats is always reported.
2. An overlap is called certain only if it happens with the shortest durations.
3. No overlap that the durations allow is missed, and none is reported that they rule out.
4. A job is never passed as safe if it can start before the data that it needs is ready.
5. Runs are compared in whole minutes on one clock, whatever zones their jobs are in.
6. Each cause is listed once, with its true first occurrence and its true count.
7. A mistake in the schedule file is refused with its line number, and never guessed at.

## Other rules
- A job may start in the minute when another ends. A run that takes 30m from 01:00 is over at 01:30.
- An occurrence is one run that goes wrong. A run that starts during several of another job's runs
  counts once.
- Two jobs can have three causes of overlap: they start together, or either starts during the other.
- Runs never wait for each other, and a job's data is judged only by the job that it names. So a problem
  is reported where it begins, and not again for each job further down the chain.
- A run whose input is both too old and unfinished is reported as too old.
- The year is read on each job's own calendar. A start that two jobs share counts if it's in the year of
  either. Runs from before the year count as something to overlap or to take data from.
- A day is missing from a month only if it's written alone, begins a range, or is one that a step lands on
  in a range that begins after the 1st. So `30`, `30-31` and `15-30/15` are reported for February, and
  `28-31` and `*/2` aren't. `LW` knows nothing of public holidays.
- A missing day counts once for each of the job's times of day, in each month that lacks it, whatever else
  the expression's day and weekday say. A month is in the year if its last day is.
- Beside a run with no recent input, the report names the input's next run if it starts within 24 hours.
- Overlaps and early starts are listed with certain ones first, and then by first occurrence.
- An "Only" line appears when all the occurrences are within 24 hours of a clock change, in the first or
  last three days of a month, or at one gap between two zones whose gap varies during the year.
- A note points out a job that never runs, a resource with one user, and a zone whose changes are all in
  other years. Notes don't affect the exit code.
- Resource names ignore case and invisible characters, such as a zero-width space, and can be separated by
  commas. Job and zone names are exact.
- Sections can come in any order, and indentation doesn't matter. A zone's changes have to be in order of
  time, and each has to change the offset. A change can be at 24:00.
- Lines end with LF or CR LF. Any other line break within a line, even in a comment, is a mistake.
- Only the first mistake that's found in a file is reported. A file needs at least one job.
- The year has to be from 0003 to 9997, so that the dates on both sides of it exist.

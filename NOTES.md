# Notes

## Rules that must always hold
1. A run that's due at a local time which a clock change skips or repeats is always reported.
2. An overlap is called certain only if it happens with the shortest durations.
3. No overlap that the durations allow is missed, and none is reported that they rule out.
4. A job is never passed as safe if it can start before the data that it needs is ready.
5. Runs are compared in whole minutes on one clock, whatever zones their jobs are in.
6. Each cause is listed once, with its true first occurrence and its true count.
7. A mistake in the schedule file is refused with its line number, and never guessed at.
8. A zone that ends the year at another offset than it began with is always pointed out.
9. If a short month makes a job wait longer than usual between runs, that's reported. So a monthly job's lost run
   is reported however its days are written, even if only an `L` would have given it. There's one limit. Where a
   date has to match a weekday too, a run in the seven days before makes up for a lacking day, even if the job then
   waits a little longer than usual.
10. A run that can be over a limit is always reported, and is called certain exactly when the shortest
    durations put it over.
11. Sharing never hides an overlap with a job that `uses` the resource.
12. A paused job never overlaps with anything, and never holds a place in a shared resource.
13. None of `limit`, `paused`, `after`, `uses`, `shares`, `if-skipped` and `if-repeated`, and nothing with a `#`,
    is ever taken for a resource.

## Other rules

### What's found
- A job may start in the minute when another ends. A run that takes 30m from 01:00 is over at 01:30.
- An occurrence is one run that goes wrong, so a run that starts during several of another job's runs counts once.
  Two jobs can have three causes of overlap: they start together, or either starts during the other.
- Runs never wait for each other, so one that's over a limit still holds a place. A job's data is judged only by the
  job that it names, so a problem is reported where it begins, and not again for each job further down the chain.
- A run whose input is both too old and unfinished is reported as too old.
- The year is read on each job's own calendar, and a start that two jobs share counts if it's in the year of either.
  A zone's year begins when its clock first reaches the first day, and ends when it first reaches the day after the
  last. So a change at 00:30 on that next day is too late to alter the offset that the year ends at, even if it puts
  the clock back before midnight.
- A day that one of a job's months lacks is missing in the four cases below. It counts once for each of the job's
  times of day, in each month that it's missing from. A month is in the year if its last day is.
  - Where a date has to match both the day and the weekday, and the weekday leaves some days out, a numbered day
    goes by the date that it would have been: 31 September is 1 October. It's missing if it's any of the job's days,
    that date is on one of its weekdays (not counting forms with `#` or `L`), and the job is due neither on that
    date nor in the seven days before.
  - For any other job, a numbered day is missing if it's written alone, begins a range, or is one that a step of 2
    or more lands on. A step from the 1st only counts if the next month isn't one of the job's. So `30`, `30-31` and
    `15-30/15` are reported for February, `28-31` isn't, and `*/2` is only if the job doesn't run in March. But no
    such day is missing if the job is due on the month's last day, by any part of its expression, the weekday
    included. So `LW,31` is reported only for a short month that ends on a weekend.
  - A fifth weekday is missing whatever other runs the job has.
  - If those find nothing, but a job that runs in any month of 31 days has no run in the 31 days from a short
    month's 1st, the first day on which it would have run is missing. So `25-30,L * */7` misses day 31 when
    `25-31 * */7` does.
- No note names a paused job, and its zone brings about no "Only" line. Each run of a job that comes `after` it is
  reported as starting with no run of it. To see the estate without that finding, pause that job too, or take out
  its `after` line.

### The report
- Overlaps, runs over a limit and early starts are listed with certain ones first, and then by first
  occurrence. Ties over a limit go by the file's order of jobs, and then the job's order of resources.
- "Both use" lists only the resources that the two jobs clash on, in the order of the first-named job's `uses`
  and `shares` lines taken together.
- A job gets one finding for each resource whose limit it's over. The jobs that it names as holding places go by
  the shortest durations under "certain", and by the longest under "possible".
- The table of peaks has the shared resources in the order that `shares` lines first name them.
- An "Only" line appears when all the occurrences are within 24 hours of a clock change, in the first or
  last three days of a month, or at one gap between two zones whose gap varies during the year. Over a
  limit, a change in the zone of any job that shares the resource counts, and there's no line about a gap.
- Besides the note of rule 8, a note points out a zone whose changes are all in other years, a job that never runs,
  and a resource that only one job uses or shares. Notes about zones come first, in the file's order, and cover
  zones that no job is in.

### The file
- Sections can come in any order, and indentation doesn't matter. A file needs at least one job, which may be paused.
- Lines end with LF or CR LF. Any other line break within a line, even in a comment, is a mistake.
- Only the first mistake that's found in a file is reported. A bad value in a cron expression is refused by quoting
  its whole item, from comma to comma, as in `'1-32'`.
- The year has to be from 0003 to 9997, so that the dates on both sides of it exist.
- A zone's changes have to be in order of time, and each has to change the offset. A change can be at 24:00.
- A step can be up to 31 for the day, 12 for the month and 7 for the weekday. In any field, one that goes past the
  end of its range gives only the first value. `LW` knows nothing of public holidays.
- Resource names ignore case and invisible characters, such as a zero-width space, and can be separated by
  commas. Job and zone names are exact. A job that both uses and shares a resource is refused at the later line.
- A `resource` section is refused if it doesn't name exactly one resource, repeats another or names one that no job
  shares. Its heading is read like a `uses` line, so `resource db, DB` names one. It needs just one limit, in digits
  alone, so `+2` and `1,000` are refused.

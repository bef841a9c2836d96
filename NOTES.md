# Notes

## Open questions about the spec
- **Which run of a job does a later job need?** "Expected order" doesn't say, and no guess suits
  hourly, nightly and monthly jobs alike. So each order states how recent the data has to be, as in
  `after export within 6h`, and the run that's needed is the latest one to have started.
- **What does the scheduler do with a skipped or repeated time?** Schedulers differ, so each job can
  say. One that doesn't follows the wall clock: it loses a skipped run and makes a repeated one
  twice. The time is reported either way, but the overlaps on that night depend on the answer.
- **Which calendar expressions?** They are taken to be cron's five fields, and not systemd's.

## Rules that must always hold
1. A run that's due at a local time which a clock change skips or repeats is always reported.
2. An overlap is called certain only if it happens with the shortest durations.
3. No overlap that the durations allow is missed, and none is reported that they rule out.
4. A job is never passed as safe if it can start before the data that it needs is ready.
5. Runs are compared in whole minutes on one clock, whatever zones their jobs are in.
6. Each cause is listed once, with its true first occurrence and its true count.
7. A mistake in the schedule file is refused with its line number, and never guessed at.

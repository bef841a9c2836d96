# collide

collide checks a business's scheduled jobs before they go wrong. Such jobs often work only because one usually
finishes before another starts, and a clock change or a short month can undo that. You describe the jobs in a text
file, and collide works out a year of their runs, across time zones. It reports runs that are skipped or repeated,
jobs that overlap, shared resources that go over their limits, and jobs that start before their data is ready.

## A first check

In this schedule, a job in New York needs the data from a job in London. It's in the file examples/invoices.jobs.

    year 2027

    zone London
      offset +00:00
      change 2027-03-28 01:00 to +01:00
      change 2027-10-31 02:00 to +00:00

    zone New_York
      offset -05:00
      change 2027-03-14 02:00 to -04:00
      change 2027-11-07 02:00 to -05:00

    job export
      at 0 9 * * mon-fri
      in London
      takes 20m to 1h10m

    job invoices
      at 0 5 * * mon-fri
      in New_York
      takes 15m
      after export within 6h

From the top of the project, build the command and run it on that file:

    stet release -o out/collide
    out/collide examples/invoices.jobs

It prints this report:

    Checked 2 jobs from 2027-01-01 to 2027-12-31: 1 finding.

    Job       Zone      Runs
    export    London     261
    invoices  New_York   261

    STARTS BEFORE THE DATA IS READY

    invoices starts before export has finished
      certain: 15 times, first on Mon 2027-03-15 05:00 New_York (09:00 UTC)
        export starts then too, at 09:00 London, and takes 20m to 1h10m.
        Only while New_York is 4h behind London.
      possible: 246 times, first on Fri 2027-01-01 05:00 New_York (10:00 UTC)
        export started 1h earlier, at 09:00 London, and takes 20m to 1h10m.
        Only while New_York is 5h behind London.

Each finding is one cause, with its first occurrence and its count. It's **certain** if it happens even with the
shortest durations, and **possible** if it needs longer ones. This cause has a line for each. For most of the year,
the invoices are only early if the export takes over an hour. But the two cities change their clocks on different
dates, and for three weeks the jobs start together. There's a larger schedule to try in examples/retailer.jobs.

The exit code is 0 for no findings, 1 for some, 2 for a mistake in the input and 3 if the report
couldn't be written (141 if a pipe was closed). The file name `-` reads standard input.

## The schedule file

A file has a year, and a section for each zone, each job and each resource that has a limit.

    year 2027                            # or: year from 2027-04-01

    zone London
      offset +00:00                      # from UTC, before the first change
      change 2027-03-28 01:00 to +01:00  # the local time just as the change comes, and the new offset
      change 2027-10-31 02:00 to +00:00

    job export
      at 30 1 * * *
      in London
      takes 20m to 1h30m
      uses warehouse-db

    job report
      at 0 2 * * mon-fri
      in UTC
      takes 10m
      uses warehouse-db printer
      shares ftp
      after export within 6h

    resource ftp
      limit 2                            # how many runs can share it at once, from 1 to 1000

A comment begins at a `#` that starts a line or follows a space or a tab, and runs to the end of the line. A `#`
within a word, as in `fri#2`, doesn't begin one, and a resource's name can't have one, so `uses db# main` is
refused. On an `at` line, a comment can't begin with `#` and a digit, since `fri #2` is likely to mean `fri#2`.
Write `# 2` there.

A zone has only the changes that you list, so a year from April 2027 needs those of spring 2028 too.
If a zone's offset in the year's last minute differs from that in its first, a note says that a change may
be missing. That's only a hint, so check each zone's changes yourself. A lasting change gets the note too, and
the note misses a zone that lists no changes, two missing changes that cancel out, and the third change of a
year that needs three, such as London's from 2027-03-28. A note isn't a finding, and doesn't affect the exit code.

| A job's setting | Meaning |
|-|-|
| `at` (required) | When it's due, as a cron expression. |
| `in` (required) | A zone from the file, or `UTC`. |
| `takes` (required) | Its shortest and longest durations, or just one. Write `45m`, `1h30m` or `2d`, from `1m` to `366d`. |
| `uses` | Resources that no other job should use or share while it runs. |
| `shares` | Resources that other jobs may share while it runs, but not use. |
| `after JOB within AGE` | JOB's latest run has to have started at most AGE earlier, and to have finished. Write a line for each such job. |
| `if-skipped drop` or `late` | Whether a run at a skipped time is lost (the default), or starts when the clocks jump. |
| `if-repeated twice` or `once` | Whether a run at a repeated time starts both times (the default), or only the first. |
| `paused` | The job is switched off, and is never due. |

Any number of runs can share a resource that has no `resource` section. A job can't both use and share the
same resource. Each setting needs its own line, so `shares db limit 1` is refused: no resource can be named
`limit`, `paused`, `after`, `uses`, `shares`, `if-skipped` or `if-repeated`, in upper or lower case.

A paused job keeps its row in the table of jobs, but isn't counted as checked. The others are checked as if it
weren't there, so it neither uses nor shares its resources. Its other lines still have to be right, and a
`resource` section that only it needs can stay. The one finding that names it is for a job that's still on
and comes `after` it, since that job's data never comes.

For a job that Vixie cron runs at a fixed time of day, write `if-skipped late` and `if-repeated once`.

Skipped runs that start `late` in the same minute count as one run, along with any that's due then anyway. Your
scheduler may start each of them, and then they could overlap or go over a limit in a way that isn't reported.

A cron expression has a minute, an hour, a day, a month and a weekday, with `*`, lists, ranges, steps
and three-letter names, or is a shorthand such as `@daily`. The day can also be `L`, the month's last,
or `LW`, its last from Monday to Friday. The weekday can be `friL`, the last Friday, or `fri#2`, the
second. As in cron, if neither the day nor the weekday begins with `*`, a date only has to match one.
A step can be up to 60 minutes or 24 hours, which gives only its range's first value: `*/60` is minute 0.

## What it reports

- **Skipped and repeated runs.** A run is reported if it's due at a time which a clock change skips or repeats.
- **Days that a month lacks.** A run is reported if it's due on a day that the month lacks, such as the 31st or a
  fifth Friday. A job that's due on a month's last day has lost no numbered day in that month, so `31,L` isn't
  reported. NOTES.md has the exact rules.

  If a date has to match a weekday too, as in `25-31 * */7`, a lacking day counts only if it would have been on that
  weekday, and the job isn't due then or in the seven days before. A run in those days makes up for it even if the
  job then waits a little longer than usual. For example, `0 9 25-31/2 * */3` waits 34 days from 25 April 2027,
  against at most 31 across long months, and that isn't reported.
- **Overlaps.** A job is reported if it starts with or during another, and one `uses` a resource that the other uses
  or shares. It's also reported if it starts during its own previous run. An overlap that begins after the year
  belongs to the next year's check.
- **Over the limit.** A run that shares a resource is reported if it starts in a minute when more runs than the limit
  hold places in it. Each sharing run holds one until the minute when it ends. That includes the run itself,
  all that start with it, its job's earlier runs and runs from outside the year, but none that `uses` it.
- **Starts before the data is ready.** A run is reported if the job in its `after` line hasn't finished, or has no
  recent run.

If any job shares anything, a table after the jobs shows what limit each resource needs:

    Shared     Limit  Certain peak  Possible peak
    warehouse      2             3              3
    ftp         none             1              2

A peak is the most places held as any of the resource's sharing runs in the year starts, with the shortest
durations and with the longest. It's 0 if none starts.

## What's proved and what's tested

A run of collide has three stages, and the middle one is proved.

1. It reads the file. That's only tested.
2. It works out the findings from the year, zones, jobs and limits as they were read, and from the days and times
   that each cron expression matches. That's proved for every schedule, as far as the next section says.
3. It puts the findings into words. That's only tested.

The main result is about a schedule that has no findings. In such a schedule, as it was read, no run in the year
starts while another job can hold its resource (unless both share it), takes a shared resource over its limit, starts
without its data, or is due at a skipped or repeated time.

### What's proved

In all of this, a paused job is never due, misses no day, and neither uses nor shares anything.

**Clocks**
- A job starts at just those UTC minutes when its zone's clock shows a due time. With `once` that's only the first
  showing, and with `late` a skipped run starts when the clocks jump over it.
- Each job's due times in the year that its clock skips or repeats are found, whatever the scheduler does with them.
- The note on a missing change goes by the zone's true offsets in the first and last minutes of its own year.
  Comparing the two for each zone, and writing the note, is only tested.

**Months**
- The rules behind `L`, `LW` and a form such as `friL` pick the month's last such day, and no other. Reading those
  words, and combining them with the other fields, is only tested.
- The missing days that are found are just those that the rules in NOTES.md give. Telling which weekdays a job has,
  and that they leave a day out, is only tested.
- If a job would run in any month of 31 days, however its days and weekdays are written, then each of its months
  counts toward a finding, or has a run in the 31 days from its 1st.
- If a month lacks any of a job's days, even one within a range, that month counts toward a finding, unless the job
  is due on its last day or on the next 1st. This doesn't cover a job whose dates have to match both a day and a
  weekday that leaves some days out.

**Overlaps and early starts**
- No overlap that begins in the year is missed, and none is found that the durations rule out. One is called certain
  exactly when it happens with the shortest durations. This covers each job with itself, and each pair in which one
  uses a resource that the other uses or shares.
- For every `after` line, a run in the year is found exactly when its input has no recent run or can be unfinished.
  It's called certain exactly when that's so with the input's shortest duration.
- The other job's run that's named beside an overlap or an unfinished input is a real one that can still be going,
  and is sure to be if the finding is certain. For a missing input, it's the next run within 24 hours.

**Shared resources**
- A sharing run in the year is found exactly when the longest durations put it over the limit, and is called certain
  exactly when the shortest do. The jobs named beside a first occurrence are just those that hold places then, in
  the file's order, each with its true number of runs.
- Each shared resource is listed once, with its true peaks. Whatever the runs really take within their ranges, no
  more than the possible peak share it at once, if the last of them to start is in the year.

**All findings**
- Each cause is listed once, with its true count and its earliest occurrence. A run is never counted as certain when
  it's only possible, or the reverse.
- Overlaps, early starts, limits and peaks take account of runs from outside the year, however long they take and
  however far apart the zones are. But an overlap that begins after the year isn't looked for, even if the run
  that's still going started in it.
- A paused job overlaps with nothing, holds no place, and has no finding of its own. A finding names it only as a
  missing input. Each job that comes `after` it and runs in the year gets that finding.

To read the claims themselves, start with src/findings.stet and src/harms.stet. Their terms are defined in
src/truth.stet for overlaps and early starts, in src/sharing_truth.stet for places, and in
src/missing_days_truth.stet for missing days. `stet prove` checks the proofs.

### What's only tested

- **Reading the file** is only tested. That includes refusing a mistake with its line, telling when two names are the
  same resource, and working out when the year ends and when each clock change comes. A test puts a slip in every
  word of every kind of line, apart from the names that it defines. Others try each setting and `#` as a
  resource's name, and each kind of comment on each kind of line.
- **The days and times that a cron expression matches** are only tested, apart from the last days above. Fixed and
  generated expressions are compared with another cron library over two years.
- **Long waits** are only tested. The test expects a missing day to be reported whenever a short month makes a job
  wait longer between runs than it does in July and August. It tries every range and step, and over 28 years it
  tries some late days along with `L`, `LW` and weekdays. It leaves out two kinds of job:
  - A job that runs in only some months has its steps compared with lists of their days instead.
  - Where a date has to match both a day and a weekday, a job that runs several times a month can wait longer and
    not be reported, as "What it reports" says.
- **The report** is only tested. That includes the order of the findings and the peaks, each job's number of runs, the
  resources that "both use" lists, the notes, the "Only" lines, the text and the exit code.

A model that watches the clocks minute by minute also tests the way from a file's text to its findings. It
has three generated jobs over two days, in mid-year, at month ends or at New Year. They use or share two
resources, with or without limits. They have up to two `after` lines each and expressions that name days,
months and weekdays, and their two zones have up to three changes each. A second test pauses any of them.

`stet test --scripts` runs all the tests.

### What's checked as it runs

Each time it's used, the command checks that the schedule only refers to zones and jobs that it has, and that the
year has at least two days. It also checks arithmetic and indexes where they aren't proved safe. If such a check
fails, the command panics, and the proofs don't rule that out.

## How long it takes

Thirty-six jobs that all run every minute on one resource take about 6 seconds and 240 MB, and a
thousand daily jobs about a second. If the thirty-six share the resource, they take about a second too.

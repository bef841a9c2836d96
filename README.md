# collide

Expands a year of a business's recurring jobs across time zones, and finds skipped runs, overlaps and
jobs that start before their data is ready.

    stet release -o out/collide
    out/collide examples/retailer.jobs

Each finding is one cause, with its first occurrence and its count. It's **certain** if it happens even
with the shortest durations, and **possible** if it needs longer ones. A cause that's certain on some
days and possible on others has a line for each. The example's report ends with this:

    invoices starts before sales-export has finished
      certain: 15 times, first on Mon 2027-03-15 05:00 New_York (09:00 UTC)
        sales-export starts then too, at 09:00 London, and takes 20m to 45m.
        Only while New_York is 4h behind London.

The exit code is 0 for no findings, 1 for some, 2 for a mistake in the input and 3 if the report
couldn't be written. The file name `-` reads standard input.

## The schedule file

    year 2027                            # or: year from 2027-04-01

    zone London
      offset +00:00                      # from UTC, before the first change
      change 2027-03-28 01:00 to +01:00  # the local time just as the change comes, and the new offset
      change 2027-10-31 02:00 to +00:00

    job export
      at 30 1 * * *
      in London
      takes 20m to 1h30m
      uses warehouse-db

    job report
      at 0 2 * * mon-fri
      in UTC
      takes 10m
      uses warehouse-db printer
      after export within 6h

| A job's setting | Meaning |
|-|-|
| `at` (required) | When it's due, as a cron expression. |
| `in` (required) | A zone from the file, or `UTC`. |
| `takes` (required) | Its shortest and longest durations, or just one. Write `45m`, `1h30m` or `2d`, from `1m` to `366d`. |
| `uses` | Resources that no other job should use while it runs. |
| `after JOB within AGE` | JOB's latest run has to have started at most AGE earlier, and to have finished. Write a line for each such job. |
| `if-skipped drop` or `late` | Whether a run at a skipped time is lost (the default), or starts when the clocks jump. |
| `if-repeated twice` or `once` | Whether a run at a repeated time starts both times (the default), or only the first. |

For a job that Vixie cron runs at a fixed time of day, write `if-skipped late` and `if-repeated once`.

A cron expression has a minute, an hour, a day, a month and a weekday, with `*`, lists, ranges, steps
and three-letter names, or is a shorthand such as `@daily`. The day can also be `L`, the month's last,
or `LW`, its last from Monday to Friday. The weekday can be `friL`, the last Friday, or `fri#2`, the
second. As in cron, if neither the day nor the weekday begins with `*`, a date only has to match one.

## What it reports

- **Skipped and repeated runs:** one that's due at a time which a clock change skips or repeats, or on
  a day that the month lacks, such as the 31st or a fifth Friday.
- **Overlaps:** a job that starts with or during another that shares a resource, or during its own
  previous run.
- **Starts before the data is ready:** the job in an `after` line hasn't finished, or has no recent run.

## What's proved and what's tested

These are proved for every input:

- Given a job's due times and its zone, a skipped time and a repeated time are always found, with the
  right count, whatever the scheduler does with them.
- With the default `if-skipped` and `if-repeated`, a job starts at just those UTC minutes when its
  zone's clock shows a due time.
- Given two jobs' starts, no overlap that their durations allow is missed, none is found that they rule
  out, and one is called certain exactly when it happens with the shortest durations.
- Given the starts of a job and of the one that it comes after, a run that isn't flagged has data that's
  recent enough and finished, even with the longest duration. A flagged run really can lack it.
- The count and first occurrence of an overlap or an early start are those of the runs that were found.

The rest is only tested: reading the file, working out due times (against another cron library), missing
days, `late` and `once`, the edges of the year, choosing which jobs to compare, the "Only" lines and the
report's text. A model that watches the clocks minute by minute also checks the findings on generated
two-day schedules. Arithmetic and indexes are checked at run time where they aren't proved safe.

Thirty-six jobs that all run every minute on one resource take about 6 seconds and 240 MB, and a
thousand daily jobs about a second.

// The notes that point out what looks like a slip in the file.
import server/scenarios
import /src/helpers { london_section, schedule_with }
import /src/main { check, expect_clean, expect_findings }

with scenarios

test "points out what looks like a slip in the file" {
  plan = schedule_with(
    "zone Paris; offset +01:00; change 2026-03-29 02:00 to +02:00; zone Tokyo; offset +09:00;"
      + "job a; at 0 0 30 2 *; in Paris; takes 1m; uses db ledger;"
      + "job b; at @hourly; in Tokyo; takes 1m; uses db legder"
  )
  expected = """
    Job  Zone    Runs
    a    Paris      0
    b    Tokyo  8,760

    Note: none of Paris's clock changes is in this year.
    Note: a never runs in this year.
    Note: a is the only job that uses ledger.
    Note: b is the only job that uses legder.
    """
  expect check(plan).stdout.contains("\n\n{expected}\n\n")
}

test "a zone that seems to lack a change gets a note, which isn't a finding" {
  plan = """
    year from 2027-04-01
    {london_section}
    job backup; at 30 1 * mar *; in London; takes 20m
    """
  report = """
    Checked 1 job from 2027-04-01 to 2028-03-31: no findings.

    Job     Zone    Runs
    backup  London    31

    Note: London starts the year at +01:00 and ends it at +00:00, so a clock change may be missing.
    """
  expect_clean(plan, report)
}

test "notes about zones come first, in the file's order, even for zones with no jobs" {
  plan = """
    year from 2027-04-01
    zone St_Johns
      offset -03:30
      change 2027-03-14 02:00 to -02:30
      change 2027-11-07 02:00 to -03:30
    {london_section}
      change 2028-03-26 01:00 to +01:00
    zone Paris
      offset +01:00
      change 2026-03-29 02:00 to +02:00
    zone Sydney
      offset +11:00
      change 2027-04-04 03:00 to +10:00
    job backup; at 30 1 * mar *; in London; takes 20m; uses tape
    """
  report = """
    Checked 1 job from 2027-04-01 to 2028-03-31: 1 finding.

    Job     Zone    Runs
    backup  London    30

    Note: St_Johns starts the year at -02:30 and ends it at -03:30, so a clock change may be missing.
    Note: none of Paris's clock changes is in this year.
    Note: Sydney starts the year at +11:00 and ends it at +10:00, so a clock change may be missing.
    Note: backup is the only job that uses tape.

    SKIPPED AND REPEATED RUNS

    backup is due at a time that the clocks skip
      certain: 1 time, first on Sun 2028-03-26 01:30 London
        That run never starts.
    """
  expect_findings(plan, report)
}

test "a zone's first and last minutes are read on its own calendar" {
  plan = """
    year 2027
    zone Early
      offset +00:00
      change 2027-01-01 00:00 to +01:00
    zone Late
      offset +03:00
      change 2027-12-31 24:00 to +02:00
    zone Next
      offset +03:00
      change 2027-12-31 24:00 to +04:00
    job noon; at 0 12 * * *; in Early; takes 5m
    """
  report = """
    Checked 1 job from 2027-01-01 to 2027-12-31: no findings.

    Job   Zone   Runs
    noon  Early   365

    Note: Late starts the year at +03:00 and ends it at +02:00, so a clock change may be missing.
    Note: none of Next's clock changes is in this year.
    """
  expect_clean(plan, report)
}

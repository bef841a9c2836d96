// Mistakes in the file, as the user is told of them. plan_file.tests tries many more.
import server/scenarios
import /src/main { expect_refusal }

with scenarios

test "a job that both uses and shares a resource is refused" {
  plan =
    "year 2027; job load; at 0 5 * * *; in UTC; takes 30m; shares ftp warehouse; uses WAREHOUSE"
  expect_refusal(plan, 7, "a job can't both use and share warehouse")
}

test "a setting on a line of resources is refused, with where it belongs" {
  (line, message) = each(
    (
      "shares db limit 1",
      "'limit' can't be a resource's name: it belongs on its own line in a 'resource' section",
    ),
    (
      "uses db paused",
      "'paused' can't be a resource's name: it belongs on its own line in a 'job' section",
    ),
  )
  job = "at 0 9 * * *; in UTC; takes 1h"
  expect_refusal("year 2027; job a; {job}; {line}; job b; {job}; shares db", 6, message)
}

test "a # that touches a resource's name is refused" {
  job = "at 0 9 * * *; in UTC; takes 1h"
  expect_refusal(
    "year 2027; job a; {job}; uses db; job b; {job}; uses db# main one",
    11,
    "'db#' can't be a resource's name: a # begins a comment only after a space",
  )
}

test "a weekday's #2 that a space has made into a comment is refused" {
  expect_refusal(
    "year 2027; job a; at 0 9 * * fri #2; in UTC; takes 1h",
    3,
    "a # and a digit can't begin a comment here: write 'fri#2' for the second Friday, or '# 2' for a comment",
  )
}

test "a limit on a resource that no job shares is refused" {
  plan = "year 2027; job sales; at 0 6 * * *; in UTC; takes 20m; shares warehouse; resource warehose; limit 2"
  expect_refusal(plan, 7, "no job shares warehose")
}

test "a mistake in a paused job is refused with its line" {
  backup = "job backup; at 0 1 * * *; in UTC; takes 1h"
  export = "job export; at 0 9 * * *; in UTC; takes 10m"
  (jobs, line_number, reason) = each(
    ("{backup}; paused yes", 6, "expected a line like 'paused'"),
    ("{backup}; paused; uses db; paused", 8, "'paused' is given twice"),
    (
      "{export}; job backup; paused; at 0 25 * * *; in UTC; takes 1h",
      8,
      "'25' isn't a valid hour: expected 0 to 23",
    ),
  )
  expect_refusal("year 2027; {jobs}", line_number, reason)
}

test "a weekday that ends with L is quoted as it was written" {
  weekday = each("L", "jul")
  hint = "0 to 7, sun to sat, or a form such as friL or fri#2"
  expect_refusal(
    "year 2027; job a; at 0 0 * * {weekday}; in UTC; takes 1h",
    3,
    "'{weekday}' isn't a valid weekday: expected {hint}",
  )
}

test "a bad value in a list is quoted with the rest of its item" {
  plan = "year 2027; job pay; at 0 9 15,1-32 * *; in UTC; takes 1h"
  expect_refusal(plan, 3, "'1-32' isn't a valid day: expected 1 to 31, L or LW")
}

test "a step of more than 60 minutes is refused" {
  expect_refusal(
    "year 2027; job poll; at */61 * * * *; in UTC; takes 5m",
    3,
    "the step in '*/61' has to be 1 to 60",
  )
}

test "a zone's changes are refused if they're out of order" {
  plan = """
    year 2027
    zone London; offset +00:00; change 2027-10-31 02:00 to +01:00; change 2027-03-28 01:00 to +00:00
    job pay; at @daily; in London; takes 1h
    """
  expect_refusal(plan, 5, "a change has to be later than the one before it")
}

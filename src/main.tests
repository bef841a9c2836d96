// These tests run the real main on a simulated machine. Those here are about the command itself.
// The ones about what it reports are in command/, by subject, and use this file's helpers.
import server/scenarios { CommandResult, run_command, start_command, write_file }
import ./helpers { file_of, schedule_with }

with scenarios

// Runs the tool on a file with these lines, which semicolons can separate. It's only the tests of
// how input and output are reached that need to run it in another way.
pub fn check(plan: Str) -> CommandResult {
  var outcome = CommandResult {}
  with_tool(() => {
    write_file("plan.jobs", file_of(plan))
    outcome = run_command("plan.jobs")
  })

  outcome
}

fn with_tool(scene: fn()) { scenarios.run(main, autostart: false, scene) }

// Expects this whole report, and the exit code for no findings.
pub fn expect_clean(plan: Str, report: Str) {
  expect check(plan) == CommandResult { exit_code: 0, stdout: "{report}\n" }
}

// Expects this whole report, and the exit code for some findings.
pub fn expect_findings(plan: Str, report: Str) {
  expect check(plan) == CommandResult { exit_code: 1, stdout: "{report}\n" }
}

// Expects the report to end with these findings.
pub fn expect_last_findings(plan: Str, findings: Str) {
  outcome = check(plan)
  expect outcome.exit_code == 1 and outcome.stderr == ""
  expect outcome.stdout.last_bytes(findings.size + 3) == "\n\n{findings}\n"
}

pub fn expect_refusal(plan: Str, line_number: Int, reason: Str) {
  expect check(plan)
    == CommandResult { exit_code: 2, stderr: "collide: plan.jobs:{line_number}: {reason}\n" }
}

test "a schedule with nothing wrong exits with 0" {
  expect_clean(
    schedule_with("job a; at @daily; in London; takes 1h"),
    "Checked 1 job from 2027-01-01 to 2027-12-31: no findings.\n\nJob  Zone    Runs\na    London   365",
  )
}

const readme: Str = embed "../README.md"
const first_example: Str = embed "../examples/invoices.jobs"
const larger_example: Str = embed "../examples/retailer.jobs"

// Sets the text off as README.md does, with a blank line on each side.
fn as_block(text: Str) -> Text {
  "\n\n" + text.lines().map(line => if line == "" { "\n" } else { "    {line}\n" }).join("") + "\n"
}

test "README.md shows the first example's whole file and whole report" {
  outcome = check(first_example)
  expect outcome.exit_code == 1 and outcome.stderr == ""
  expect readme.contains(as_block(first_example))
  expect readme.contains("report:{as_block(outcome.stdout)}Each finding")
}

test "the larger example has five findings, and ends with its early start" {
  ending = """
    invoices starts before sales-export has finished
      certain: 15 times, first on Mon 2027-03-15 05:00 New_York (09:00 UTC)
        sales-export starts then too, at 09:00 London, and takes 20m to 45m.
        Only while New_York is 4h behind London.
    """
  outcome = check(larger_example)
  expect outcome.exit_code == 1 and outcome.stderr == ""
  expect outcome.stdout.starts_with("Checked 5 jobs from 2027-01-01 to 2027-12-31: 5 findings.")
  expect outcome.stdout.ends_with("\n\n{ending}\n")
}

test "- reads standard input, which can have a byte-order mark and CR LF" {
  plan = """
    year 2027
    job poll; at @hourly; in UTC; takes 60m to 61m
    job purge; at @weekly; in UTC; takes 7d
    job bills; at @monthly; in UTC; takes 29d
    """
  report = """
    Checked 3 jobs from 2027-01-01 to 2027-12-31: 2 findings.

    Job    Zone   Runs
    poll   UTC   8,760
    purge  UTC      52
    bills  UTC      12

    OVERLAPS

    bills starts while its previous run is still going
      certain: 1 time, first on Mon 2027-03-01 00:00 UTC
        bills started 28d earlier, at 00:00 UTC, and takes 29d.
        Only within 3 days of a month's end.

    poll starts while its previous run is still going
      possible: 8,760 times, first on Fri 2027-01-01 00:00 UTC
        poll started 1h earlier, at 23:00 UTC, and takes 1h to 1h1m.
    """
  input = "\u{feff}" + file_of(plan).replace("\n", "\r\n") + "\r\n"
  with_tool(() => {
    expect run_command("-", input: input) == CommandResult { exit_code: 1, stdout: "{report}\n" }
  })
}

test "input that can't be used exits with 2" {
  with_tool(() => {
    write_file("jobs.txt", "year 2027\njob a\n")
    expect run_command("jobs.txt")
      == CommandResult { exit_code: 2, stderr: "collide: jobs.txt:2: job a has no 'at' line\n" }
    expect run_command("-", input: "year 2027")
      == CommandResult { exit_code: 2, stderr: "collide: -: there are no jobs to check\n" }
    expect run_command("x")
      == CommandResult { exit_code: 2, stderr: "collide: \"x\": no such file or folder\n" }
    expect run_command("").exit_code == 2
  })
}

test "a reader that goes away ends the tool with 141" {
  with_tool(() => {
    write_file("jobs.txt", file_of(schedule_with("job a; at @daily; in London; takes 1h")))
    process = start_command("jobs.txt")
    process.close_output()
    expect process.wait_for_exit(1m) == 141
  })
}

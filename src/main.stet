// collide FILE
//
// Reads a schedule file, checks a year of its runs and prints what it finds.
import cli
import io
import system
import ./findings
import ./plan_file
import ./report
import ./sections { Mistake }

// Finds skipped runs, overlaps, resources over their limits and jobs that start before their data
// is ready, in a year of the schedules in FILE (or - for standard input).
// Exits with 1 if it finds any.
data Options { file: cli.FileOrDash }

Options is cli.Cli { file as "FILE" }

const exit_clean: u8 = 0
const exit_findings: u8 = 1
const exit_bad_input: u8 = 2
const exit_output_lost: u8 = 3

fn main() -> u8 {
  options = cli.read<Options>("collide") catch e { return cli.report(e) }
  input = io.reader_or_stdin(options.file.path()).read_all() catch e {
    return report_error(exit_bad_input, "{e}")
  }

  schedule = plan_file.parse(input) catch mistake {
    return report_error(exit_bad_input, locate(options.file.text(), mistake))
  }

  found = findings.find(schedule)
  io.with_stdout(add => add(report.write(schedule, found))) catch e {
    return report_error(exit_output_lost, "the report is incomplete: {e}")
  }

  if found.count() == 0 { exit_clean } else { exit_findings }
}

fn locate(file_name: Str, mistake: Mistake) -> Text {
  match mistake.line_number {
    some(number) => "{file_name}:{number}: {mistake.reason}"
    none => "{file_name}: {mistake.reason}"
  }
}

fn report_error(exit_code: u8, message: Str) -> u8 {
  io.report(exit_code, "collide: {system.unquoted_line(message)}")
}

// Helpers that several modules' tests share.
import time
import ./clock { Zone }
import ./plan
import ./plan_file
import ./wording

// Reads a time such as "2027-03-28 01:30", as minutes on whichever clock the caller means.
pub fn at(text: Str) -> Int {
  moment = time.parse("{text.replace(" ", "T")}:00Z") else panic("not a time: {text}")
  moment.seconds() / 60
}

pub fn london() -> Zone {
  var zone = Zone.new("London", 0)
  _ = zone.add_change(at("2027-03-28 01:00"), 60)
  _ = zone.add_change(at("2027-10-31 02:00"), 0)
  zone
}

pub fn date(text: Str) -> time.Date { time.Date.parse(text) else panic("not a date: {text}") }

// The tests write a file's lines with semicolons between them, to keep it short.
pub fn file_of(lines: Str) -> Text { lines.replace(";", "\n") }

// These have their changes for 2027.
pub const london_section: Str =
  "zone London; offset +00:00; change 2027-03-28 01:00 to +01:00; change 2027-10-31 02:00 to +00:00"

pub const new_york_section: Str = "zone New_York; offset -05:00; change 2027-03-14 02:00 to -04:00; change 2027-11-07 02:00 to -05:00"

// Puts these jobs in a schedule for 2027 that has the zones London and New_York.
pub fn schedule_with(jobs: Str) -> Text {
  "year 2027; {london_section}; {new_york_section}; {jobs}"
}

pub fn plan_with(jobs: Str) -> plan.Plan {
  plan_file.parse(file_of(schedule_with(jobs))) catch e { panic("{e.reason}") }
}

// Has an hourly job in the zone Z, whose only change is within two hours of an end of the year.
// It makes a test run once for each such change.
pub fn plan_with_change_at_edge() -> plan.Plan {
  when = at(each("2027-01-01 00:00", "2028-01-01 00:00")) + 60 * each(-2..=2)
  change = "{clock.date_of(when)} {wording.time_of_day(when)} to {each("+01:00", "-01:00")}"
  plan_with("zone Z; offset +00:00; change {change}; job a; at @hourly; in Z; takes 1m")
}

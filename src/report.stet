// Writes the findings for a person to read.
import time
import ./calendar { MissingDay }
import ./findings { Findings }
import ./irregular { Irregularity }
import ./plan { Plan }
import ./wording

pub fn write(schedule: Plan, found: Findings) -> Text {
  checked = "Checked {schedule.jobs.size.with_noun("job")} from {schedule.period.first} to {schedule.period.last}"
  outcome = if found.count() == 0 { "no findings" } else { found.count().with_noun("finding") }
  "{checked}: {outcome}.\n" + section(
    "SKIPPED AND REPEATED RUNS",
    found.irregularities.map(each => describe_irregularity(schedule, each)),
  )
}

fn section(title: Str, entries: [Text]) -> Text {
  if entries.is_empty() { "" } else { "\n{title}\n\n{entries.join("\n")}" }
}

fn describe_irregularity(schedule: Plan, found: Irregularity) -> Text {
  job = schedule.jobs[found.job]
  zone = schedule.zone_of(found.job)
  (problem, first, effect) = match found.cause {
    :skipped_time(due) => (
      "is due at a time that the clocks skip",
      "on {wording.date_and_time(due)} {zone.name}",
      match job.if_skipped {
        :drop => "That run never starts."
        :late =>
          "That run starts late, at {wording.time_of_day(zone.wall_time(zone.reaches(due)))}."
      },
    )
    :repeated_time(due) => (
      "is due at a time that the clocks repeat",
      "on {wording.date_and_time(due)} {zone.name}",
      match job.if_repeated {
        :twice => "That run starts each time."
        :once => "That run starts only the first time."
      },
    )
    :missing_day(day, month) => (
      "is due on {describe_day(day)}, which some months lack",
      "in {time.month_names[month.month - 1]} {month.year}",
      "That run never starts.",
    )
  }

  "{job.name} {problem}\n  certain: {found.count.with_noun("time")}, first {first}\n    {effect}\n"
}

fn describe_day(day: MissingDay) -> Text {
  match day {
    :numbered(number) => "day {number}"
    :fifth(weekday) => "the fifth {calendar.weekday_names[weekday]}"
  }
}

// Writes the findings for a person to read.
import time
import ./calendar
import ./clashes { Clash, Tally }
import ./clock { Instant, Zone }
import ./compare { Certainty, Occurrence }
import ./findings { Findings }
import ./irregular { Irregularity }
import ./missing_days { MissingDay }
import ./overview
import ./patterns { Pattern }
import ./plan { Durations, JobId, Plan }
import ./sharing { Holder, Overload }
import ./wording

pub fn write(schedule: Plan, found: Findings) -> Text {
  job_count = schedule.jobs.count(job => not job.is_paused)
  checked =
    "Checked {job_count.with_noun("job")} from {schedule.period.first} to {schedule.period.last}"
  outcome = if found.count() == 0 { "no findings" } else { found.count().with_noun("finding") }
  "{checked}: {outcome}.\n\n"
    + overview.write(schedule, found.run_counts, found.peaks)
    + section(
      "SKIPPED AND REPEATED RUNS",
      found.irregularities.map(each => describe_irregularity(schedule, each)),
    )
    + section("OVERLAPS", found.overlaps.map(clash => describe_clash(schedule, clash)))
    + section("OVER THE LIMIT", found.overloads.map(each => describe_overload(schedule, each)))
    + section(
      "STARTS BEFORE THE DATA IS READY",
      found.early_starts.map(clash => describe_clash(schedule, clash)),
    )
}

fn section(title: Str, entries: [Text]) -> Text {
  if entries.is_empty() { "" } else { "\n{title}\n\n{entries.join("\n")}" }
}

fn describe_irregularity(schedule: Plan, found: Irregularity) -> Text {
  job = schedule.jobs[found.job]
  zone = schedule.zone_of(found.job)
  (problem, first, effect) = match found.cause {
    :skipped_time(due) => (
      "is due at a time that the clocks skip",
      "on {wording.date_and_time(due)} {zone.name}",
      match job.if_skipped {
        :drop => "That run never starts."
        :late =>
          "That run starts late, at {wording.time_of_day(zone.wall_time(zone.reaches(due)))}."
      },
    )
    :repeated_time(due) => (
      "is due at a time that the clocks repeat",
      "on {wording.date_and_time(due)} {zone.name}",
      match job.if_repeated {
        :twice => "That run starts each time."
        :once => "That run starts only the first time."
      },
    )
    :missing_day(day, month) => (
      "is due on {describe_day(day)}, which some months lack",
      "in {time.month_names[month.month - 1]} {month.year}",
      "That run never starts.",
    )
  }

  "{job.name} {problem}\n  certain: {found.count.with_noun("time")}, first {first}\n    {effect}\n"
}

fn describe_day(day: MissingDay) -> Text {
  match day {
    :numbered(number) => "day {number}"
    :fifth(weekday) => "the fifth {calendar.weekday_names[weekday]}"
  }
}

fn describe_clash(schedule: Plan, clash: Clash) -> Text {
  var text = "{headline(schedule, clash)}\n"
  if clash.certain is some(tally) { text.add(describe_tally(schedule, clash, tally)) }
  if clash.possible is some(tally) { text.add(describe_tally(schedule, clash, tally)) }
  text
}

fn headline(schedule: Plan, clash: Clash) -> Text {
  job = schedule.jobs[clash.job]
  other = schedule.jobs[clash.other]
  names = job.resources_clashing_with(other).map(resource => resource.name)
  both_use = "both use {names.join(", ")}"
  match clash.cause {
    :overlaps_itself => "{job.name} starts while its previous run is still going"
    :starts_together => "{job.name} and {other.name} start in the same minute, and {both_use}"
    :starts_during => "{job.name} starts while {other.name} is running, and {both_use}"
    :input_missing(within) =>
      "{job.name} starts with no run of {other.name} in the last {wording.duration(within)}"
    :input_unfinished => "{job.name} starts before {other.name} has finished"
  }
}

fn describe_tally(schedule: Plan, clash: Clash, tally: Tally) -> Text {
  zone = schedule.zone_of(clash.job)
  count_line(tally.first.certainty, tally.count, tally.first.start, zone)
    + "    {explain(schedule, clash, tally.first)}\n"
    + only_lines(tally.patterns, zone.name)
}

fn count_line(certainty: Certainty, count: Int, first: Instant, zone: Zone) -> Text {
  "  {certainty.name}: {count.with_noun("time")}, first on {wording.instant(first, zone)}\n"
}

fn only_lines(found: [Pattern], zone: Str) -> Text {
  found.map(pattern => "    Only {describe_pattern(pattern, zone)}.\n").join("")
}

fn describe_pattern(pattern: Pattern, zone: Str) -> Text {
  match pattern {
    :near_clock_change => "within a day of a clock change"
    :near_month_end => "within {patterns.month_end_days} days of a month's end"
    :zones_apart(minutes, other_zone) => match minutes.sign() {
      -1 => "while {zone} is {wording.duration(-minutes)} behind {other_zone}"
      0 => "while {zone} has the same time as {other_zone}"
      else => "while {zone} is {wording.duration(minutes)} ahead of {other_zone}"
    }
  }
}

// Says what the other job is doing at this occurrence.
fn explain(schedule: Plan, clash: Clash, occurrence: Occurrence) -> Text {
  other = schedule.jobs[clash.other]
  zone = schedule.zone_of(clash.other)
  other_start =
    occurrence.other_start else return "{other.name} doesn't start in the next 24 hours either."
  elapsed = occurrence.start - other_start
  when = match elapsed.sign() {
    -1 => "starts {wording.duration(-elapsed)} later"
    0 => "starts then too"
    else => "started {wording.duration(elapsed)} earlier"
  }

  local = wording.time_of_day(zone.wall_time(other_start))
  "{other.name} {when}, at {local} {zone.name}, and takes {describe_durations(other.takes)}."
}

fn describe_durations(takes: Durations) -> Text {
  shortest = wording.duration(takes.shortest)
  if takes.shortest == takes.longest {
    shortest
  } else {
    "{shortest} to {wording.duration(takes.longest)}"
  }
}

fn describe_overload(schedule: Plan, overload: Overload) -> Text {
  Overload { job, resource, limit, certain, possible } = overload
  var text =
    "{schedule.jobs[job].name} starts with {resource} over its limit of {limit.with_commas()}\n"
  if certain is some(tally) { text.add(describe_holding(schedule, job, :certain, tally)) }
  if possible is some(tally) { text.add(describe_holding(schedule, job, :possible, tally)) }
  text
}

fn describe_holding(
  schedule: Plan,
  job: JobId,
  certainty: Certainty,
  tally: sharing.Tally,
) -> Text {
  zone = schedule.zone_of(job)
  runs = tally.holders.sum(holder => holder.runs).with_noun("run")
  hold = if certainty is :certain { "hold" } else { "can hold" }
  names = tally.holders.map(holder => describe_holder(schedule, holder))
  count_line(certainty, tally.count, tally.first, zone)
    + "    {runs} {hold} it then: {names.join(", ")}.\n"
    + only_lines(tally.patterns, zone.name)
}

fn describe_holder(schedule: Plan, holder: Holder) -> Text {
  name = schedule.jobs[holder.job].name
  if holder.runs == 1 { name } else { "{name} ({holder.runs.with_noun("run")})" }
}

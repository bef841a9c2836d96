// Writes the findings for a person to read.
import time
import ./calendar
import ./clashes { Clash, OtherStart }
import ./clock { Zone }
import ./findings { Findings }
import ./irregular { Irregularity }
import ./missing_days { MissingDay }
import ./overview
import ./patterns { Pattern }
import ./plan { Durations, Plan }
import ./sharing { Holder, Holders, Overload }
import ./tallies { Tallies, Tally }
import ./wording

pub fn write(schedule: Plan, found: Findings) -> Text {
  job_count = schedule.jobs.count(job => not job.is_paused)
  checked =
    "Checked {job_count.with_noun("job")} from {schedule.period.first} to {schedule.period.last}"
  outcome = if found.count() == 0 { "no findings" } else { found.count().with_noun("finding") }
  "{checked}: {outcome}.\n\n"
    + overview.write(schedule, found.run_counts, found.peaks)
    + section(
      "SKIPPED AND REPEATED RUNS",
      found.irregularities.map(each => describe_irregularity(schedule, each)),
    )
    + section("OVERLAPS", found.overlaps.map(clash => describe_clash(schedule, clash)))
    + section("OVER THE LIMIT", found.overloads.map(each => describe_overload(schedule, each)))
    + section(
      "STARTS BEFORE THE DATA IS READY",
      found.early_starts.map(clash => describe_clash(schedule, clash)),
    )
}

fn section(title: Str, entries: [Text]) -> Text {
  if entries.is_empty() { "" } else { "\n{title}\n\n{entries.join("\n")}" }
}

fn describe_irregularity(schedule: Plan, found: Irregularity) -> Text {
  job = schedule.jobs[found.job]
  zone = schedule.zone_of(found.job)
  (problem, first, effect) = match found.cause {
    :skipped_time(due) => (
      "is due at a time that the clocks skip",
      "on {wording.date_and_time(due)} {zone.name}",
      match job.if_skipped {
        :drop => "That run never starts."
        :late =>
          "That run starts late, at {wording.time_of_day(zone.wall_time(zone.reaches(due)))}."
      },
    )
    :repeated_time(due) => (
      "is due at a time that the clocks repeat",
      "on {wording.date_and_time(due)} {zone.name}",
      match job.if_repeated {
        :twice => "That run starts each time."
        :once => "That run starts only the first time."
      },
    )
    :missing_day(day, month) => (
      "is due on {describe_day(day)}, which some months lack",
      "in {time.month_names[month.month - 1]} {month.year}",
      "That run never starts.",
    )
  }

  "{job.name} {problem}\n  certain: {found.count.with_noun("time")}, first {first}\n    {effect}\n"
}

fn describe_day(day: MissingDay) -> Text {
  match day {
    :numbered(number) => "day {number}"
    :fifth(weekday) => "the fifth {calendar.weekday_names[weekday]}"
  }
}

// Writes a cause's headline, and its tallies below that. `zone` is that of the job whose runs they
// count, and `explain` puts a tally's detail into a sentence.
fn describe_cause<Detail>(
  headline: Str,
  zone: Zone,
  tallies: Tallies<Detail>,
  explain: fn(Tally<Detail>) -> Text,
) -> Text {
  var text = "{headline}\n"
  if tallies.certain is some(tally) { text.add(describe_tally(tally, zone, explain(tally))) }
  if tallies.possible is some(tally) { text.add(describe_tally(tally, zone, explain(tally))) }
  text
}

fn describe_tally<Detail>(tally: Tally<Detail>, zone: Zone, explanation: Str) -> Text {
  times = tally.count.with_noun("time")
  "  {tally.certainty.name}: {times}, first on {wording.instant(tally.first, zone)}\n"
    + "    {explanation}\n"
    + tally.patterns.map(pattern => "    Only {describe_pattern(pattern, zone.name)}.\n").join("")
}

fn describe_pattern(pattern: Pattern, zone: Str) -> Text {
  match pattern {
    :near_clock_change => "within a day of a clock change"
    :near_month_end => "within {patterns.month_end_days} days of a month's end"
    :zones_apart(minutes, other_zone) => match minutes.sign() {
      -1 => "while {zone} is {wording.duration(-minutes)} behind {other_zone}"
      0 => "while {zone} has the same time as {other_zone}"
      else => "while {zone} is {wording.duration(minutes)} ahead of {other_zone}"
    }
  }
}

fn describe_clash(schedule: Plan, clash: Clash) -> Text {
  describe_cause(
    clash_headline(schedule, clash),
    schedule.zone_of(clash.job),
    clash.tallies,
    tally => explain_other_run(schedule, clash, tally),
  )
}

fn clash_headline(schedule: Plan, clash: Clash) -> Text {
  job = schedule.jobs[clash.job]
  other = schedule.jobs[clash.other]
  names = job.resources_clashing_with(other).map(resource => resource.name)
  both_use = "both use {names.join(", ")}"
  match clash.cause {
    :overlaps_itself => "{job.name} starts while its previous run is still going"
    :starts_together => "{job.name} and {other.name} start in the same minute, and {both_use}"
    :starts_during => "{job.name} starts while {other.name} is running, and {both_use}"
    :input_missing(within) =>
      "{job.name} starts with no run of {other.name} in the last {wording.duration(within)}"
    :input_unfinished => "{job.name} starts before {other.name} has finished"
  }
}

// Says what the other job is doing at the first occurrence.
fn explain_other_run(schedule: Plan, clash: Clash, tally: Tally<OtherStart>) -> Text {
  other = schedule.jobs[clash.other]
  zone = schedule.zone_of(clash.other)
  other_start = tally.detail else return "{other.name} doesn't start in the next 24 hours either."
  elapsed = tally.first - other_start
  when = match elapsed.sign() {
    -1 => "starts {wording.duration(-elapsed)} later"
    0 => "starts then too"
    else => "started {wording.duration(elapsed)} earlier"
  }

  local = wording.time_of_day(zone.wall_time(other_start))
  "{other.name} {when}, at {local} {zone.name}, and takes {describe_durations(other.takes)}."
}

fn describe_durations(takes: Durations) -> Text {
  shortest = wording.duration(takes.shortest)
  if takes.shortest == takes.longest {
    shortest
  } else {
    "{shortest} to {wording.duration(takes.longest)}"
  }
}

fn describe_overload(schedule: Plan, overload: Overload) -> Text {
  Overload { job, resource, limit, tallies } = overload
  describe_cause(
    "{schedule.jobs[job].name} starts with {resource} over its limit of {limit.with_commas()}",
    schedule.zone_of(job),
    tallies,
    tally => explain_holders(schedule, tally),
  )
}

// Says who holds places at the first occurrence.
fn explain_holders(schedule: Plan, tally: Tally<Holders>) -> Text {
  runs = tally.detail.sum(holder => holder.runs).with_noun("run")
  hold = if tally.certainty is :certain { "hold" } else { "can hold" }
  names = tally.detail.map(holder => describe_holder(schedule, holder))
  "{runs} {hold} it then: {names.join(", ")}."
}

fn describe_holder(schedule: Plan, holder: Holder) -> Text {
  name = schedule.jobs[holder.job].name
  if holder.runs == 1 { name } else { "{name} ({holder.runs.with_noun("run")})" }
}

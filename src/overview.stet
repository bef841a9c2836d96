// Shows how the file was understood. A slip such as a misspelled resource is valid input and would
// just hide findings, so this points out what looks like one.
import unicode
import ./clock { Zone }
import ./plan { Job, JobId, Period, Plan, Resource }
import ./sharing { Peak }
import ./wording

// `run_counts` has each job's number of runs in the year.
pub fn write(schedule: Plan, run_counts: SideTable<JobId, Int>, peaks: [Peak]) -> Text {
  var rows: List<List<Text>> = [["Job", "Zone", "Runs"]]
  for id: JobId, job in schedule.jobs {
    runs = if job.is_paused { "paused" } else { run_counts[id].with_commas() }
    rows.push([job.name, schedule.zone_of(id).name, runs])
  }

  var listing = unicode.format_table(rows, [:left, :left, :right])
  if not peaks.is_empty() { listing.add("\n{peak_table(schedule, peaks)}") }
  notes = doubts(schedule, run_counts).map(doubt => "Note: {doubt}.\n")
  if notes.is_empty() { listing } else { "{listing}\n{notes.join("")}" }
}

fn peak_table(schedule: Plan, peaks: [Peak]) -> Text {
  var rows: List<List<Text>> = [["Shared", "Limit", "Certain peak", "Possible peak"]]
  for peak in peaks {
    limit = schedule.limits.get(peak.resource)?.with_commas() else "none"
    rows.push([peak.resource, limit, peak.certain.with_commas(), peak.possible.with_commas()])
  }

  unicode.format_table(rows, [:left, :right, :right, :right])
}

fn doubts(schedule: Plan, run_counts: SideTable<JobId, Int>) -> List<Text> {
  var found = List<Text>()
  for zone in schedule.zones {
    if changes_in_other_years(zone, schedule.period) is some(doubt) { found.push(doubt) }
    if unmatched_change(zone, schedule.period) is some(doubt) { found.push(doubt) }
  }

  for id: JobId, job in schedule.jobs {
    if no_runs(job, run_counts[id]) is some(doubt) { found.push(doubt) }
    found.append(job.resources().filter_map(resource => lone_user(schedule, job, resource)))
  }

  found
}

fn changes_in_other_years(zone: Zone, period: Period) -> Text? {
  if zone.changes.is_empty() or period.has_change_in(zone) { return none }
  "none of {zone.name}'s clock changes is in this year"
}

fn unmatched_change(zone: Zone, period: Period) -> Text? {
  (first, last) = period.offsets_at_ends(zone)
  if first == last { return none }
  "{zone.name} starts the year at {wording.offset(first)} and ends it at {wording.offset(last)}, so a clock change may be missing"
}

// A paused job isn't meant to run.
fn no_runs(job: Job, run_count: Int) -> Text? {
  if job.is_paused or run_count > 0 { return none }
  "{job.name} never runs in this year"
}

fn lone_user(schedule: Plan, job: Job, resource: Resource) -> Text? {
  if schedule.jobs.count(user => user.uses_or_shares(resource.name)) > 1 { return none }
  "{job.name} is the only job that uses {resource.name}"
}

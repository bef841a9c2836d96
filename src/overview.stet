// Shows how the file was understood. A slip such as a misspelled resource is valid input and would
// just hide findings, so this points out what looks like one.
import unicode
import ./plan { JobId, Plan }
import ./sharing { Peak }
import ./wording

// `run_counts` has each job's number of runs in the year.
pub fn write(schedule: Plan, run_counts: SideTable<JobId, Int>, peaks: [Peak]) -> Text {
  var rows: List<List<Text>> = [["Job", "Zone", "Runs"]]
  for id: JobId, job in schedule.jobs {
    runs = if job.is_paused { "paused" } else { run_counts[id].with_commas() }
    rows.push([job.name, schedule.zone_of(id).name, runs])
  }

  var listing = unicode.format_table(rows, [:left, :left, :right])
  if not peaks.is_empty() { listing.add("\n{peak_table(schedule, peaks)}") }
  notes = doubts(schedule, run_counts).map(doubt => "Note: {doubt}.\n")
  if notes.is_empty() { listing } else { "{listing}\n{notes.join("")}" }
}

fn peak_table(schedule: Plan, peaks: [Peak]) -> Text {
  var rows: List<List<Text>> = [["Shared", "Limit", "Certain peak", "Possible peak"]]
  for peak in peaks {
    limit = schedule.limits.get(peak.resource)?.with_commas() else "none"
    rows.push([peak.resource, limit, peak.certain.with_commas(), peak.possible.with_commas()])
  }

  unicode.format_table(rows, [:left, :right, :right, :right])
}

fn doubts(schedule: Plan, run_counts: SideTable<JobId, Int>) -> List<Text> {
  var found = List<Text>()
  for zone in schedule.zones {
    if not zone.changes.is_empty() and not schedule.period.has_change_in(zone) {
      found.push("none of {zone.name}'s clock changes is in this year")
    }

    (first, last) = schedule.period.offsets_at_ends(zone)
    if first != last {
      found.push(
        "{zone.name} starts the year at {wording.offset(first)} and ends it at {wording.offset(last)}, so a clock change may be missing"
      )
    }
  }

  for id: JobId, job in schedule.jobs {
    if job.is_paused { continue }
    if run_counts[id] == 0 { found.push("{job.name} never runs in this year") }
    for resource in job.resources {
      user_count =
        schedule.jobs.count(user => user.resources_needed().any(each => each.name == resource.name))
      if user_count == 1 {
        found.push("{job.name} is the only job that uses {resource.name}")
      }
    }
  }

  found
}

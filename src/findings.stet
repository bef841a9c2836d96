// Everything that checking a plan finds.
import ./clashes { Clash }
import ./irregular { Irregularity }
import ./plan { JobId, Plan }
import ./timetable

pub data Findings {
  run_counts: SideTable<JobId, Int>,
  irregularities: List<Irregularity>,
  overlaps: List<Clash>,
  early_starts: List<Clash>,
}

pub fn find(schedule: Plan) -> Findings {
  timetables = timetable.expand_all(schedule)
  Findings {
    run_counts: SideTable<JobId, Int>.filled_by(
      timetables.items,
      runs => runs.starts_in_year().size,
    ),
    irregularities: irregular.find(schedule),
    overlaps: clashes.find_overlaps(schedule, timetables),
    early_starts: clashes.find_early_starts(schedule, timetables),
  }
}

// The number of causes.
pub fn Findings.count(self) -> Int { @irregularities.size + @overlaps.size + @early_starts.size }

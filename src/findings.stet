// Everything that checking a plan finds. The claims on `find` say exactly what that is, and
// harms.stet says what it rules out for someone who trusts it.
part harms, proofs/findings

import ./clashes { Clash }
import ./clock { Instant, WallTime }
import ./compare { Certainty }
import ./irregular { Irregularity }
import ./plan { Dependency, JobId, Plan, Resource }
import ./sharing { Holders, Overload, Peak }
import ./sharing_truth
import ./tallies { Tally }
import ./timetable
import ./truth { Subject }

pub data Findings {
  run_counts: SideTable<JobId, Int>,
  peaks: List<Peak>,
  irregularities: List<Irregularity>,
  overlaps: List<Clash>,
  overloads: List<Overload>,
  early_starts: List<Clash>,
}

pub fn find(schedule: Plan) -> Findings {
  claim irregular.is_whole_truth(result.irregularities, schedule, schedule.jobs.size)
  claim truth.is_whole_truth(result.overlaps, schedule, subject => truth.is_overlap(subject))
  claim truth.is_whole_truth(
    result.early_starts,
    schedule,
    subject => not truth.is_overlap(subject),
  )
  claim sharing_truth.has_every_peak(result.peaks, schedule)
  claim sharing_truth.is_whole_truth(result.overloads, schedule, (_, _) => true)

  timetables = timetable.expand_all(schedule)
  sharing.Usage { peaks, overloads } = sharing.find(schedule, timetables)
  Findings {
    run_counts: SideTable<JobId, Int>.filled_by(
      timetables.items,
      runs => runs.starts_in_year().size,
    ),
    peaks,
    irregularities: irregular.find(schedule),
    overlaps: clashes.find_overlaps(schedule, timetables),
    overloads,
    early_starts: clashes.find_early_starts(schedule, timetables),
  }
}

// The number of causes.
pub fn Findings.count(self) -> Int {
  @irregularities.size + @overlaps.size + @overloads.size + @early_starts.size
}

// Everything that checking a plan finds.
import ./clashes { Clash }
import ./irregular { Irregularity }
import ./plan { Plan }
import ./timetable

pub data Findings { irregularities: List<Irregularity>, overlaps: List<Clash> }

pub fn find(schedule: Plan) -> Findings {
  timetables = timetable.expand_all(schedule)
  Findings {
    irregularities: irregular.find(schedule),
    overlaps: clashes.find_overlaps(schedule, timetables),
  }
}

// The number of causes.
pub fn Findings.count(self) -> Int { @irregularities.size + @overlaps.size }

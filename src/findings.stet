// Everything that checking a plan finds.
import ./irregular { Irregularity }
import ./plan { Plan }

pub data Findings { irregularities: List<Irregularity> }

pub fn find(schedule: Plan) -> Findings { Findings { irregularities: irregular.find(schedule) } }

// The number of causes.
pub fn Findings.count(self) -> Int { @irregularities.size }

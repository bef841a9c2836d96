const ten_to_twenty = Durations { shortest: 10, longest: 20 }

fn certainties(found: [Occurrence]) -> List<(Instant, Certainty)> {
  found.map(occurrence => (occurrence.start, occurrence.certainty))
}

test "an overlap is certain up to the shortest end, and possible up to the longest" {
  expect certainties(starts_during([99, 100, 101, 109, 110, 119, 120], [100], ten_to_twenty))
    == [(101, :certain), (109, :certain), (110, :possible), (119, :possible)]
}

test "a run that meets several others counts once, against the latest" {
  expect starts_during([15], [0, 8, 15], ten_to_twenty)
    == [Occurrence { start: 15, other_start: 8, certainty: :certain }]
}

test "a job can be compared with itself" {
  starts = [0, 5, 20, 40]
  expect certainties(starts_during(starts, starts, ten_to_twenty))
    == [(5, :certain), (20, :possible)]
}

expect certainties(starts_together([-5, 1, 7, 9], [-5, 2, 7])) == [(-5, :certain), (7, :certain)]
expect starts_during([1], [], ten_to_twenty).is_empty() and starts_together([], [1]).is_empty()

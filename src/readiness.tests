const ten_to_twenty = Durations { shortest: 10, longest: 20 }

test "data is ready from the input's longest end until it's too old" {
  starts = [99, 100, 109, 110, 119, 120, 160, 161]
  expect with_unfinished_input(starts, [100], ten_to_twenty, 60)
      .map(found => (found.start, found.certainty))
    == [(100, :certain), (109, :certain), (110, :possible), (119, :possible)]
  expect without_input(starts, [100], 60).map(found => (found.start, found.other_start))
    == [(99, some(100)), (161, none)]
}

test "an earlier run that has ended doesn't stand in for the latest" {
  expect with_unfinished_input([35], [0, 30], ten_to_twenty, 60)
    == [Occurrence { start: 35, other_start: 30, certainty: :certain }]
}

test "an input that's both too old and still running is reported once" {
  expect without_input([8], [0], 5).size == 1
  expect with_unfinished_input([8], [0], ten_to_twenty, 5).is_empty()
}

test "the input's next run is named only if it's within a day" {
  expect without_input([0, 1], [1441], 60).map(found => found.other_start) == [none, some(1441)]
}

expect without_input([1, 2], [], 60).size == 2

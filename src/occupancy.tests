type Start = Int where -12 <= it <= 12
type Length = Int where 1 <= it <= 25

test "a run is counted from the minute when it starts, and not in the one when it ends" {
  var counter = Counter.new(10, 16)
  counter.add_runs([11, 12], 2)
  expect counter.finish().counts == [0, 1, 2, 1, 0, 0]
}

test "each minute has its own count, wherever the runs start and end" (
  jobs: List<(List<Start>, Length)>,
) {
  var counter = Counter.new(-5, 6)
  for (starts, minutes) in jobs { counter.add_runs(starts.map(start => Int(start)), minutes) }
  going = counter.finish()
  for now in -5..6 {
    expect going.at(now)
      == jobs.sum(((starts, minutes)) => starts.count(start => start <= now < start + minutes))
  }
}

import ./helpers { at, london, plan_with, plan_with_change_at_edge }

fn patterns(starts: [Str], other_zone: Zone) -> List<Pattern> {
  period = plan_with("job a; at @daily; in UTC; takes 1m").period
  find(starts.map(at), london(), :pair(other_zone), period)
}

const utc = Zone.new("UTC", 0)

test "starts within a day of a change are put down to it" {
  expect patterns(["2027-03-27 01:00", "2027-03-29 01:00"], utc) == [:near_clock_change]
  expect patterns(["2027-03-27 00:59", "2027-03-29 01:00"], utc).is_empty()
}

test "so are starts within a day of a change in the other job's zone" {
  var new_york = Zone.new("New_York", -300)
  expect new_york.add_change(at("2027-03-14 02:00"), -240)
  expect patterns(["2027-03-14 12:00", "2027-03-28 12:00"], new_york) == [:near_clock_change]
}

test "the gap between two zones is named only if it varies" {
  summer = ["2027-06-10 12:00", "2027-07-10 12:00"]
  expect patterns(summer, utc) == [:zones_apart(60, "UTC")]
  expect patterns(["2027-01-10 12:00", "2027-07-10 12:00"], utc).is_empty()

  var paris = Zone.new("Paris", 60)
  expect paris.add_change(at("2027-03-28 02:00"), 120)
    and paris.add_change(at("2027-10-31 03:00"), 60)
  expect patterns(summer, paris).is_empty()
}

test "a gap that's set as the year begins doesn't vary" {
  var moved = Zone.new("Moved", 0)
  expect moved.add_change(at("2027-01-01 00:00"), 60)
  period = plan_with("job a; at @daily; in UTC; takes 1m").period
  expect find([at("2027-06-10 12:00")], utc, :pair(moved), period).is_empty()
}

test "a gap is named just if it differs between the ends of the job's year" {
  schedule = plan_with_change_at_edge()
  moved = schedule.zones[schedule.jobs[0].zone]
  (zone, other_zone) = if each(true, false) { (moved, utc) } else { (utc, moved) }
  (start, end) = (schedule.period.start_in(zone), schedule.period.end_in(zone))
  expect find([at("2027-06-10 12:00")], zone, :pair(other_zone), schedule.period).is_empty()
    == (moved.offset_at(start) == moved.offset_at(end - 1))
}

test "a month's end is read on the job's own clock" {
  expect patterns(["2027-02-26 00:00", "2027-06-27 23:00", "2027-07-03 22:59"], london())
    == [:near_month_end]
  expect patterns([each("2027-02-25 23:59", "2027-07-03 23:00")], london()).is_empty()
}

expect patterns(["2027-10-31 02:00"], utc) == [:near_clock_change, :near_month_end]

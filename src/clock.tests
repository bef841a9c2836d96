import tzdata
import ./helpers { at, london }

test "an ordinary time is shown once" {
  expect london().instants(at("2027-01-15 01:30")) == [at("2027-01-15 01:30")]
  expect london().instants(at("2027-07-15 01:30")) == [at("2027-07-15 00:30")]
}

test "the hour that's skipped in spring includes its start and not its end" {
  expect london().instants(at("2027-03-28 00:59")).size == 1
  expect london().instants(at("2027-03-28 02:00")) == [at("2027-03-28 01:00")]
  skipped = at(each("2027-03-28 01:00", "2027-03-28 01:59"))
  expect london().instants(skipped).is_empty()
  expect london().reaches(skipped) == at("2027-03-28 01:00")
}

test "the hour that's repeated in autumn is reached at its first showing" {
  repeated = at("2027-10-31 01:30")
  expect london().instants(repeated).sorted() == [repeated - 60, repeated]
  expect london().reaches(repeated) == repeated - 60
  expect london().instants(at("2027-10-31 02:00")).size == 1
}

test "changes have to come in order" {
  var zone = london()
  expect not zone.add_change(at("2027-10-31 01:00"), 120)
  expect zone.changes == london().changes
}

test "a zone can skip a whole day" {
  var samoa = Zone.new("Samoa", -10 * 60)
  expect samoa.add_change(at("2011-12-30 00:00"), 14 * 60)
  expect samoa.instants(at("2011-12-30 23:59")).is_empty()
  expect samoa.reaches(at("2011-12-30 12:00")) == at("2011-12-30 10:00")
}

test "a half-hour change agrees with the time zone database" {
  var lord_howe = Zone.new("Lord_Howe", 660)
  expect lord_howe.add_change(at("2027-04-04 02:00"), 630)
  expect lord_howe.add_change(at("2027-10-03 02:00"), 660)
  reference = tzdata.load("Australia/Lord_Howe") else panic("the database has it")
  for instant in at("2027-01-01 00:00")..at("2028-01-01 00:00") by 15 {
    moment = Moment.from_seconds(instant * 60)
    expect lord_howe.offset_at(instant) * 60 == reference.offset_at(moment).seconds
  }
}

test "a time that's jumped over and shown later is reached at the jump" {
  var zone = Zone.new("Anywhere", 6)
  expect zone.add_change(0, 7) and zone.add_change(2, 0)
  expect zone.instants(0) == [0] and zone.reaches(0) == -6
}

type Small = Int where -30 <= it <= 30

test "a time is reached when the clock first shows it or anything later" (
  first_offset: Small,
  changes: List<(Small, Small)>,
  wall_time: Small,
) {
  var zone = Zone.new("Anywhere", first_offset)
  for (when, offset) in changes { _ = zone.add_change(when, offset) }
  var expected = -100
  while zone.wall_time(expected) < wall_time { expected += 1 }
  expect zone.reaches(wall_time) == expected
}

expect "{date_of(-1)}" == "1969-12-31"
expect midnight(date_of(at("2027-03-28 23:59"))) == at("2027-03-28 00:00")

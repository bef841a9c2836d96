// How times are written in the report.
import ./calendar
import ./clock { Instant, Offset, WallTime, Zone }

// As in "Sun 2027-03-28 01:30".
pub fn date_and_time(wall_time: WallTime) -> Text {
  date = clock.date_of(wall_time)
  "{calendar.weekday_names[date.weekday() % 7].first_bytes(3)} {date} {time_of_day(wall_time)}"
}

pub fn time_of_day(wall_time: WallTime) -> Text {
  minutes = wall_time.floor_mod(clock.minutes_per_day)
  "{(minutes / clock.minutes_per_hour).zero_pad(2)}:{(minutes % clock.minutes_per_hour).zero_pad(2)}"
}

// As in "Sun 2027-03-28 02:30 London (01:30 UTC)". The UTC time tells the two showings of a
// repeated time apart, and has a date only if that differs.
pub fn instant(at: Instant, zone: Zone) -> Text {
  wall_time = zone.wall_time(at)
  local = "{date_and_time(wall_time)} {zone.name}"
  if zone.name == "UTC" { return local }
  is_same_date = clock.date_of(at) == clock.date_of(wall_time)
  "{local} ({if is_same_date { time_of_day(at) } else { date_and_time(at) }} UTC)"
}

// As in "-03:30", which is how the schedule file has it.
pub fn offset(minutes: Offset) -> Text {
  "{if minutes < 0 { "-" } else { "+" }}{time_of_day(minutes.abs())}"
}

// As in "1h30m", which is how the schedule file has it.
pub fn duration(minutes: Int) -> Text {
  require minutes > 0

  var text = "", rest = minutes
  for unit in clock.Unit.all {
    if rest >= unit.minutes { text.add("{rest / unit.minutes}{unit.symbol}") }
    rest %= unit.minutes
  }

  text
}

expect duration(1) == "1m" and duration(120) == "2h" and duration(1441) == "1d1m"
expect instant(30, Zone.new("Lima", -300)) == "Wed 1969-12-31 19:30 Lima (Thu 1970-01-01 00:30 UTC)"
expect date_and_time(-1) == "Wed 1969-12-31 23:59"
expect offset(0) == "+00:00" and offset(-30) == "-00:30" and offset(1439) == "+23:59"

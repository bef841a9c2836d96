// How times are written in the report.
import ./calendar
import ./clock { WallTime }

// As in "Sun 2027-03-28 01:30".
pub fn date_and_time(wall_time: WallTime) -> Text {
  date = clock.date_of(wall_time)
  "{calendar.weekday_names[date.weekday() % 7].first_bytes(3)} {date} {time_of_day(wall_time)}"
}

pub fn time_of_day(wall_time: WallTime) -> Text {
  minutes = wall_time.floor_mod(clock.minutes_per_day)
  "{(minutes / clock.minutes_per_hour).zero_pad(2)}:{(minutes % clock.minutes_per_hour).zero_pad(2)}"
}

expect date_and_time(-1) == "Wed 1969-12-31 23:59"

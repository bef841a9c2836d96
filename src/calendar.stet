// The dates and times at which a job is due, by the fields of its cron expression.
import time
import ./clock { WallTime, is_ascending, minutes_per_day }

pub type Calendar {
  pub readonly times: List<Int>,  // The minutes after midnight at which it's due, in order.
  months: List<Span>,
  pub readonly days: List<DayRule>,
  pub readonly weekdays: List<WeekdayRule>,
  matches_either: Bool,  // A date only has to match one of `days` and `weekdays`, and not both.
}
  claim is_ascending(@times)
  claim every minute in @times { 0 <= minute < minutes_per_day }

// Every `step`th value from `first` up to `last`.
pub data Span { first: Int, last: Int, step: Int } where 0 <= first <= last and step >= 1

pub type DayRule = among(Span) | last_day | last_working_day

// Sunday is 0 here, though a Span can also reach it as 7.
pub type Weekday = Int where 0 <= it <= 6
pub type Week = Int where 1 <= it <= 5
pub type WeekdayRule = among(Span) | last(weekday: Weekday) | nth(weekday: Weekday, week: Week)

pub const weekday_names: [Str; 7] = [
  "Sunday", "Monday", "Tuesday", "Wednesday", "Thursday", "Friday", "Saturday",
]

pub fn Calendar.new(
  minutes: [Span],
  hours: [Span],
  take days: List<DayRule>,
  take months: List<Span>,
  take weekdays: List<WeekdayRule>,
  matches_either: Bool,
) -> Calendar {
  var times = List<Int>()
  for minute in 0..minutes_per_day {
    if covers(hours, minute / 60) and covers(minutes, minute % 60) { times.push(minute) }
  }

  Calendar { times, months, days, weekdays, matches_either }
}

pub fn Span.has(self, value: Int) -> Bool {
  @first <= value <= @last and (value - @first) % @step == 0
}

fn covers(spans: [Span], value: Int) -> Bool { spans.any(span => span.has(value)) }

fn days_left_in_month(date: time.Date) -> Int {
  time.days_in_month(date.year, date.month) - date.day
}

spec fn is_later_in_month(later: time.Date, date: time.Date) -> Bool {
  later.year_month() == date.year_month() and later.day > date.day
}

fn DayRule.matches(self, date: time.Date) -> Bool {
  claim if self is :last_day {
    result == every other: time.Date { not is_later_in_month(other, date) }
  }

  claim if self is :last_working_day {
    result
      == (time.weekday_of(date) <= 5 and every other: time.Date {
        not is_later_in_month(other, date) or time.weekday_of(other) > 5
      })
  }

  proof days_later(date, 1)
  proof days_later(date, 3)
  match self {
    :among(span) => span.has(date.day)
    :last_day => days_left_in_month(date) == 0
    :last_working_day => match date.weekday() {
      1..=4 => days_left_in_month(date) == 0
      5 => days_left_in_month(date) <= 2
      else => false
    }
  }
}

pub fn WeekdayRule.matches(self, date: time.Date) -> Bool {
  claim if self is :last(weekday) {
    result
      == (time.weekday_of(date) % 7 == weekday and every other: time.Date {
        not is_later_in_month(other, date) or time.weekday_of(other) % 7 != weekday
      })
  }

  proof days_later(date, 7)
  today = date.weekday() % 7
  match self {
    :among(span) => span.has(today) or span.has(date.weekday())
    :last(weekday) => weekday == today and days_left_in_month(date) < 7
    :nth(weekday, week) => weekday == today and date.day.ceil_div(7) == week
  }
}

proof fn days_later(date: time.Date, days: Size) {
  claim if date.day + days <= time.month_length(date.year, date.month) {
    any other: time.Date {
      other.year_month() == date.year_month() and other.day == date.day + days
    }
  }

  if date.day + days <= time.month_length(date.year, date.month) {
    other = time.Date { ..date, day: date.day + days }
    prove other.year_month() == date.year_month()
  }
}

pub fn Calendar.is_due_on(self, date: time.Date) -> Bool {
  @has_month(date.month) and @is_due_ignoring_month(date)
}

pub fn Calendar.has_month(self, month: Int) -> Bool { covers(@months, month) }

// Goes by the day and the weekday alone, as if the job ran in every month.
pub fn Calendar.is_due_ignoring_month(self, date: time.Date) -> Bool {
  day_matches = @days.any(rule => rule.matches(date))
  weekday_matches = @weekdays.any(rule => rule.matches(date))
  if @matches_either { day_matches or weekday_matches } else { day_matches and weekday_matches }
}

pub spec fn Calendar.is_due_at(self, wall_time: WallTime) -> Bool {
  any date: time.Date {
    @is_due_on(date) and @times.has(wall_time - time.epoch_day(date) * minutes_per_day)
  }
}

pub spec fn Calendar.due_between(self, first: time.Date, last: time.Date) -> [WallTime] {
  claim is_ascending(result)
  claim every wall_time: WallTime {
    result.has(wall_time)
      == (@is_due_at(wall_time) and clock.midnight(first) <= wall_time < clock.next_midnight(last))
  }

  clock.each_minute(clock.midnight(first), clock.next_midnight(last))
    .filter(minute => @is_due_at(minute))
}

// Returns each wall time at which it's due, from the start of `first` to the end of `last`.
pub fn Calendar.due_times(self, first: time.Date, last: time.Date) -> List<WallTime> {
  claim result == @due_between(first, last)
  claim is_ascending(result)
  claim every wall_time: WallTime {
    result.has(wall_time)
      == (@is_due_at(wall_time) and clock.midnight(first) <= wall_time < clock.next_midnight(last))
  }

  var due = List<WallTime>()
  for index, date in first.through(last) {
    invariant is_ascending(due)
    invariant every wall_time: WallTime {
      due.has(wall_time)
        == (@is_due_at(wall_time)
          and 0 <= wall_time - clock.midnight(first) < index * minutes_per_day)
    }

    due.append(@times_on(date))
  }

  proof same_members_sorted(due, @due_between(first, last), (a, b) => a < b)
  due
}

fn Calendar.times_on(self, date: time.Date) -> List<WallTime> {
  claim is_ascending(result)
  claim every wall_time: WallTime {
    result.has(wall_time)
      == (@is_due_at(wall_time) and clock.midnight(date) <= wall_time < clock.next_midnight(date))
  }

  if not @is_due_on(date) { return [] }
  midnight = clock.midnight(date)
  @times.map(minute => midnight + minute)
}

// Says whether the weekday field has this weekday. The forms with # or L don't count.
pub fn Calendar.has_weekday(self, weekday: Weekday) -> Bool {
  @weekdays.any(
    rule => rule is :among(span) and (span.has(weekday) or weekday == 0 and span.has(7))
  )
}

// Says whether a date has to match both the day and the weekday, and the weekday leaves some out.
pub fn Calendar.is_narrowed_by_weekday(self) -> Bool {
  claim if not result and not @matches_either {
    every date: time.Date { @weekdays.any(rule => rule.matches(date)) }
  }

  not @matches_either
    and any weekday in 0..7 { not @has_weekday(weekday) and not @has_each_week(weekday) }
}

// Says whether the forms with # and L add up to this weekday in every week.
fn Calendar.has_each_week(self, weekday: Weekday) -> Bool {
  every week in 1..=4 { @weekdays.has(:nth(weekday, week)) }
    and (@weekdays.has(:nth(weekday, 5)) or @weekdays.has(:last(weekday)))
}

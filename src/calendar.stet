// The dates and times at which a job is due, by the fields of its cron expression.
import time
import ./clock { WallTime, is_ascending, minutes_per_day }

pub type Calendar {
  pub readonly times: List<Int>,  // The minutes after midnight at which it's due, in order.
  months: List<Span>,
  days: List<DayRule>,
  weekdays: List<WeekdayRule>,
  matches_either: Bool,  // A date only has to match one of `days` and `weekdays`, and not both.
}
  claim is_ascending(@times)
  claim every minute in @times { 0 <= minute < minutes_per_day }

// Every `step`th value from `first` up to `last`.
pub data Span { first: Int, last: Int, step: Int } where 0 <= first <= last and step >= 1

pub type DayRule = among(Span) | last_day | last_working_day

// Sunday is 0 here, though a Span can also reach it as 7.
pub type Weekday = Int where 0 <= it <= 6
pub type Week = Int where 1 <= it <= 5
pub type WeekdayRule = among(Span) | last(weekday: Weekday) | nth(weekday: Weekday, week: Week)

// A day that an expression names and that only some months have.
pub type MissingDay = numbered(Int) | fifth(weekday: Weekday)

pub const weekday_names: [Str; 7] = [
  "Sunday", "Monday", "Tuesday", "Wednesday", "Thursday", "Friday", "Saturday",
]

pub fn Calendar.new(
  minutes: [Span],
  hours: [Span],
  take days: List<DayRule>,
  take months: List<Span>,
  take weekdays: List<WeekdayRule>,
  matches_either: Bool,
) -> Calendar {
  var times = List<Int>()
  for minute in 0..minutes_per_day {
    if covers(hours, minute / 60) and covers(minutes, minute % 60) { times.push(minute) }
  }

  Calendar { times, months, days, weekdays, matches_either }
}

fn Span.has(self, value: Int) -> Bool { @first <= value <= @last and (value - @first) % @step == 0 }

fn covers(spans: [Span], value: Int) -> Bool { spans.any(span => span.has(value)) }

fn days_left_in_month(date: time.Date) -> Int {
  time.days_in_month(date.year, date.month) - date.day
}

spec fn is_later_in_month(later: time.Date, date: time.Date) -> Bool {
  later.year_month() == date.year_month() and later.day > date.day
}

fn DayRule.matches(self, date: time.Date) -> Bool {
  claim if self is :last_day {
    result == every other: time.Date { not is_later_in_month(other, date) }
  }

  claim if self is :last_working_day {
    result
      == (time.weekday_of(date) <= 5 and every other: time.Date {
        not is_later_in_month(other, date) or time.weekday_of(other) > 5
      })
  }

  proof days_later(date, 1)
  proof days_later(date, 3)
  match self {
    :among(span) => span.has(date.day)
    :last_day => days_left_in_month(date) == 0
    :last_working_day => match date.weekday() {
      1..=4 => days_left_in_month(date) == 0
      5 => days_left_in_month(date) <= 2
      else => false
    }
  }
}

fn WeekdayRule.matches(self, date: time.Date) -> Bool {
  claim if self is :last(weekday) {
    result
      == (time.weekday_of(date) % 7 == weekday and every other: time.Date {
        not is_later_in_month(other, date) or time.weekday_of(other) % 7 != weekday
      })
  }

  proof days_later(date, 7)
  today = date.weekday() % 7
  match self {
    :among(span) => span.has(today) or span.has(date.weekday())
    :last(weekday) => weekday == today and days_left_in_month(date) < 7
    :nth(weekday, week) => weekday == today and date.day.ceil_div(7) == week
  }
}

proof fn days_later(date: time.Date, days: Size) {
  claim if date.day + days <= time.month_length(date.year, date.month) {
    any other: time.Date {
      other.year_month() == date.year_month() and other.day == date.day + days
    }
  }

  if date.day + days <= time.month_length(date.year, date.month) {
    other = time.Date { ..date, day: date.day + days }
    prove other.year_month() == date.year_month()
  }
}

fn Calendar.is_due_on(self, date: time.Date) -> Bool {
  covers(@months, date.month) and @picks(date)
}

// Goes by the day and the weekday, whatever the month.
fn Calendar.picks(self, date: time.Date) -> Bool {
  day_matches = @days.any(rule => rule.matches(date))
  weekday_matches = @weekdays.any(rule => rule.matches(date))
  if @matches_either { day_matches or weekday_matches } else { day_matches and weekday_matches }
}

pub spec fn Calendar.is_due_at(self, wall_time: WallTime) -> Bool {
  any date: time.Date {
    @is_due_on(date) and @times.has(wall_time - time.epoch_day(date) * minutes_per_day)
  }
}

pub spec fn Calendar.due_between(self, first: time.Date, last: time.Date) -> [WallTime] {
  claim is_ascending(result)
  claim every wall_time: WallTime {
    result.has(wall_time)
      == (@is_due_at(wall_time) and clock.midnight(first) <= wall_time < clock.next_midnight(last))
  }

  clock.each_minute(clock.midnight(first), clock.next_midnight(last))
    .filter(minute => @is_due_at(minute))
}

// Returns each wall time at which it's due, from the start of `first` to the end of `last`.
pub fn Calendar.due_times(self, first: time.Date, last: time.Date) -> List<WallTime> {
  claim result == @due_between(first, last)
  claim is_ascending(result)
  claim every wall_time: WallTime {
    result.has(wall_time)
      == (@is_due_at(wall_time) and clock.midnight(first) <= wall_time < clock.next_midnight(last))
  }

  var due = List<WallTime>()
  for index, date in first.through(last) {
    invariant is_ascending(due)
    invariant every wall_time: WallTime {
      due.has(wall_time)
        == (@is_due_at(wall_time)
          and 0 <= wall_time - clock.midnight(first) < index * minutes_per_day)
    }

    due.append(@times_on(date))
  }

  proof same_members_sorted(due, @due_between(first, last), (a, b) => a < b)
  due
}

fn Calendar.times_on(self, date: time.Date) -> List<WallTime> {
  claim is_ascending(result)
  claim every wall_time: WallTime {
    result.has(wall_time)
      == (@is_due_at(wall_time) and clock.midnight(date) <= wall_time < clock.next_midnight(date))
  }

  if not @is_due_on(date) { return [] }
  midnight = clock.midnight(date)
  @times.map(minute => midnight + minute)
}

spec fn month_has(month: time.YearMonth, day: MissingDay) -> Bool {
  length = time.month_length(month.year, month.month)
  match day {
    :numbered(number) => number <= length
    :fifth(weekday) => any date: time.Date {
      date.year_month() == month and date.day > 4 * 7 and time.weekday_of(date) % 7 == weekday
    }
  }
}

spec fn WeekdayRule.names(self, day: MissingDay) -> Bool {
  self is :nth(named, 5) and day is :fifth(weekday) and named == weekday
}

// The forms with # or L don't count.
fn Calendar.has_weekday(self, weekday: Weekday) -> Bool {
  @weekdays.any(
    rule => rule is :among(span) and (span.has(weekday) or weekday == 0 and span.has(7))
  )
}

// Says whether a date has to match both the day and the weekday, and the weekday leaves some out.
fn Calendar.is_narrowed_by_weekday(self) -> Bool {
  claim if not result and not @matches_either {
    every date: time.Date { @weekdays.any(rule => rule.matches(date)) }
  }

  not @matches_either
    and any weekday in 0..7 { not @has_weekday(weekday) and not @has_each_week(weekday) }
}

fn Calendar.has_each_week(self, weekday: Weekday) -> Bool {
  every week in 1..=4 { @weekdays.has(:nth(weekday, week)) }
    and (@weekdays.has(:nth(weekday, 5)) or @weekdays.has(:last(weekday)))
}

spec fn Calendar.is_due_at_end_of(self, month: time.YearMonth) -> Bool {
  length = time.month_length(month.year, month.month)
  @is_due_on(time.Date { year: month.year, month: month.month, day: length })
}

// Counts on past the month's end, so that 31 September is 1 October.
spec fn epoch_day_in(month: time.YearMonth, number: Int) -> Int {
  time.epoch_day(time.Date { year: month.year, month: month.month, day: 1 }) + number - 1
}

spec fn Calendar.is_due_within(self, month: time.YearMonth, first: Int, last: Int) -> Bool {
  any date: time.Date {
    epoch_day_in(month, first) <= time.epoch_day(date) <= epoch_day_in(month, last)
      and @is_due_on(date)
  }
}

spec fn Calendar.asks_for(self, month: time.YearMonth, number: Int) -> Bool {
  @days.any(
    rule => rule is :among(span)
      and span.has(number)
      and (number == span.first
        or @is_narrowed_by_weekday()
        or (span.step > 1 and (span.first > 1 or not covers(@months, month.month % 12 + 1))))
  )
}

// A run makes up for a day that the month lacks, or there would have been none on that day.
spec fn Calendar.does_without(self, month: time.YearMonth, number: Int) -> Bool {
  if @is_narrowed_by_weekday() {
    weekday = (epoch_day_in(month, number) + 4).floor_mod(7)  // Day 0 was a Thursday.
    not @has_weekday(weekday) or @is_due_within(month, number - 7, number)
  } else {
    @is_due_at_end_of(month)
  }
}

// The expression names this day, and the month has no such day.
spec fn Calendar.misses_named(self, month: time.YearMonth, day: MissingDay) -> Bool {
  not month_has(month, day) and match day {
    :numbered(number) => @asks_for(month, number) and not @does_without(month, number)
    :fifth(_) => @weekdays.any(rule => rule.names(day))
  }
}

pub spec fn Calendar.misses(self, month: time.YearMonth, day: MissingDay) -> Bool {
  covers(@months, month.month)
    and if any named: MissingDay { @misses_named(month, named) } {
      @misses_named(month, day)
    } else {
      day is :numbered(number) and @lost_monthly_run(month) == number
    }
}

// 15-30/15 asks for each of its days, as 15,30 does. But 25-31 just means the rest of the month,
// and */10 starts again on the 1st if the next month is one of the job's, which is no later than a
// missing day would have been. So those only ask for their first, unless a weekday picks among
// them.
fn Calendar.days_asked_for(self, month: time.YearMonth) -> List<Int> {
  claim every number: Int { result.has(number) == @asks_for(month, number) }

  is_narrowed = @is_narrowed_by_weekday()
  has_next_month = covers(@months, month.month % 12 + 1)
  var numbers = List<Int>()
  for rule in @days {
    :among(span) = rule else continue
    starts_again = span.first <= 1 and has_next_month
    asks_for_each = is_narrowed or (span.step > 1 and not starts_again)
    values: List<Int> = if asks_for_each { span.values() } else { [span.first] }
    numbers.append(values.filter(value => not numbers.has(value)))
  }

  numbers
}

fn Span.values(self) -> List<Int> {
  claim every value: Int { result.has(value) == @has(value) }

  var values = List<Int>()
  for value in @first..=@last {
    if @has(value) { values.push(value) }
  }

  values
}

// Counts on past the month's end, so that 31 September is 1 October.
fn date_in(month: time.YearMonth, number: Int) -> time.Date {
  time.Date.from_day_number(month.first_day().day_number() + number - 1)
}

fn Calendar.is_due_in_week_up_to(self, date: time.Date) -> Bool {
  time.Date.from_day_number(date.day_number() - 7).through(date).any(each => @is_due_on(each))
}

// Says whether the job loses a run because the month lacks this day of the expression's.
fn Calendar.loses(self, month: time.YearMonth, number: Int) -> Bool {
  claim result == not @does_without(month, number)

  if not @is_narrowed_by_weekday() { return not @is_due_on(month.last_day()) }
  would_be = date_in(month, number)
  @has_weekday(would_be.weekday() % 7) and not @is_due_in_week_up_to(would_be)
}

// Returns the days on which the job loses a run because this month doesn't have them.
pub fn Calendar.missing_days(self, month: time.YearMonth) -> List<MissingDay> {
  claim every day: MissingDay { result.has(day) == @misses(month, day) }
  claim every j in 0..result.size {
    every i in 0..j { result[i] != result[j] }
  }

  if not covers(@months, month.month) { return [] }
  named = @missing_named_days(month)
  if named.is_empty() and @lost_monthly_run(month) is some(number) { return [:numbered(number)] }
  named
}

// Returns the days that the expression asks for, that the month doesn't have, and that no other
// run makes up for.
fn Calendar.missing_named_days(self, month: time.YearMonth) -> List<MissingDay> {
  claim every day: MissingDay { result.has(day) == @misses_named(month, day) }
  claim every j in 0..result.size {
    every i in 0..j { result[i] != result[j] }
  }

  var missing = List<MissingDay>()
  last = month.last_day()
  asked = @days_asked_for(month)
  for index, number in asked {
    invariant every day: MissingDay {
      missing.has(day)
        == (day is :numbered(done) and asked[..index].has(done) and @misses_named(month, day))
    }

    if number > last.day and @loses(month, number) { missing.push_unique(:numbered(number)) }
  }

  for index, rule in @weekdays {
    invariant every day: MissingDay {
      missing.has(day)
        == (@misses_named(month, day)
          and (day is :numbered(_) or @weekdays[..index].any(done => done.names(day))))
    }

    if rule is :nth(weekday, 5)
        and not month.first_day().through(last).any(date => rule.matches(date)) {
      missing.push_unique(:fifth(weekday))
    }
  }

  missing
}

// Months of 31 days that begin on each day of the week, from Monday to Sunday.
const long_months: [time.YearMonth; 7] = [
  time.YearMonth { year: 2027, month: 3 },
  time.YearMonth { year: 2028, month: 8 },
  time.YearMonth { year: 2027, month: 12 },
  time.YearMonth { year: 2027, month: 7 },
  time.YearMonth { year: 2027, month: 1 },
  time.YearMonth { year: 2027, month: 5 },
  time.YearMonth { year: 2027, month: 8 },
]

fn Calendar.first_pick(self, month: time.YearMonth) -> time.Date? {
  claim (result is not none) == any date: time.Date { date.year_month() == month and @picks(date) }
  claim if result is some(date) { date.year_month() == month and @picks(date) }

  try month.first_day().through(month.last_day()).first_where(date => @picks(date))
}

// If the job runs in any long month, but not in the 31 days from this one's 1st, returns the day
// on which it would have run. With L, that needn't be a day that it names: 25-30,L on a Sunday
// loses the 31st.
fn Calendar.lost_monthly_run(self, month: time.YearMonth) -> Int? {
  claim (result is not none)
    == (time.month_length(month.year, month.month) < 31
      and not @is_due_within(month, 1, 31)
      and long_months.all(long => @first_pick(long) is not none))
  claim if result is some(number) and covers(@months, month.month) {
    not month_has(month, :numbered(number))
  }

  if month.last_day().day == 31 { return none }
  first = month.first_day()
  if first.through(date_in(month, 31)).any(date => @is_due_on(date)) { return none }
  if long_months.any(long => @first_pick(long) is none) { return none }
  run = try @first_pick(long_months[first.weekday() - 1])
  proof picked_in_any_month_with_its_day(self, run, month)
  run.day
}

proof fn picked_in_any_month_with_its_day(due: Calendar, run: time.Date, month: time.YearMonth) {
  require time.month_length(run.year, run.month) == 31, due.picks(run)
  require (epoch_day_in(month, run.day) - time.epoch_day(run)) % 7 == 0
  claim if run.day <= time.month_length(month.year, month.month) {
    due.picks(time.Date { year: month.year, month: month.month, day: run.day })
  }
}

// The harm to avoid, however a range is written: it has a day that the month lacks, nothing is
// reported, and no other run takes that one's place. The month's last day is as near as a run can
// be, and the next 1st is no later than the lost day would have been.
pub proof fn no_day_is_lost_unreported(due: Calendar, last: time.Date, span: Span, lost: Int) {
  require last.day == time.month_length(last.year, last.month), covers(due.months, last.month)
  require due.days.has(:among(span)), span.has(lost), last.day < lost <= 31
  require span.first >= 1  // A Span can start at 0 for other fields, but day 0 is refused.
  require not due.is_narrowed_by_weekday()

  spec next_first = time.Date { year: last.year, month: last.month + 1, day: 1 }
  claim if due.missing_days(last.year_month()) returns missing {
    missing.size > 0 or due.is_due_on(last) or due.is_due_on(next_first)
  }

  if not due.is_due_on(last) and not due.is_due_on(next_first) {
    named = if span.step == 1 { span.first } else { lost }
    prove due.misses_named(last.year_month(), :numbered(named))
  }
}

// The harm to avoid, however the days and weekdays are written: a job would run in any month of 31
// days, but has no run in the 31 days from this month's 1st, and nothing is reported.
pub proof fn no_monthly_run_is_lost_unreported(due: Calendar, month: time.YearMonth) {
  require covers(due.months, month.month)
  require every long: time.YearMonth {
    if time.month_length(long.year, long.month) == 31 {
      any date: time.Date { date.year_month() == long and due.picks(date) }
    }
  }

  claim if due.missing_days(month) returns missing {
    missing.size > 0 or due.is_due_within(month, 1, 31)
  }
}

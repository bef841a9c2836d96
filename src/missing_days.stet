// Finds the days on which a job loses a run because a month doesn't have them. Each of the four
// cases in NOTES.md has a function here, and the claims hold it to missing_days_truth.stet.
part proofs/missing_days

import time
import ./calendar { Calendar, Span, Weekday }
import ./missing_days_truth as truth

// A day that only some months have.
pub type MissingDay = numbered(Int) | fifth(weekday: Weekday)

// Lists each of them once, in the order that the expression has them.
pub fn find(due: Calendar, month: time.YearMonth) -> List<MissingDay> {
  claim every day: MissingDay { result.has(day) == truth.is_missing(due, month, day) }
  claim every j in 0..result.size {
    every i in 0..j { result[i] != result[j] }
  }

  if not due.has_month(month.month) { return [] }
  written = lost_written_days(due, month)
  if written.is_empty() and lost_monthly_run(due, month) is some(number) {
    return [:numbered(number)]
  }

  written
}

// The missing days that are written in the expression, as against one that only an L stands for.
fn lost_written_days(due: Calendar, month: time.YearMonth) -> List<MissingDay> {
  claim every day: MissingDay { result.has(day) == truth.loses_written_day(due, month, day) }
  claim every j in 0..result.size {
    every i in 0..j { result[i] != result[j] }
  }

  numbers = if due.is_narrowed_by_weekday() {
    lost_by_weekday(due, month)
  } else {
    lost_by_number(due, month)
  }

  numbers.map(number => MissingDay.numbered(number))
    + lost_fifth_weekdays(due, month).map(weekday => MissingDay.fifth(weekday))
}

// The rule for most jobs, which are due on each of their numbered days whatever its weekday.
//
// A run on the month's last day is as near to a lacking day as a run can be, so it makes up for
// any. Otherwise a step such as 15-30/15 loses day 30, as 15,30 does. But a range such as 25-31
// just means the rest of the month. And a step such as */10 starts again on the 1st if the next
// month is one of the job's, which is no later than the lacking day would have been. So those two
// can only lose their first day.
fn lost_by_number(due: Calendar, month: time.YearMonth) -> List<Int> {
  claim every number: Int {
    result.has(number) == truth.loses_by_number(due, month, number)
  }

  claim result.all_distinct(number => number)

  if due.is_due_on(month.last_day()) { return [] }
  has_next_month = due.has_month(month.month % 12 + 1)
  lacking_days(due, month, (span, number) => {
    starts_again = span.first <= 1 and has_next_month
    number == span.first or (span.step > 1 and not starts_again)
  })
}

// The rule for a job whose weekdays choose among its numbered days, as in 25-31 on a Sunday.
//
// Any of its days can be the one that's chosen, so a lacking day goes by the date that it would
// have been. A run on that date or in the seven days before makes up for it.
fn lost_by_weekday(due: Calendar, month: time.YearMonth) -> List<Int> {
  claim every number: Int {
    result.has(number) == truth.loses_by_weekday(due, month, number)
  }

  claim result.all_distinct(number => number)

  lacking = lacking_days(due, month, (_, _) => true)
  var lost = List<Int>()
  for index, number in lacking {
    invariant every done: Int {
      lost.has(done) == (lacking[..index].has(done) and truth.loses_by_weekday(due, month, done))
    }

    if due.has_weekday(weekday_in(month, number))
        and not is_due_within(due, month, number - 7, number) {
      lost.push(number)
    }
  }

  lost
}

// Lists the job's numbered days that are past the month's end, if a span that has them `counts`
// them.
fn lacking_days(
  due: Calendar,
  month: time.YearMonth,
  counts: pure fn(Span, Int) -> Bool,
) -> List<Int> {
  claim every number: Int {
    result.has(number)
      == (number > time.month_length(month.year, month.month)
        and due.days.any(
          rule => rule is :among(span) and span.has(number) and counts(span, number)
        ))
  }

  claim result.all_distinct(number => number)

  length = month.last_day().day
  var numbers = List<Int>()
  for rule in due.days {
    :among(span) = rule else continue
    for number in length + 1..=span.last {
      if span.has(number) and counts(span, number) { numbers.push_unique(number) }
    }
  }

  numbers
}

// The rule for a form such as fri#5, which no other run makes up for.
fn lost_fifth_weekdays(due: Calendar, month: time.YearMonth) -> List<Weekday> {
  claim every weekday: Weekday {
    result.has(weekday) == truth.loses_fifth(due, month, weekday)
  }

  claim result.all_distinct(weekday => weekday)

  var weekdays = List<Weekday>()
  for index, rule in due.weekdays {
    invariant every weekday: Weekday {
      weekdays.has(weekday)
        == (due.weekdays[..index].has(:nth(weekday, 5)) and not truth.has_fifth(month, weekday))
    }

    :nth(weekday, 5) = rule else continue
    if not month.first_day().through(month.last_day()).any(date => rule.matches(date)) {
      weekdays.push_unique(weekday)
    }
  }

  weekdays
}

// The rule for a job that runs in any month of 31 days, but not in the 31 days from this one's 1st.
// Returns the day on which it would have run. With L, that needn't be a day that's written: 25-30,L
// on a Sunday loses the 31st.
fn lost_monthly_run(due: Calendar, month: time.YearMonth) -> Int? {
  claim (result is not none) == truth.loses_monthly_run(due, month)
  claim every number: Int {
    if result is not none {
      (result == number) == truth.would_first_run_on(due, month, number)
    }
  }

  claim if result is some(number) and due.has_month(month.month) {
    number > time.month_length(month.year, month.month)
  }

  if month.last_day().day == 31 or is_due_within(due, month, 1, 31) { return none }
  if long_months.any(long => first_run_in(due, long) is none) { return none }
  proof long_months_stand_for_all(due)
  run = try first_run_in(due, long_months[month.first_day().weekday() - 1])
  proof first_run_is_the_same_in_any(due, run, month)
  proof due_in_any_month_with_its_day(due, run, month)
  run.day
}

// Months of 31 days that begin on each day of the week, from Monday to Sunday. The day and weekday
// fields only see a date's number, its weekday and how many days are left in its month. So a job
// runs on the same days in all the long months that begin on one weekday, and these seven stand for
// the long months of every year.
const long_months: [time.YearMonth; 7] = [
  time.YearMonth { year: 2027, month: 3 },
  time.YearMonth { year: 2028, month: 8 },
  time.YearMonth { year: 2027, month: 12 },
  time.YearMonth { year: 2027, month: 7 },
  time.YearMonth { year: 2027, month: 1 },
  time.YearMonth { year: 2027, month: 5 },
  time.YearMonth { year: 2027, month: 8 },
]

// The first date in the month on which the job is due, or would be if it ran in that month.
fn first_run_in(due: Calendar, month: time.YearMonth) -> time.Date? {
  claim (result is not none) == any date: time.Date {
    date.year_month() == month and due.is_due_ignoring_month(date)
  }

  claim if result is some(date) { date.year_month() == month and truth.is_first_run(due, date) }

  try month.first_day()
    .through(month.last_day())
    .first_where(date => due.is_due_ignoring_month(date))
}

// Says whether the job is due on any day from number `first` to number `last`, counted as in
// `date_in`.
fn is_due_within(due: Calendar, month: time.YearMonth, first: Int, last: Int) -> Bool {
  claim result == truth.is_due_within(due, month, first, last)

  date_in(month, first).through(date_in(month, last)).any(date => due.is_due_on(date))
}

// Counts on past the month's end, so that 31 September is 1 October.
fn date_in(month: time.YearMonth, number: Int) -> time.Date {
  time.Date.from_day_number(month.first_day().day_number() + number - 1)
}

fn weekday_in(month: time.YearMonth, number: Int) -> Weekday {
  claim result == truth.weekday_in(month, number)

  date_in(month, number).weekday() % 7
}

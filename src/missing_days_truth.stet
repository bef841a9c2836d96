// Says which days are missing from a month, by the four cases in NOTES.md. Nothing here runs. The
// claims in missing_days.stet hold its answers to this, so it mustn't share that code.
import time
import ./calendar { Calendar, Weekday }
import ./missing_days { MissingDay }

pub spec fn is_missing(due: Calendar, month: time.YearMonth, day: MissingDay) -> Bool {
  due.has_month(month.month)
    and if any written: MissingDay { loses_written_day(due, month, written) } {
      loses_written_day(due, month, day)
    } else {
      day is :numbered(number)
        and loses_monthly_run(due, month)
        and would_first_run_on(due, month, number)
    }
}

pub spec fn loses_written_day(due: Calendar, month: time.YearMonth, day: MissingDay) -> Bool {
  match day {
    :numbered(number) => if due.is_narrowed_by_weekday() {
      loses_by_weekday(due, month, number)
    } else {
      loses_by_number(due, month, number)
    }
    :fifth(weekday) => loses_fifth(due, month, weekday)
  }
}

// The month lacks the day, and the job isn't due on its last. The day is written alone, begins a
// range or is one that a step lands on. A step from the 1st only counts if the next month isn't one
// of the job's.
pub spec fn loses_by_number(due: Calendar, month: time.YearMonth, number: Int) -> Bool {
  length = time.month_length(month.year, month.month)
  number > length
    and not due.is_due_on(time.Date { year: month.year, month: month.month, day: length })
    and due.days.any(
      rule => rule is :among(span)
        and span.has(number)
        and (number == span.first
          or (span.step > 1 and (span.first > 1 or not due.has_month(month.month % 12 + 1))))
    )
}

// The month lacks the day, which is any of the job's and would have been on one of its weekdays.
// The job is due neither then nor in the seven days before.
pub spec fn loses_by_weekday(due: Calendar, month: time.YearMonth, number: Int) -> Bool {
  number > time.month_length(month.year, month.month)
    and due.days.any(rule => rule is :among(span) and span.has(number))
    and due.has_weekday(weekday_in(month, number))
    and not is_due_within(due, month, number - 7, number)
}

// The job is due on the fifth of this weekday, and the month has only four.
pub spec fn loses_fifth(due: Calendar, month: time.YearMonth, weekday: Weekday) -> Bool {
  due.weekdays.has(:nth(weekday, 5)) and not has_fifth(month, weekday)
}

pub spec fn has_fifth(month: time.YearMonth, weekday: Weekday) -> Bool {
  any date: time.Date {
    date.year_month() == month and date.day > 4 * 7 and time.weekday_of(date) % 7 == weekday
  }
}

// The job would run in any month of 31 days, but has no run in the 31 days from this short one's
// 1st.
pub spec fn loses_monthly_run(due: Calendar, month: time.YearMonth) -> Bool {
  not is_long(month) and not is_due_within(due, month, 1, 31) and is_monthly(due)
}

pub spec fn is_monthly(due: Calendar) -> Bool {
  every long: time.YearMonth {
    if is_long(long) {
      any date: time.Date {
        date.year_month() == long and due.is_due_ignoring_month(date)
      }
    }
  }
}

// The job's first run is on this day in a long month that begins on the same weekday as `month`.
pub spec fn would_first_run_on(due: Calendar, month: time.YearMonth, number: Int) -> Bool {
  any run: time.Date {
    run.day == number and is_in_long_twin(run, month) and is_first_run(due, run)
  }
}

pub spec fn is_in_long_twin(date: time.Date, month: time.YearMonth) -> Bool {
  is_long(date.year_month()) and (epoch_day_in(month, date.day) - time.epoch_day(date)) % 7 == 0
}

pub spec fn is_first_run(due: Calendar, run: time.Date) -> Bool {
  due.is_due_ignoring_month(run) and every earlier: time.Date {
    if earlier.year_month() == run.year_month() and earlier.day < run.day {
      not due.is_due_ignoring_month(earlier)
    }
  }
}

pub spec fn is_long(month: time.YearMonth) -> Bool {
  time.month_length(month.year, month.month) == 31
}

pub spec fn is_due_within(due: Calendar, month: time.YearMonth, first: Int, last: Int) -> Bool {
  any date: time.Date {
    epoch_day_in(month, first) <= time.epoch_day(date) <= epoch_day_in(month, last)
      and due.is_due_on(date)
  }
}

// Counts on past the month's end, so that 31 September is 1 October.
pub spec fn epoch_day_in(month: time.YearMonth, number: Int) -> Int {
  time.epoch_day(time.Date { year: month.year, month: month.month, day: 1 }) + number - 1
}

pub spec fn weekday_in(month: time.YearMonth, number: Int) -> Weekday {
  (epoch_day_in(month, number) + 4).floor_mod(7)  // Day 0 was a Thursday.
}

// The harms that the rules on missing days are there to avoid, and the lemmas behind those rules.
part of missing_days

// The harm to avoid, however a range is written: it has a day that the month lacks, nothing is
// reported, and no other run takes that one's place. The month's last day is as near as a run can
// be, and the next 1st is no later than the lost day would have been.
pub proof fn no_day_is_lost_unreported(due: Calendar, last: time.Date, span: Span, lost: Int) {
  require last.day == time.month_length(last.year, last.month), due.has_month(last.month)
  require due.days.has(:among(span)), span.has(lost), last.day < lost <= 31
  require span.first >= 1  // A Span can start at 0 for other fields, but day 0 is refused.
  require not due.is_narrowed_by_weekday()

  spec next_first = time.Date { year: last.year, month: last.month + 1, day: 1 }
  claim if find(due, last.year_month()) returns missing {
    missing.size > 0 or due.is_due_on(last) or due.is_due_on(next_first)
  }

  if not due.is_due_on(last) and not due.is_due_on(next_first) {
    named = if span.step == 1 { span.first } else { lost }
    prove truth.loses_written_day(due, last.year_month(), :numbered(named))
  }
}

// The harm to avoid, however the days and weekdays are written: a job would run in any month of 31
// days, but has no run in the 31 days from this month's 1st, and nothing is reported.
pub proof fn no_monthly_run_is_lost_unreported(due: Calendar, month: time.YearMonth) {
  require due.has_month(month.month)
  require every long: time.YearMonth {
    if time.month_length(long.year, long.month) == 31 {
      any date: time.Date {
        date.year_month() == long and due.is_due_ignoring_month(date)
      }
    }
  }

  claim if find(due, month) returns missing {
    missing.size > 0 or truth.is_due_within(due, month, 1, 31)
  }
}

// A run in a long month is on the same day in any month that begins on the same weekday and has
// that day.
proof fn due_in_any_month_with_its_day(due: Calendar, run: time.Date, month: time.YearMonth) {
  require truth.is_in_long_twin(run, month), due.is_due_ignoring_month(run)
  claim if run.day <= time.month_length(month.year, month.month) {
    due.is_due_ignoring_month(time.Date { year: month.year, month: month.month, day: run.day })
  }
}

proof fn long_months_stand_for_all(due: Calendar) {
  require long_months.all(long => any date: time.Date {
    date.year_month() == long and due.is_due_ignoring_month(date)
  })

  claim truth.is_monthly(due)

  prove every long: time.YearMonth {
    if truth.is_long(long) {
      any date: time.Date {
        date.year_month() == long and due.is_due_ignoring_month(date)
      }
    }
  } by {
    spec twin = long_months[(truth.epoch_day_in(long, 1) + 3).floor_mod(7)]
    prove every run: time.Date {
      if run.year_month() == twin and due.is_due_ignoring_month(run) {
        any date: time.Date {
          date.year_month() == long and due.is_due_ignoring_month(date)
        }
      }
    } by {
      due_in_any_month_with_its_day(due, run, long)
    }
  }
}

proof fn first_run_is_the_same_in_any(due: Calendar, run: time.Date, month: time.YearMonth) {
  require truth.is_in_long_twin(run, month), truth.is_first_run(due, run)
  claim every other: time.Date {
    if truth.is_in_long_twin(other, month) and truth.is_first_run(due, other) {
      other.day == run.day
    }
  } by {
    due_in_any_month_with_its_day(due, run, other.year_month())
    due_in_any_month_with_its_day(due, other, run.year_month())
  }
}

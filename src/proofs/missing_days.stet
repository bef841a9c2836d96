// The harms that the rules on missing days are there to avoid, and the lemmas behind those rules.
part of missing_days

// The harm to avoid, however a range is written: it has a day that the month lacks, nothing is
// reported, and no other run takes that one's place. The month's last day is as near as a run can
// be, and the next 1st is no later than the lost day would have been.
pub proof fn no_day_is_lost_unreported(due: Calendar, last: time.Date, span: Span, lost: Int) {
  require last.day == time.month_length(last.year, last.month), due.has_month(last.month)
  require due.days.has(:among(span)), span.has(lost), last.day < lost <= 31
  require span.first >= 1  // A Span can start at 0 for other fields, but day 0 is refused.
  require not due.is_narrowed_by_weekday()

  spec next_first = time.Date { year: last.year, month: last.month + 1, day: 1 }
  claim if find(due, last.year_month()) returns missing {
    missing.size > 0 or due.is_due_on(last) or due.is_due_on(next_first)
  }

  if not due.is_due_on(last) and not due.is_due_on(next_first) {
    named = if span.step == 1 { span.first } else { lost }
    prove truth.loses_written_day(due, last.year_month(), :numbered(named))
  }
}

// The harm to avoid, however the days and weekdays are written: a job would run in any month of 31
// days, but has no run in the 31 days from this month's 1st, and nothing is reported.
pub proof fn no_monthly_run_is_lost_unreported(due: Calendar, month: time.YearMonth) {
  require due.has_month(month.month)
  require every long: time.YearMonth {
    if time.month_length(long.year, long.month) == 31 {
      any date: time.Date {
        date.year_month() == long and due.is_due_ignoring_month(date)
      }
    }
  }

  claim if find(due, month) returns missing {
    missing.size > 0 or truth.is_due_within(due, month, 1, 31)
  }
}

proof fn due_in_any_month_with_its_day(due: Calendar, run: time.Date, month: time.YearMonth) {
  require time.month_length(run.year, run.month) == 31, due.is_due_ignoring_month(run)
  require (truth.epoch_day_in(month, run.day) - time.epoch_day(run)) % 7 == 0
  claim if run.day <= time.month_length(month.year, month.month) {
    due.is_due_ignoring_month(time.Date { year: month.year, month: month.month, day: run.day })
  }
}

import ./calendar { Item, field_text }
import ./cron
import ./helpers { date }

fn missing(expression: Str, day_in_month: Str) -> List<MissingDay> {
  find(cron.parse(expression), date(day_in_month).year_month())
}

test "a day is missing only where the expression asks for it" {
  expect missing("0 0 31 * *", "2027-04-01") == [:numbered(31)]
  expect missing("0 0 15,29,30,30-31 * *", "2027-02-01") == [:numbered(29), :numbered(30)]
  expect missing("0 0 25-31/2,29 * *", "2027-02-01") == [:numbered(29), :numbered(31)]
  expect missing("0 0 {each("15-29/15", "*/10", "1-31/15")} * *", "2027-02-01").is_empty()
  expect missing("0 0 29 * *", "2028-02-01").is_empty()
  expect missing("0 0 31 1,3 *", "2027-02-01").is_empty()
  expect missing("0 0 {each("*", "*/2", "1-31", "28-31", "L", "LW")} * *", "2027-02-01").is_empty()
  expect missing("0 0 * * fri#5", "2027-01-01").is_empty()
  expect missing("0 0 * * fri#4,fri#5", "2027-02-01") == [:fifth(5)]
}

// February 2027 ends on a Sunday, and April on a Friday.
test "no numbered day is missing from a month on whose last day the job is due" {
  days = each("31,L * *", "28,29,30,31 * *", "2/2 * *", "31 * sun", "31 * sunL", "28,31 * */7")
  expect missing("0 0 {days}", "2027-02-01").is_empty()
  expect missing("0 0 {each("LW,31 * *", "30,31 * *", "31 * fri#5")}", "2027-04-01").is_empty()
}

test "being due near the last day doesn't make up for a missing one" {
  expect missing("0 0 {each("LW,31 * *", "27,31 * *", "31 * sat")}", "2027-02-01")
    == [:numbered(31)]
  expect missing("0 0 2/2 * *", "2028-02-01") == [:numbered(30)]

  // This has to match both its day and its weekday, and the 30th only matches the day.
  expect missing("0 0 30,31 * */2", "2027-04-01") == [:numbered(31)]
}

test "being due on the last day doesn't make up for a fifth weekday" {
  expect missing("0 0 31,L * fri#5", "2027-02-01") == [:fifth(5)]
}

fn longest_wait(due: Calendar, first: Str, last: Str) -> Int {
  times = due.due_times(date(first), date(last))
  List.filled_by(times.size - 1, index => times[index + 1] - times[index]).max()
    else panic("it's due in each long month")
}

// The harm to avoid, however the days are written: a short month makes a job wait longer than it
// does in July and August, and nothing is reported.
fn expect_long_waits_are_reported(days: Str) {
  due = cron.parse("0 0 {days} * *")
  usual = longest_wait(due, "2027-07-01", "2027-08-31")
  for (before, short, after) in [
    ("2027-01-01", "2027-02-01", "2027-03-31"),
    ("2028-01-01", "2028-02-01", "2028-03-31"),
    ("2027-03-01", "2027-04-01", "2027-05-31"),
  ] {
    if find(due, date(short).year_month()).is_empty() {
      expect longest_wait(due, before, after) <= usual
    }
  }
}

test "a short month never delays a range's runs unreported" {
  for first in 1..=31 {
    for last in first..=31 {
      for step in 1..=last - first { expect_long_waits_are_reported("{first}-{last}/{step}") }
    }
  }
}

test "a short month never delays generated days' runs unreported" (day: (Item, Item?)) {
  expect_long_waits_are_reported(field_text(day.0, day.1, 1, 31, 31))
}

// These waits depend on the weekday that a month ends on, and 28 years have each month end on each.
test "a short month never delays runs unreported when L, LW or a weekday can make up for it" {
  days = each("29", "30", "31", "28,31", "30,31", "2/2", "15-30/15") + each("", ",L", ",LW")
  weekdays = each("*", "fri", "mon-fri", "friL", "fri#1", "fri#4", "fri#5")
  due = cron.parse("0 0 {days} * {weekdays}")
  years = List.filled_by(28, index => 2027 + index)
  usual = years.map(year => longest_wait(due, "{year}-07-01", "{year}-08-31")).max()
    else panic("there are 28")
  for year in years {
    for (before, short, after) in [("01-01", "02-01", "03-31"), ("03-01", "04-01", "05-31")] {
      if find(due, date("{year}-{short}").year_month()).is_empty() {
        expect longest_wait(due, "{year}-{before}", "{year}-{after}") <= usual
      }
    }
  }
}

// These years have a month of each length that begins on each weekday.
fn short_months() -> List<time.YearMonth> {
  date("2027-01-01")
    .year_month()
    .through(date("2054-12-01").year_month())
    .filter(month => month.last_day().day < 31)
}

// Counts on past the month's end, so that 31 September is 1 October.
fn counted_date(month: time.YearMonth, number: Int) -> time.Date {
  month.first_day().plus_days(number - 1) else panic("it's far from the year 9999")
}

fn Calendar.is_due_from(self, month: time.YearMonth, first: Int, last: Int) -> Bool {
  not @due_times(counted_date(month, first), counted_date(month, last)).is_empty()
}

// The harm to avoid, on both sides: a job that runs in every long month has no run in the 31 days
// from a short month's 1st and isn't told, or it's told that it lost the run that it had.
fn expect_just_lost_months_are_reported(days: Str, weekdays: Str) {
  due = cron.parse("0 0 {days} * {weekdays}")
  for month in short_months() {
    expect find(due, month).size == if due.is_due_from(month, 1, 31) { 0 } else { 1 }
  }
}

test "a monthly job is told of just the months that it loses, however its week is written" {
  first = each(21..=25)
  last = first + 6
  week = each(
    "{first}-{last}",
    List.filled_by(7, index => "{last - index}").join(","),
    "{first}-27,27-{last}",
    "{first}-{last}/2,{first + 1}-{last}/2",
    "{first}-{last - 1},{if last == 31 { "L" } else { "{last}" }}",
  )
  expect_just_lost_months_are_reported(week, "*/7")
  for weekday in 0..=7 {
    expect_just_lost_months_are_reported("*/31,{week}", "{weekday}")
  }
}

test "a monthly job is told of just the months that it loses, if its weekday has an L" {
  weekday = each(0..=7)
  days = each("*", "*/31,22-31", "*/31,23-31", "*/31,25-31", "*/31,25-30,L")
  expect_just_lost_months_are_reported(days, "{weekday}L")
}

// A form with # or L, to go after a list of weekdays.
table Place | text: Str {
  nowhere   | ""
  first     | ",fri#1"
  fourth    | ",sat#4"
  fifth     | ",sun#5"
  last      | ",monL"
}

test "a day that has to match a weekday too is missing by the date that it would have been" (
  day: (Item, Item?),
  month: (Item, Item?)?,
  weekday: (Item, Item?),
  place: Place,
  star: (Bool, u8),
) {
  var days = field_text(day.0, day.1, 1, 31, 31)
  var weekdays = field_text(weekday.0, weekday.1, 0, 7, 7)
  if star.0 { days = "*/{31 - star.1 % 31},{days}" } else { weekdays = "*/7,{weekdays}" }
  months = month.map(items => field_text(items.0, items.1, 1, 12, 12)) else "*"
  expect_missing_by_date(days, months, weekdays, place)
}

// Drawn jobs are seldom like these. With 26-31 and monL, one runs in any long month, but not in a
// February whose last Monday is the 24th.
test "a form with # or L counts only if a monthly job would be left with no run" {
  expect_missing_by_date(each("*/31,26-31", "*/31,27-31"), "*", "tue", each(Place.all))
}

fn expect_missing_by_date(days: Str, months: Str, weekdays: Str, place: Place) {
  due = cron.parse("0 0 {days} {months} {weekdays}{place.text}")

  // Each field by itself, which the tests above compare with the library.
  by_day = cron.parse("0 0 {days} * *")
  by_month = cron.parse("0 0 * {months} *")
  by_weekday = cron.parse("0 0 * * {weekdays}")
  january = date("2027-01-01").year_month()
  if every number in 1..=7 { by_weekday.is_due_from(january, number, number) } { return }

  all_year = cron.parse("0 0 {days} * {weekdays}{place.text}")
  is_monthly = january.through(date("2028-12-01").year_month())
    .all(long => long.last_day().day < 31 or all_year.is_due_from(long, 1, 31))

  for short in short_months() {
    expected = [29, 30, 31].filter(
      number => number > short.last_day().day
        and by_month.is_due_from(short, 1, 1)
        and by_day.is_due_from(january, number, number)
        and by_weekday.is_due_from(short, number, number)
        and not due.is_due_from(short, number - 7, number)
    )
    has_no_run = by_month.is_due_from(short, 1, 1) and not due.is_due_from(short, 1, 31)
    if is_monthly and has_no_run and expected.is_empty() {
      expect not find(due, short).is_empty()
    } else {
      expect missing_numbers(due, short) == expected
    }
  }
}

fn missing_numbers(due: Calendar, month: time.YearMonth) -> List<Int> {
  find(due, month).filter_map(day => if day is :numbered(number) { number } else { none }).sorted()
}

test "a step misses the days that its list would, unless the job starts again on the next 1st" {
  first = each(1, 2)
  weekdays = each("*", "*/1", "fri")  // With a range of days, a date can match fri or them.
  for step in 2..=30 {
    listed = List.filled_by((31 - first) / step + 1, index => "{first + index * step}").join(",")
    for month in short_months()[..10] {
      for other in [month.month - 1, month.month + 1, month.month % 11 + 2] {
        rest = "{month.month},{other} {weekdays}"
        starts_again = first == 1 and other == month.month + 1
        expected: List<MissingDay> = if starts_again {
          []
        } else {
          find(cron.parse("0 0 {listed} {rest}"), month)
        }

        expect find(cron.parse("0 0 {first}-31/{step} {rest}"), month) == expected
      }
    }
  }
}

test "* and 1-31 miss nothing, whatever the months and weekdays" {
  days = each("*", "*/1", "1-31", "1/1")
  weekdays = each("*", "*/7", "*/2", "mon", "mon-fri", "fri#1", "friL")
  for month in short_months() {
    expect find(cron.parse("0 0 {days} {month.month} {weekdays}"), month).is_empty()
  }
}

test "weekdays that leave no day out are judged as * is, however they're written" {
  weekdays = each(
    "*/1",
    "*,friL",
    "*/2,mon,wed,fri",
    "*/7,mon-fri,sat#1,sat#2,sat#3,sat#4,satL",
    "*/7,mon-fri,sat#1,sat#2,sat#3,sat#4,sat#5",
  )
  days = each("31", "27,31", "25-31", "29-31")
  due = cron.parse("0 0 {days} * {weekdays}")
  daily = cron.parse("0 0 {days} * *")
  for month in short_months() {
    expect missing_numbers(due, month) == missing_numbers(daily, month)
  }
}

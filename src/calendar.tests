import zone
import ./cron
import ./helpers { at, date }

fn due_dates(expression: Str, first: Str, last: Str) -> Text {
  cron.parse(expression)
    .due_times(date(first), date(last))
    .map(due => "{clock.date_of(due)}")
    .join(" ")
}

test "agrees with the library's cron" {
  expression = each(
    "@daily",
    "@weekly",
    "@monthly",
    "@yearly",
    "@hourly",
    "*/25 9-17/4 * * mon-fri",
    "*/60 * * * *",
    "0 */24 * * *",
    "15/60,30-45/60 6/24,9-17/24 * * *",
    "5,10-12 3 1,15 * *",
    "7/20 23 31 JAN-jun/2 *",
    "0 0 L * *",
    "0 0 29 2 *",
    "0 6 13 * 5",
    "0 6 */2 * 1",
    "0 6 1-7 * */2",
    "0 6 * * 7",
    "0 6 * * 0",
    "0 6 * * 5-7",
    "0 6 * * mon/2",
    "0 6 * * 5L",
    "0 6 * * 0#5",
    "0 6 * * 2#1",
  )
  expect_library_agrees(expression)
}

// One item of a field's list. Its numbers are wrapped into the field's range.
pub type Item = star(step: u8?) | from(u8, step: u8?) | range(u8, u8, step: u8?)

pub fn field_text(first: Item, second: Item?, low: Int, high: Int, max_step: Int) -> Text {
  text = first.text_between(low, high, max_step)
  if second is some(item) { "{text},{item.text_between(low, high, max_step)}" } else { text }
}

fn Item.text_between(self, low: Int, high: Int, max_step: Int) -> Text {
  size = high - low + 1
  (values, step) = match self {
    :star(step) => ("*", step)
    :from(first, step) => ("{low + first % size}", step)
    :range(a, b, step) => ("{low + min(a % size, b % size)}-{low + max(a % size, b % size)}", step)
  }

  if step is some(number) { "{values}/{1 + number % max_step}" } else { values }
}

test "agrees with the library's cron on generated days, months and weekdays" (
  day: (Item, Item?),
  month: (Item, Item?),
  weekday: (Item, Item?),
) {
  days = field_text(day.0, day.1, 1, 31, 31)
  months = field_text(month.0, month.1, 1, 12, 12)
  expect_library_agrees("0 6 {days} {months} {field_text(weekday.0, weekday.1, 0, 7, 7)}")
}

test "agrees with the library's cron on generated minutes and hours" (
  minute: (Item, Item?),
  hour: (Item, Item?),
) {
  minutes = field_text(minute.0, minute.1, 0, 59, 60)
  expect_library_agrees("{minutes} {field_text(hour.0, hour.1, 0, 23, 24)} 29 2 *")
}

test "agrees with the library's cron on each weekday's place in a month" {
  weekday = each("sun", "mon", "tue", "wed", "thu", "fri", "sat", "7")
  expect_library_agrees("0 6 * * {weekday}{each("", "L", "#1", "#2", "#3", "#4", "#5")}")
}

// Compares the due times in 2027 and in 2028, which is a leap year.
fn expect_library_agrees(expression: Str) {
  reference = zone.parse_cron(expression)
  var expected = List<Int>(), now = Moment.from_seconds(at("2026-12-31 23:59") * 60)
  while reference.next(zone.Zone.new_utc(), now) is some(next)
      and next.seconds() / 60 < at("2029-01-01 00:00") {
    expected.push(next.seconds() / 60)
    now = next
  }

  expect cron.parse(expression).due_times(date("2027-01-01"), date("2028-12-31")) == expected
}

// These months end on a Sunday, a Sunday, a Wednesday, a Friday, a Monday, a Wednesday and a
// Saturday.
expect due_dates("0 0 LW * *", "2027-01-01", "2027-07-31")
  == "2027-01-29 2027-02-26 2027-03-31 2027-04-30 2027-05-31 2027-06-30 2027-07-30"

expect due_dates("0 0 * * fri-sun", "2027-01-04", "2027-01-11")
  == "2027-01-08 2027-01-09 2027-01-10"

expect due_dates("0 0 * * sunL,mon#1", "2027-01-01", "2027-01-31") == "2027-01-04 2027-01-31"

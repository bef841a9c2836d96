// Reads a calendar expression, written as cron's five fields. lib/zone reads these too, but it
// doesn't show the fields, and so can't say which of an expression's days a month lacks.
import time
import ./calendar { Calendar, DayRule, Span, WeekdayRule, weekday_names }

pub data InvalidCalendar { reason: Text }

table Field | low: Int | high: Int | max_step: Int | hint: Str {
  minute    | 0        | 59        | 60            | "0 to 59"
  hour      | 0        | 23        | 24            | "0 to 23"
  day       | 1        | 31        | 31            | "1 to 31, L or LW"
  month     | 1        | 12        | 12            | "1 to 12, or jan to dec"
  weekday   | 0        | 7         | 7             | "0 to 7, sun to sat, or a form such as friL or fri#2"
}

table expand_shorthand(expression: Str) -> Str {
  "@hourly"                => "0 * * * *"
  "@daily" or "@midnight"  => "0 0 * * *"
  "@weekly"                => "0 0 * * 0"
  "@monthly"               => "0 0 1 * *"
  "@yearly" or "@annually" => "0 0 1 1 *"
  else                     => expression
}

pub fn parse(expression: Str) -> Calendar {
  [minutes, hours, days, months, weekdays] = expand_shorthand(expression).words().list()
    else fail InvalidCalendar {
      reason: "expected five fields: minute, hour, day, month and weekday",
    }

  Calendar(
    minutes: minutes.split(',').map(item => Field.minute.parse_span(item)),
    hours: hours.split(',').map(item => Field.hour.parse_span(item)),
    days: days.split(',').map(parse_day_rule),
    months: months.split(',').map(item => Field.month.parse_span(item)),
    weekdays: weekdays.split(',').map(parse_weekday_rule),
    // As in cron, if neither the day nor the weekday begins with *, a date can match either one.
    matches_either: not days.starts_with("*") and not weekdays.starts_with("*"),
  )
}

fn parse_day_rule(item: Str) -> DayRule {
  match item.upper_ascii() {
    "L" => :last_day
    "LW" => :last_working_day
    else => :among(Field.day.parse_span(item))
  }
}

fn parse_weekday_rule(item: Str) -> WeekdayRule {
  if item.cut('#') is (name, some(digits)) {
    some(week) = digits.parse_digits(10) else fail InvalidCalendar { reason: week_hint }
    if not 1 <= week <= 5 { fail InvalidCalendar { reason: week_hint } }
    return :nth(Field.weekday.parse_value(name, item) % 7, week)
  }

  if (item.strip_suffix("L") else item.strip_suffix("l")) is some(name) {
    return :last(Field.weekday.parse_value(name, item) % 7)
  }

  :among(Field.weekday.parse_span(item))
}

const week_hint: Str = "the week after # has to be 1 to 5"

// Reads *, N or A-B, each of which may end with /STEP.
fn Field.parse_span(self, item: Str) -> Span {
  (range, step_digits) = item.cut('/')
  step = (step_digits else "1").parse_digits(10) else fail @invalid_step(item)
  if not 1 <= step <= @max_step { fail @invalid_step(item) }
  if range == "*" { return Span { first: @low, last: @high, step } }

  (first_text, last_text) = range.cut('-')
  first = @parse_value(first_text, item)
  var last = if step_digits is none { first } else { @high }
  if last_text is some(text) { last = @parse_value(text, item) }
  if self is :weekday and last == 0 and first > 0 { last = 7 }  // As in fri-sun.
  if last < first {
    fail InvalidCalendar { reason: "the range '{range}' runs backward" }
  }

  Span { first, last, step }
}

fn Field.invalid_step(self, item: Str) -> InvalidCalendar {
  InvalidCalendar { reason: "the step in '{item}' has to be 1 to {@max_step}" }
}

// `text` is a part of `item`. A refusal quotes all of that, since the part may be empty or half a
// word.
fn Field.parse_value(self, text: Str, item: Str) -> Int {
  position = match self {
    :month => find_name(time.month_names, text)
    :weekday => find_name(weekday_names, text)
    :minute | :hour | :day => none
  }

  if position is some(index) { return @low + index }
  if text.parse_digits(10) is some(value) and @low <= value <= @high { return value }
  fail InvalidCalendar { reason: "'{item}' isn't a valid {@name}: expected {@hint}" }
}

fn find_name(names: [Str], text: Str) -> Int? {
  names.find_where(name => name.first_bytes(3).equals_no_case_ascii(text))
}

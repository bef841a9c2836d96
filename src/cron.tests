test "a step of 60 minutes or 24 hours gives only the first value of its range" {
  (fields, due) = each(
    ("*/60 */24", "0 0"),
    ("15/60 6/24", "15 6"),
    ("30-45/60 9-17/24", "30 9"),
    ("59/60,0-59/60 23/24,0-23/24", "0,59 0,23"),
  )
  expect parse("{fields} * * *") == parse("{due} * * *")
}

test "a mistake is refused with its reason" {
  (expression, reason) = each(
    ("0 0 * *", "expected five fields: minute, hour, day, month and weekday"),
    ("0 0 0 * * *", "expected five fields: minute, hour, day, month and weekday"),
    ("60 0 * * *", "'60' isn't a valid minute: expected 0 to 59"),
    ("0, 0 * * *", "'' isn't a valid minute: expected 0 to 59"),
    ("0 24 * * *", "'24' isn't a valid hour: expected 0 to 23"),
    ("0 0 0 * *", "'0' isn't a valid day: expected 1 to 31, L or LW"),
    ("0 0 * mon *", "'mon' isn't a valid month: expected 1 to 12, or jan to dec"),
    ("0 22-2 * * *", "the range '22-2' runs backward"),
    ("*/0 0 * * *", "the step in '*/0' has to be 1 to 60"),
    ("*/61 0 * * *", "the step in '*/61' has to be 1 to 60"),
    ("*/90 0 * * *", "the step in '*/90' has to be 1 to 60"),
    ("0 6/25 * * *", "the step in '6/25' has to be 1 to 24"),
    ("0 0 */32 * *", "the step in '*/32' has to be 1 to 31"),
    ("0 0 * */13 *", "the step in '*/13' has to be 1 to 12"),
    ("0 0 * * */8", "the step in '*/8' has to be 1 to 7"),
    ("0 0 * * fri#6", "the week after # has to be 1 to 5"),
  )
  expect parse(expression) fails InvalidCalendar { reason }
}

test "a bad value is refused by quoting its whole item, in any field and any form" {
  field = each(Field.all)
  bad = each("", "x", "99", "april")
  item = each("{bad}", "{bad}/2", "{bad}-5", "1-{bad}", "1-{bad}/2", "x{bad}L", "{bad}#2")
  var fields: List<Text> = ["0", "0", "*", "*", "*"]
  fields[Int(field)] = "1,{item}{each("", ",2")}"
  expect parse(fields.join(" ")) fails InvalidCalendar {
    reason: "'{item}' isn't a valid {field.name}: expected {field.hint}",
  }
}

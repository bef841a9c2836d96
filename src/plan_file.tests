import ./helpers { date, file_of, london }

const sample: Str = """
  year 2027  # a comment
  job export
    at 30 1 * * fri#2
    in London
    takes 20m to 1h30m
    if-skipped late
    if-repeated once

  zone London
    offset +00:00
    change 2027-03-28 01:00 to +01:00
    change 2027-10-31 02:00 to +00:00
  """

test "reads every setting, whatever the line endings" {
  read = parse(each(copy sample, "\u{feff}" + sample.replace("\n", "\r\n")))
  expect read.period == Period { first: date("2027-01-01"), last: date("2027-12-31") }
  expect read.zones.map(zone => zone.name) == ["UTC", "London"]
  expect read.zones[1].changes == london().changes
  [job] = read.jobs else panic("there's one job")
  expect job.name == "export" and Int(job.zone) == 1 and job.written_calendar.times == [90]
  expect job.takes == Durations { shortest: 20, longest: 90 }
  expect job.if_skipped == :late and job.if_repeated == :once
}

test "'paused' can be anywhere in a job's section, and changes nothing else that's read" {
  var lines = sample.lines().map(line => "{line}"), expected = parse(sample)
  expect not expected.jobs[0].is_paused
  lines.insert(each(2..=8), each("paused", "  paused  # since May"))
  expected.jobs[0].is_paused = true
  expect parse(lines.join("\n")) == expected
}

fn used(name: Str) -> Resource { Resource { name, access: :uses } }
fn shared(name: Str) -> Resource { Resource { name, access: :shares } }

test "resources keep their order across 'uses' and 'shares' lines" {
  read =
    parse(sample.replace("if-skipped late", "shares FTP,d\u{200b}b\nuses tape\nshares ftp link"))
  expect read.jobs[0].written_resources
    == [shared("ftp"), shared("db"), used("tape"), shared("link")]
}

test "a resource is the same however it's capitalized or separated" {
  read = parse(sample.replace("if-skipped late", "uses DB, disk,tape\nuses db link"))
  expect read.jobs[0].written_resources == ["db", "disk", "tape", "link"].map(used)
}

test "a resource is the same with a zero-width space or a soft hyphen in its name" {
  read = parse(sample.replace("if-skipped late", "uses db\u{200b} ware\u{ad}house"))
  expect read.jobs[0].written_resources == ["db", "warehouse"].map(used)
}

test "no invisible character changes which resources a line names" {
  for code in 0..=0x10ffff {
    char = Char.of(u32(code)) else continue
    if not unicode.is_default_ignorable(char) { continue }
    line = "uses {char}d{char}b{char}, {char} cafe{char}\u{301}"
    text = sample.replace("if-skipped late", line)
    if char.is_unsafe_to_print() {
      expect parse(text) fails Mistake { line_number: some(6), .. }
    } else {
      expect parse(text).jobs[0].written_resources
        == parse(text.replace("{char}", "")).jobs[0].written_resources
      expect parse(text.replace(line, "uses {char}")) fails Mistake { line_number: some(6), .. }
    }
  }
}

// Each kind of line that names resources, with `name` first, last or between others.
fn lines_naming(name: Str) -> Text {
  names = each("{name}", "db {name}", "{name} db", "db,{name},ftp")
  "{each("uses", "shares", "paused; uses", "resource")} {names}"
}

const settings: [Str] = ["limit", "paused", "after", "uses", "shares", "if-skipped", "if-repeated"]

test "a setting is never taken for a resource, however it's written" {
  setting = each(settings)
  written = each("{setting}", setting.upper_ascii(), "{setting[..1].upper_ascii()}{setting[1..]}")
  lines = lines_naming(each(copy written, "{written[..2]}\u{200b}{written[2..]}"))
  section = if setting == "limit" { "resource" } else { "job" }
  expect parse_after_job(lines) fails Mistake {
    line_number: some(8 + lines.count(";")),
    reason: "'{written}' can't be a resource's name: it belongs on its own line in a '{section}' section",
  }
}

test "nothing with a # is taken for a resource" {
  written = each("db#", "DB#main", "db#2", "d#b#")
  lines = lines_naming(written)
  expect parse_after_job(lines) fails Mistake {
    line_number: some(8 + lines.count(";")),
    reason: "'{written}' can't be a resource's name: a # begins a comment only after a space",
  }
}

test "a # after a comma or an invisible character is refused, and isn't a resource or a comment" {
  line = "{each("uses", "shares", "resource")} {each("link,#main", "link \u{200b}#main", ",#")}"
  expect parse_after_job(line) fails Mistake { line_number: some(8), .. }
}

test "a resource can be named for a required setting, which is missed if it's on the wrong line" {
  name = each("at", "in", "takes")
  expect parse_after_job("uses {name}").jobs[0].written_resources.last() == used(name)
  expect parse(
    sample.replace("\n  {name} ", "\n  uses db {name} ").replace("fri#2", "fri")
  ) fails Mistake { line_number: some(2), reason: "job export has no '{name}' line" }
}

test "a longer name can have a setting in it" {
  setting = each(settings)
  name = each("rate-{setting}", "{setting}s", "{setting}.db")
  read = parse_after_job("shares {name}; resource {name}; limit 2")
  expect read.jobs[0].written_resources.last() == shared(name) and read.limits.get(name) == 2
}

test "a limit can come before or after the jobs, and names its resource as they do" {
  job = "job a\nat @daily\nin UTC\ntakes 1m\nshares db ftp tape\n"
  heading = each("DB", "d\u{200b}b ,", "db, DB")
  read = parse("resource {heading}\nlimit 1\nyear 2027\n{job}resource tape\nlimit 1000")
  expect read.limits.map((name, limit) => "{name} {limit}") == ["db 1", "tape 1000"]
}

test "a mistake in a resource's section is refused with its line" {
  (section, line_number, reason) = each(
    ("resource db", 8, "resource db has no 'limit' line"),
    ("resource db; limit", 9, "expected a line like 'limit 2'"),
    ("resource db; limit 2; limit 2", 10, "'limit' is given twice"),
    ("resource db; limit 2; uses ftp", 10, "'uses' isn't a setting of a resource (it has limit)"),
    ("resource; limit 2", 8, "expected a line like 'resource warehouse'"),
    ("resource ,; limit 2", 8, "expected a line like 'resource warehouse'"),
    ("resource db ftp; limit 2", 8, "expected a line like 'resource warehouse'"),
    ("resource db,ftp; limit 2", 8, "expected a line like 'resource warehouse'"),
    ("resource db; limit 2; resource DB; limit 2", 10, "'resource db' is given twice"),
    ("resource tape; limit 2", 8, "no job shares tape"),
    ("resource disk; limit 2", 8, "no job shares disk"),
  )
  expect parse_after_job(section) fails Mistake { line_number, reason }
  expect parse_after_job("paused; {section}") fails Mistake { line_number: line_number + 1, reason }
}

test "a limit is a whole number from 1 to 1000" {
  bad = each("0", "1001", "-1", "+2", "2.0", "1,000", "two", "none", "99999999999999999999")
  reason = "'{bad}' isn't a whole number from 1 to 1000"
  expect parse_after_job("resource db; limit {bad}") fails Mistake { line_number: some(9), reason }
}

// The section begins on line 8.
fn parse_after_job(section: Str) -> Plan {
  job = "job a; at @daily; in UTC; takes 1m; shares db ftp; uses tape"
  parse(file_of("year 2027; {job}; {section}"))
}

test "a job can come after one that's further down, but only once" {
  other = "\njob load\nat @daily\nin UTC\ntakes 1m"
  read = parse(sample.replace("if-skipped late", "after load within 6h") + other)
  expect read.jobs[0].after.map(dependency => (Int(dependency.input), dependency.within))
    == [(1, 360)]
  expect parse(
    sample.replace("if-skipped late", "after load within 6h\nafter load within 1h") + other
  ) fails Mistake { line_number: some(7), reason: "'after load' is given twice" }
}

test "a comment doesn't swallow a setting that an editor shows on the next line" {
  hidden = sample.replace("if-skipped late", "# nightly{each("\r", "\u{2028}")}uses db")
  expect parse(hidden) fails Mistake { line_number: some(6), .. }
}

// A space could otherwise cut the expression short, and leave one that's still valid.
test "a space that slips into a cron expression is never passed over" {
  weekdays = each("fri", "5", "mon,SAT", "sun#1,tue") + "#{each(1..=5)}" + each("", ",wed")
  expression = "30 1 * * {weekdays}"
  space = each(" ", "\t", "\u{a0}")
  for at in expression.size - weekdays.size + 1..expression.size {
    slipped = expression[..at] + space + expression[at..]
    expect parse(sample.replace("30 1 * * fri#2", slipped)) fails Mistake {
      line_number: some(3),
      ..,
    }
  }
}

test "only on an 'at' line is a comment refused, and only if it begins with # and a digit" {
  digit = each(0..=9)
  for index, line in every_line {
    for comment in ["#{digit}", "#{digit}nd try", "# {digit}", "#x{digit}", "# x #{digit}", "#"] {
      if line.starts_with("at ") and comment.starts_with("#{digit}") {
        expect_refused(index, "{line} {comment}", index + 1)
      } else {
        var lines = every_line.map(other => "{other}")
        lines[index].add(" {comment}")
        expect parse(lines.join("\n")) == parse(every_line.join("\n"))
      }
    }
  }
}

test "a year can start on any date" {
  (first, last) =
    each(("2027-04-06", "2028-04-05"), ("2028-02-29", "2029-02-28"), ("2027-03-01", "2028-02-29"))
  expect parse(sample.replace("year 2027", "year from {first}")).period.last == date(last)
}

test "a change can be at the end of a day, and to an offset that isn't whole hours" {
  zone = parse(sample.replace("02:00 to +00:00", "24:00 to -03:30")).zones[1]
  expect zone.changes[1] == clock.Change { at: helpers.at("2027-10-31 23:00"), offset: -210 }
}

test "a duration is in whole minutes, from one minute to a year" {
  line = Line { number: 1, keyword: "takes", values: [] }
  expect parse_minutes(line, "1d2h3m") == 1563 and parse_minutes(line, "366d") == 527_040
  expect parse_minutes(line, "527040m") == 527_040
  bad = each("0m", "5", "30s", "1.5h", "-5m", "m", "5m1h", "1h1h", "366d1m", "9223372036854775807d")
  reason = "'{bad}' isn't a duration like 45m, 1h30m or 2d, from 1m to 366d"
  expect parse_minutes(line, bad) fails Mistake { line_number: some(1), reason }
}

test "a mistake is refused with its line" {
  (good, bad, line_number, reason) = each(
    ("year 2027", "yaer 2027", 1, "expected 'year', 'zone', 'job' or 'resource', but found 'yaer'"),
    ("year 2027", "year 27", 1, "expected a line like 'year 2027' or 'year from 2027-04-01'"),
    ("year 2027", "year 9999", 1, "the year has to be from 3 to 9997"),
    ("year 2027", "year 2027\nyear 2028", 2, "'year' is given twice"),
    ("year 2027", "year 2027\nin UTC", 2, "'in' isn't a setting of a year"),
    ("job export", "job big export", 2, "a job needs a one-word name"),
    ("job export", "job ex\u{1b}port", 2, "the line has a control character"),
    (
      "job export",
      "job export\nat @daily\nin UTC\ntakes 1m\njob export",
      6,
      "there's already a job named export",
    ),
    ("in London", "", 2, "job export has no 'in' line"),
    ("in London", "in Paris", 4, "there's no 'zone Paris' in the file"),
    ("in London", "in London\nin UTC", 5, "'in' is given twice"),
    ("30 1", "30 25", 3, "'25' isn't a valid hour: expected 0 to 23"),
    ("20m to 1h30m", "2h to 1h", 5, "the shortest duration has to come first"),
    ("20m to 1h30m", "20m 30m", 5, "expected a line like 'takes 20m to 1h30m'"),
    ("if-skipped late", "uses ,", 6, "expected a line like 'uses warehouse'"),
    ("if-skipped late", "shares", 6, "expected a line like 'shares warehouse'"),
    ("if-skipped late", "uses db\nshares x DB\nuses db", 7, "a job can't both use and share db"),
    ("if-skipped late", "shares db\nshares db\nuses db", 8, "a job can't both use and share db"),
    ("if-skipped late", "after load", 6, "expected a line like 'after export within 6h'"),
    ("if-skipped late", "after load within 1h", 6, "there's no 'job load' in the file"),
    ("if-skipped late", "after export within 1h", 6, "a job can't come after itself"),
    ("late", "soon", 6, "expected 'drop' or 'late'"),
    ("offset +00:00", "paused", 10, "'paused' isn't a setting of a zone (it has offset, change)"),
    ("once", "", 7, "expected 'twice' or 'once'"),
    (
      "zone London",
      "zone London\noffset +01:00\nzone London",
      11,
      "there's already a zone named London",
    ),
    ("zone London", "zone UTC", 9, "there's already a zone named UTC"),
    (
      "offset +00:00",
      "offset +24:00",
      10,
      "'+24:00' isn't an offset from UTC like +01:00 or -05:00",
    ),
    (
      "change 2027-03",
      "chnage 2027-03",
      11,
      "'chnage' isn't a setting of a zone (it has offset, change)",
    ),
    ("03-28", "02-29", 11, "'2027-02-29' isn't a date like 2027-03-14"),
    ("01:00 to", "01:60 to", 11, "'01:60' isn't a time from 00:00 to 24:00"),
    ("to +01:00", "to 02:00", 11, "'02:00' isn't an offset from UTC like +01:00 or -05:00"),
    ("to +01:00", "to +00:00", 11, "the offset is +00:00 already"),
    (
      "year 2027",
      "year to 2027-04-01",
      1,
      "expected a line like 'year 2027' or 'year from 2027-04-01'",
    ),
    ("year 2027", "year 0002", 1, "the year has to be from 3 to 9997"),
    ("year 2027", "year 9998", 1, "the year has to be from 3 to 9997"),
    ("fri#2", "fri#x", 3, "the week after # has to be 1 to 5"),
    ("fri#2", "fri#0", 3, "the week after # has to be 1 to 5"),
    ("30 1", "30 */x", 3, "the step in '*/x' has to be 1 to 24"),
    ("01:00 to", "0100 to", 11, "'0100' isn't a time from 00:00 to 24:00"),
    ("01:00 to", "01:5 to", 11, "'01:5' isn't a time from 00:00 to 24:00"),
    ("01:00 to", "24:01 to", 11, "'24:01' isn't a time from 00:00 to 24:00"),
    ("10-31 02:00", "03-28 02:00", 12, "a change has to be later than the one before it"),
    ("10-31", "01-31", 12, "a change has to be later than the one before it"),
  )
  expect parse(sample.replace(good, bad)) fails Mistake { line_number, reason }

  // It's the same mistake in a paused job. The sample's blank line ends the job's section.
  paused = sample.replace("\n\n", "\npaused\n")
  expect parse(paused.replace(good, bad)) fails Mistake { line_number, reason }
}

// Every kind of line, with a comment and a blank line so that those have to be counted too.
const every_line: [Str] = [
  "# nightly",
  "year from 2027-04-01",
  "",
  "job export",
  "at 30 1 L jan-nov fri#2",
  "in London",
  "takes 20m to 1h30m",
  "uses db",
  "shares ftp",
  "after load within 6h",
  "if-skipped late",
  "if-repeated once",
  "zone London",
  "offset +00:00",
  "change 2027-10-31 02:00 to -01:00",
  "resource ftp",
  "limit 2",
  "job load",
  "paused",
  "at @daily",
  "in UTC",
  "takes 1m",
]

// Expects the file to be refused at this line if it's changed to `text`.
fn expect_refused(index: Int, text: Str, line_number: Int) {
  var lines = every_line.map(line => "{line}")
  expect parse(lines.join("\n")) succeeds
  lines[index] = text
  expect parse(lines.join("\n")) fails Mistake { line_number: some(line_number), .. }
}

// A job's resource, a job or a zone can have any name.
fn takes_any_name(keyword: Str) -> Bool { keyword is "uses" | "shares" | "job" | "zone" }

test "a slip in any word is refused with its line" {
  for index, line in every_line {
    words = line.words().map(word => "{word}")
    if words.is_empty() or words[0] == "#" { continue }
    for position, word in words {
      if position > 0 and takes_any_name(words[0]) { continue }
      for slip in ["{word}x", "x{word}", "{word} x", ""] {
        if slip is "uses x" | "shares x" { continue }
        if slip == "" and words.size == 1 { continue }  // That leaves a blank line.
        var changed = copy words
        changed[position] = slip
        expect_refused(index, changed.join(" "), index + 1)
      }
    }
  }
}

// These are Unicode's line breaks, apart from LF.
const other_breaks: [Str] = ["\u{b}", "\u{c}", "\r", "\u{85}", "\u{2028}", "\u{2029}"]

test "two lines are never read as one" {
  joint = each("", " ", " # note") + each(other_breaks)
  lines = every_line.filter(line => line != "")
  for index in 1..lines.size {
    expect parse(lines[..index].join("\n") + joint + lines[index..].join("\n")) fails Mistake {
      line_number: some(index),
      reason: "the line has a line break in it that isn't LF or CR LF",
    }
  }
}

test "any line break can come at the start or the end of a line" {
  extra = each(other_breaks)
  expect parse(every_line.join("{extra}\n{extra}")) == parse(every_line.join("\n"))
}

test "a setting that's given twice is refused at the second" {
  for index, line in every_line {
    keyword = line.words().first() else continue
    if keyword == "#" or takes_any_name(keyword) { continue }

    // A heading that's doubled leaves its first section with no limit, which is the earlier
    // mistake.
    expect_refused(
      index,
      "{line}\n{line}",
      if keyword == "resource" { index + 1 } else { index + 2 },
    )
  }
}

expect parse("") fails Mistake { line_number: none, reason: "a line like 'year 2027' is missing" }
expect parse("year 2027") fails Mistake { line_number: none, reason: "there are no jobs to check" }
expect parse([10, 255]) fails Mistake { line_number: some(2), reason: "the line isn't UTF-8" }

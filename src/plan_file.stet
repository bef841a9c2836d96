// Reads a schedule file, whose format README.md describes.
import time
import unicode
import ./calendar { Calendar }
import ./clock { Offset, Zone }
import ./cron
import ./plan {
  Access, Dependencies, Dependency, Durations, IfRepeated, IfSkipped, Job, JobId, Limit, Minutes,
  Period, Plan, Resource, ResourceName, ZoneId,
}
import ./sections { Line, Mistake, Section }

// Dates end at the years 0 and 9999, and runs are also expanded on both sides of the checked year.
const first_year = 3
const last_year = 9997

pub fn parse(input: [u8]) -> Plan {
  all = sections.split(input)
  period = parse_period(with_heading(all, "year"))
  var zones: List<Zone> = [Zone.new("UTC", 0)], jobs = List<Job>()

  for section in with_heading(all, "zone") {
    zone = parse_zone(section)
    if zones.any(other => other.name == zone.name) {
      fail section.heading.mistake("there's already a zone named {zone.name}")
    }

    zones.push(zone)
  }

  job_sections = with_heading(all, "job")
  for section in job_sections {
    job = parse_job(section, zones)
    if jobs.any(other => other.name == job.name) {
      fail section.heading.mistake("there's already a job named {job.name}")
    }

    jobs.push(job)
  }

  limits = parse_limits(with_heading(all, "resource"), jobs)

  // These wait until every job is known, since one can name a job that's further down.
  for index, section in job_sections { jobs[index].after = parse_dependencies(section, jobs) }

  if jobs.is_empty() {
    fail Mistake { line_number: none, reason: "there are no jobs to check" }
  }

  // allow(slow-guard): the ids are checked once, and the proofs of the findings rest on them.
  Plan { period, zones, jobs, limits }
}

fn with_heading(all: [Section], keyword: Str) -> List<Section> {
  all.filter(section => section.heading.keyword == keyword)
}

fn parse_period(years: [Section]) -> Period {
  section = years.first()
    else fail Mistake { line_number: none, reason: "a line like 'year 2027' is missing" }
  if years.get(1) is some(second) { fail second.heading.mistake("'year' is given twice") }
  section.allow_only([])

  line = section.heading
  start = match line.values {
    [year] => time.Date.parse("{year}-01-01")
    ["from", date] => time.Date.parse(date)
    else => none
  }

  first = start else fail line.mistake("expected a line like 'year 2027' or 'year from 2027-04-01'")
  if not first_year <= first.year <= last_year {
    fail line.mistake("the year has to be from {first_year} to {last_year}")
  }

  // A year from 29 February runs to the end of the next February.
  anniversary = time.Date.of(first.year + 1, first.month, first.day)
    else time.Date { year: first.year + 1, month: 3, day: 1 }
  Period { first, last: time.Date.from_day_number(anniversary.day_number() - 1) }
}

fn parse_zone(section: Section) -> Zone {
  section.allow_only(["offset", "change"])
  offset_line = section.required("offset")
  [first_offset] = offset_line.values else fail offset_line.unlike("offset -05:00")
  var zone = Zone.new(section.name(), parse_offset(offset_line, first_offset))

  for line in section.repeated("change") {
    [day, time_of_day, "to", offset_text] =
      line.values else fail line.unlike("change 2027-03-14 02:00 to -04:00")
    date = time.Date.parse(day) else fail line.mistake("'{day}' isn't a date like 2027-03-14")
    minutes = parse_hours_and_minutes(time_of_day)
      else fail line.mistake("'{time_of_day}' isn't a time from 00:00 to 24:00")
    offset = parse_offset(line, offset_text)
    if offset == zone.last_offset() { fail line.mistake("the offset is {offset_text} already") }
    if not zone.add_change(clock.midnight(date) + minutes, offset) {
      fail line.mistake("a change has to be later than the one before it")
    }
  }

  zone
}

// The sign is required, so that "01:00 to 02:00" isn't taken for a change to UTC+2.
fn parse_offset(line: Line, text: Str) -> Offset {
  minutes = match text.get(0) {
    some('+') => parse_hours_and_minutes(text[1..])
    some('-') => parse_hours_and_minutes(text[1..]).map(behind => -behind)
    else => none
  }

  if minutes is some(ahead) and Offset.of(ahead) is some(offset) { return offset }
  fail line.mistake("'{text}' isn't an offset from UTC like +01:00 or -05:00")
}

// Reads 00:00 to 24:00.
fn parse_hours_and_minutes(text: Str) -> Int? {
  (hour_digits, some(minute_digits)) = text.cut(':') else return none
  if hour_digits.size != 2 or minute_digits.size != 2 { return none }
  hours = try hour_digits.parse_digits(10)
  minutes = try minute_digits.parse_digits(10)
  total = hours * clock.minutes_per_hour + minutes
  if minutes < clock.minutes_per_hour and total <= clock.minutes_per_day { total } else { none }
}

fn parse_job(section: Section, zones: [Zone]) -> Job {
  section.allow_only(plan.required_settings + plan.optional_settings)
  var job = Job {
    name: section.name(),
    written_calendar: parse_calendar(section.required("at")),
    zone: find_zone(section.required("in"), zones),
    takes: parse_durations(section.required("takes")),
    written_resources: parse_resources(section),
  }

  if section.optional("if-skipped") is some(line) {
    job.if_skipped =
      IfSkipped.from_name(line.values.join(" ")) else fail line.mistake("expected 'drop' or 'late'")
  }

  if section.optional("if-repeated") is some(line) {
    job.if_repeated = IfRepeated.from_name(line.values.join(" "))
      else fail line.mistake("expected 'twice' or 'once'")
  }

  if section.optional("paused") is some(line) {
    if not line.values.is_empty() { fail line.unlike("paused") }
    job.is_paused = true
  }

  job
}

fn parse_calendar(line: Line) -> Calendar {
  if line.first_comment_word.bytes is ['#', next, ..] and next.is_digit() {
    fail line.mistake(
      "a # and a digit can't begin a comment here: write 'fri#2' for the second Friday, or '# 2' for a comment"
    )
  }

  cron.parse(line.values.join(" ")) catch e { fail line.mistake(e.reason) }
}

fn find_zone(line: Line, zones: [Zone]) -> ZoneId {
  [name] = line.values else fail line.unlike("in London")
  index = zones.find_where(zone => zone.name == name)
    else fail line.mistake("there's no 'zone {name}' in the file")
  ZoneId(index)
}

// The `uses` and `shares` lines are read together, to keep the order in which they name resources.
fn parse_resources(section: Section) -> List<Resource> {
  var resources = List<Resource>()
  for line in section.settings {
    access = Access.from_name(line.keyword) else continue
    for name in parse_resource_names(line) {
      match resources.first_where(earlier => earlier.name == name) {
        none => resources.push(Resource { name, access })
        some(earlier) => if earlier.access != access {
          fail line.mistake("a job can't both use and share {name}")
        }
      }
    }
  }

  resources
}

// Names are separated by spaces or commas. Invisible characters are left out, since jobs whose
// names only looked the same would never be compared.
fn parse_resource_names(line: Line) -> List<ResourceName> {
  names = without_invisible(line.values.join(" ")).replace(",", " ")
  if names.is_blank() { fail line.unlike("{line.keyword} warehouse") }
  names.words().map(written => parse_resource_name(line, written))
}

fn parse_resource_name(line: Line, written: Str) -> ResourceName {
  name = unicode.name_key(written)
  if name.has('#') {
    fail line.mistake(
      "'{written}' can't be a resource's name: a # begins a comment only after a space"
    )
  }

  if plan.is_reserved(name) {
    section = if name == "limit" { "resource" } else { "job" }
    fail line.mistake(
      "'{written}' can't be a resource's name: it belongs on its own line in a '{section}' section"
    )
  }

  name
}

fn without_invisible(text: Str) -> Text {
  unicode.split_where(text, unicode.is_default_ignorable).join("")
}

fn parse_limits(resources: [Section], jobs: [Job]) -> Map<Text, Limit> {
  var limits = Map<Text, Limit>()
  for section in resources {
    section.allow_only(["limit"])
    heading = section.heading
    names = parse_resource_names(heading)
    name = names[0]
    if names.any(other => other != name) { fail heading.unlike("resource warehouse") }
    if limits.has(name) { fail heading.mistake("'resource {name}' is given twice") }

    // A paused job's line counts here, so that the section can stay while it's paused.
    if not jobs.any(job => plan.is_shared_in(job.written_resources, name)) {
      fail heading.mistake("no job shares {name}")
    }

    line =
      section.optional("limit") else fail heading.mistake("resource {name} has no 'limit' line")
    limits[name] = parse_limit(line)
  }

  limits
}

fn parse_limit(line: Line) -> Limit {
  [text] = line.values else fail line.unlike("limit 2")
  if text.parse_digits(10) is some(number) and Limit.of(number) is some(limit) { return limit }
  fail line.mistake("'{text}' isn't a whole number from 1 to {plan.max_limit}")
}

fn parse_dependencies(section: Section, jobs: [Job]) -> Dependencies {
  var dependencies = List<Dependency>()
  for line in section.repeated("after") {
    [name, "within", age] = line.values else fail line.unlike("after export within 6h")
    if name == section.name() { fail line.mistake("a job can't come after itself") }
    index = jobs.find_where(job => job.name == name)
      else fail line.mistake("there's no 'job {name}' in the file")
    input = JobId(index)
    if dependencies.any(other => other.input == input) {
      fail line.mistake("'after {name}' is given twice")
    }

    dependencies.push(Dependency { input, within: parse_minutes(line, age) })
  }

  dependencies
}

fn parse_durations(line: Line) -> Durations {
  (shortest, longest) = match line.values {
    [exactly] => (parse_minutes(line, exactly), parse_minutes(line, exactly))
    [low, "to", high] => (parse_minutes(line, low), parse_minutes(line, high))
    else => fail line.unlike("takes 20m to 1h30m")
  }

  if shortest > longest { fail line.mistake("the shortest duration has to come first") }
  Durations { shortest, longest }
}

// Reads days, hours and minutes, in that order, as in 45m, 1h30m or 2d.
fn parse_minutes(line: Line, text: Str) -> Minutes {
  invalid = line.mistake("'{text}' isn't a duration like 45m, 1h30m or 2d, from 1m to 366d")
  var rest = text, total = 0
  for unit in clock.Unit.all {
    (digits, some(after)) = rest.cut_text(unit.symbol) else continue
    count = digits.parse_digits(10) else fail invalid
    if count > plan.max_minutes { fail invalid }
    total += count * unit.minutes
    rest = after
  }

  if not rest.is_empty() { fail invalid }
  Minutes.of(total) else fail invalid
}

// Compares the findings with a model that watches each zone's clock minute by minute, and tries
// every pair of runs. To keep that quick, the period is two days and not a year.
import time
import ./helpers { at, date }
import ./plan { Period }
import ./plan_file

// The first of the two days that are checked.
table Season    | first_day: Str {
  mid_year      | "2027-06-01"  // A Tuesday.
  february      | "2027-02-28"  // A Sunday.
  leap_february | "2028-02-28"  // A Monday.
  april         | "2027-04-30"  // A Friday.
  july          | "2027-07-30"  // A Friday.
  new_year      | "2027-12-31"  // A Friday.
}

fn Season.start(self) -> Int { at("{@first_day} 00:00") }

const period_minutes = 2 * 1440

table Place | offset: Int {
  west      | -660
  middle    | 0
  east      | 825
  far_west  | -1439
  far_east  | 1439
}

table Shift    | minutes: Int {
  forward      | 60
  back         | -60
  half_forward | 30
  far_back     | -180
  day_forward  | 1440
  day_back     | -1440
}

table Minutes | count: Int {
  one         | 1
  half_hour   | 30
  hour        | 60
  over_hour   | 61
  three_hours | 180
  day         | 1440
  three_days  | 4320
}

table Times   | fields: Str | per_day: Int {
  hourly      | "0 *"       | 24
  small_hours | "0,30 0-2"  | 6
  one_thirty  | "30 1"      | 1
  late        | "45 23"     | 1
  midnight    | "0 0"       | 1
}

fn Times.includes(self, minute: Int) -> Bool {
  match self {
    :hourly => minute % 60 == 0
    :small_hours => minute % 30 == 0 and minute < 180
    :one_thirty => minute == 90
    :late => minute == 1425
    :midnight => minute == 0
  }
}

table Days          | fields: Str {
  first             | "1 * *"
  thirty_first      | "31 * *"
  late_in_month     | "29,30-31 * *"
  every_third       | "25/3 * *"
  spring_month_ends | "31,L mar-may *"
  every_tenth       | "*/10 feb-apr *"
  last_working      | "LW * *"
  payday            | "LW,31 * *"
  end_or_friday     | "31 * fri"
  end_at_weekend    | "30,31 * */6"
  winter            | "* feb,dec *"
  weekdays          | "* * mon-fri"
  last_friday       | "* * friL"
  fifth_friday      | "* * fri#5"
  first_monday      | "* * mon#1"
  first_or_sunday   | "1 * sun"
  odd_weekends      | "*/2 * 6,7"
  late_wednesday    | "*/31,25-31 * wed"
}

const monday = 1
const wednesday = 3
const friday = 5
const sunday = 7

fn Days.includes(self, day: time.Date) -> Bool {
  month = dates_in_month(day)
  match self {
    :first => day.day == 1
    :thirty_first => day.day == 31
    :late_in_month => day.day >= 29
    :every_third => day.day is 25 | 28 | 31
    :spring_month_ends => 3 <= day.month <= 5 and month.last() == day
    :every_tenth => 2 <= day.month <= 4 and day.day % 10 == 1
    :last_working => month.last_where(each => each.weekday() <= friday) == day
    :payday => day.day == 31 or Days.last_working.includes(day)
    :end_or_friday => day.day == 31 or day.weekday() == friday
    :end_at_weekend => day.day >= 30 and day.weekday() > friday
    :winter => day.month is 2 | 12
    :weekdays => day.weekday() <= friday
    :last_friday => month.last_where(each => each.weekday() == friday) == day
    :fifth_friday => month.filter(each => each.weekday() == friday).get(4) == day
    :first_monday => month.first_where(each => each.weekday() == monday) == day
    :first_or_sunday => day.day == 1 or day.weekday() == sunday
    :odd_weekends => day.day % 2 == 1 and day.weekday() > friday
    :late_wednesday => (day.day == 1 or day.day >= 25) and day.weekday() == wednesday
  }
}

// Names the days that the expression asks for, and that this month doesn't have. A job that's due
// on the month's last day has lost no numbered day.
fn Days.missing_from(self, month: [time.Date]) -> List<Text> {
  if self is :fifth_friday and month.count(each => each.weekday() == friday) < 5 {
    return ["fifth {friday}"]
  }

  if self is :end_at_weekend | :odd_weekends | :late_wednesday {
    return [29, 30, 31].filter(number => @loses(month, number)).map(number => "day {number}")
  }

  if @includes(month[month.size - 1]) { return [] }
  named: List<Int> = match self {
    :thirty_first | :every_third | :payday | :end_or_friday => [31]
    :late_in_month => [29, 30]
    :spring_month_ends if 3 <= month[0].month <= 5 => [31]
    :every_tenth if month[0].month == 4 => [31]  // 1 March makes up for February's.
    else => []
  }

  named.filter(number => number > month.size).map(number => "day {number}")
}

// These have to match a weekday too, so they go by the date that a lacking day would have been.
fn Days.loses(self, month: [time.Date], number: Int) -> Bool {
  would_be = month[0].day_number() + number - 1
  weekday = time.Date.from_day_number(would_be).weekday()
  is_named = match self {
    :end_at_weekend => number >= 30 and weekday > friday
    :odd_weekends => number % 2 == 1 and weekday > friday
    else => weekday == wednesday
  }

  number > month.size
    and is_named
    and not any day in would_be - 7..=would_be { @includes(time.Date.from_day_number(day)) }
}

fn dates_in_month(day: time.Date) -> List<time.Date> {
  List
    .filled_by(31, index => index + 1)
    .filter_map(number => time.Date.of(day.year, day.month, number))
}

fn date_at(wall_time: Int) -> time.Date { time.date(Moment.from_seconds(wall_time * 60)) }

// A change comes at this hour of one of the days from before the period to after it.
type Hour = Int where 0 <= it <= 3
type Day = Int where -1 <= it <= 2
data ModelChange { shift: Shift, day: Day, hour: Hour }
data ModelZone { place: Place, changes: [ModelChange?; 3] }

type Need = uses | shares

data ModelJob {
  times: Times,
  days: Days?,  // With none, it's due every day.
  is_in_second_zone: Bool,
  one_duration: Minutes,
  other_duration: Minutes,
  needs: [Need?; 2],  // How it needs each of two resources, if at all.
  is_late_if_skipped: Bool,
  is_once_if_repeated: Bool,
  after_within: [Minutes?; 2],  // The age in its line for the next job, and for the one after that.
}

type ModelLimit = Int where 1 <= it <= 4

// The clocks are watched for long enough to see any run that bears on the period.
const watched_before = 5 * 1440
const watched_after = 3 * 1440

// `shown` has what the clock showed in each minute that it was watched, and `changes` has each wall
// time at which it was changed, with its new offset.
data Watched { first_offset: Int, changes: List<(Int, Int)>, shown: List<Int> }

// Makes each change in turn when the clock comes to its time, if a file could have that offset.
fn ModelZone.watch(self, period_start: Int) -> Watched {
  var watched = Watched { first_offset: @place.offset, changes: [], shown: [] }
  var offset = @place.offset
  var waiting = @changes.filter_map(change => change).sorted_by(change => (change.day, change.hour))
  for instant in period_start - watched_before..period_start + period_minutes + watched_after {
    if waiting.first() is some(ModelChange { shift, day, hour })
        and instant + offset == period_start + day * 1440 + hour * 60 {
      if (offset + shift.minutes).abs() < 1440 {
        watched.changes.push((instant + offset, offset + shift.minutes))
        offset += shift.minutes
      }

      waiting.remove(0)
    }

    watched.shown.push(instant + offset)
  }

  watched
}

fn ModelJob.is_due(self, wall_time: Int) -> Bool {
  @times.includes(wall_time % 1440)
    and (@days.map(days => days.includes(date_at(wall_time))) else true)
}

fn ModelJob.zone(self) -> Int {
  if @is_in_second_zone { 1 } else { 0 }
}

fn ModelJob.shortest(self) -> Int { min(@one_duration.count, @other_duration.count) }
fn ModelJob.longest(self) -> Int { max(@one_duration.count, @other_duration.count) }

fn ModelJob.keeps_out(self, other: ModelJob) -> Bool {
  [0, 1].any(resource => @needs[resource] is some(:uses) and other.needs[resource] is not none)
}

fn offset_text(minutes: Int) -> Text {
  "{if minutes < 0 { "-" } else { "+" }}{(minutes.abs() / 60).zero_pad(2)}:{(minutes.abs() % 60).zero_pad(2)}"
}

// `paused` says which of the jobs are.
fn file_text(zones: [Watched], jobs: [ModelJob], limits: [ModelLimit?], paused: [Bool]) -> Text {
  var text = "year 2027\n"
  for resource, limit in limits {
    if limit is some(most) and jobs.any(job => job.needs[resource] is some(:shares)) {
      text.add("resource r{resource}\nlimit {most}\n")
    }
  }

  for index, zone in zones {
    text.add("zone z{index}\noffset {offset_text(zone.first_offset)}\n")
    for (when, offset) in zone.changes {
      text.add("change {date_at(when)} 0{when % 1440 / 60}:00 to {offset_text(offset)}\n")
    }
  }

  for index, job in jobs {
    text.add(
      "job j{index}\nat {job.times.fields} {job.days?.fields else "* * *"}\nin z{job.zone()}\n"
    )
    text.add("takes {job.shortest()}m to {job.longest()}m\n")
    for resource, need in job.needs {
      if need is some(how) { text.add("{how.name} r{resource}\n") }
    }

    if paused[index] { text.add("paused\n") }
    if job.is_late_if_skipped { text.add("if-skipped late\n") }
    if job.is_once_if_repeated { text.add("if-repeated once\n") }
    for line, within in job.after_within {
      if within is some(age) {
        text.add("after j{(index + 1 + line) % jobs.size} within {age.count}m\n")
      }
    }
  }

  text
}

// A run is checked if its clock has reached the period, and hasn't yet passed it.
data Run { start: Int, is_checked: Bool }

// `other_start` is the run that the report names beside the first occurrence. Over a limit,
// `held_by` has a job's number for each place that it holds then.
data ModelTally { count: Int, first: Int, other_start: Int? = none, held_by: List<Int> = [] }

// The tally of each cause and certainty.
type Tallies = Map<Text, ModelTally>

fn note(
  edit tallies: Tallies,
  key: Text,
  when: Int,
  other_start: Int? = none,
  held_by: List<Int> = [],
) {
  edit tally =
    tallies.get_or_insert(key, ModelTally { count: 0, first: when, other_start, held_by })
  tally.count += 1
  if when < tally.first {
    tally = ModelTally { count: tally.count, first: when, other_start, held_by }
  }
}

fn watch_job(
  edit tallies: Tallies,
  index: Int,
  job: ModelJob,
  zone: Watched,
  period_start: Int,
) -> List<Run> {
  period_end = period_start + period_minutes
  var runs = List<Run>(), showings = Map<Int, Int>(), latest = zone.shown[0] - 1
  for minute, shown in zone.shown {
    var does_start = false
    if job.is_due(shown) {
      showings.increment(shown)
      does_start = showings[shown] == 1 or not job.is_once_if_repeated
      if showings[shown] == 2 and period_start <= shown < period_end {
        note(edit tallies, "{index} repeated", shown)
      }
    }

    // A time that's jumped over isn't skipped if a later change brings it back.
    for passed in latest + 1..shown {
      if not job.is_due(passed) or zone.shown.has(passed) { continue }
      if period_start <= passed < period_end { note(edit tallies, "{index} skipped", passed) }
      if job.is_late_if_skipped { does_start = true }
    }

    latest = max(latest, shown)
    if does_start {
      runs.push(Run {
        start: period_start - watched_before + minute,
        is_checked: period_start <= latest < period_end,
      })
    }
  }

  runs
}

// A month is judged on its last day, and each of a missing day's runs counts.
fn note_missing_days(edit tallies: Tallies, index: Int, job: ModelJob, period_start: Int) {
  days = job.days else return
  for day in [date_at(period_start), date_at(period_start + 1440)] {
    month = dates_in_month(day)
    if month.last() != day { continue }
    for name in days.missing_from(month) {
      for _ in 0..job.times.per_day { note(edit tallies, "{index} {name}", month[0].day_number()) }
    }
  }
}

// Notes `run` if one of `others` is going when it starts, and began at least `lead` minutes
// earlier.
fn note_if_running(
  edit tallies: Tallies,
  key: Text,
  run: Run,
  others: [Run],
  other: ModelJob,
  lead: Int,
) {
  begun = others.map(each => each.start).filter(start => start + lead <= run.start)
  if begun.any(start => run.start < start + other.shortest()) {
    note(edit tallies, "{key} certain", run.start, begun.max())
  } else if begun.any(start => run.start < start + other.longest()) {
    note(edit tallies, "{key} possible", run.start, begun.max())
  }
}

// Has a job's number for each place that it holds at `now`, if each of its runs takes `minutes`.
fn holders(
  jobs: [ModelJob],
  runs: [List<Run>],
  resource: Int,
  now: Int,
  minutes: fn(ModelJob) -> Int,
) -> List<Int> {
  var found = List<Int>()
  for index, job in jobs {
    if job.needs[resource] is not some(:shares) { continue }
    for run in runs[index] {
      if run.start <= now < run.start + minutes(job) { found.push(index) }
    }
  }

  found
}

// The certain and possible peaks of each resource that's shared.
type Peaks = Map<Text, (Int, Int)>

fn watch_places(
  edit tallies: Tallies,
  jobs: [ModelJob],
  runs: [List<Run>],
  limits: [ModelLimit?],
) -> Peaks {
  var peaks = Peaks()
  for index, job in jobs {
    for resource, need in job.needs {
      if need is not some(:shares) { continue }
      edit peak = peaks.get_or_insert("r{resource}", (0, 0))
      for run in runs[index].filter(each => each.is_checked) {
        certain = holders(jobs, runs, resource, run.start, each => each.shortest())
        possible = holders(jobs, runs, resource, run.start, each => each.longest())
        peak = (max(peak.0, certain.size), max(peak.1, possible.size))
        limit = limits[resource] else continue
        key = "{index} r{resource} over {limit}"
        if certain.size > limit {
          note(edit tallies, "{key} certain", run.start, held_by: certain)
        } else if possible.size > limit {
          note(edit tallies, "{key} possible", run.start, held_by: possible)
        }
      }
    }
  }

  peaks
}

// Returns the tallies, each job's number of runs and the peaks.
fn model(
  zones: [Watched],
  written: [ModelJob],
  limits: [ModelLimit?],
  paused: [Bool],
  period_start: Int,
) -> (Tallies, List<Int>, Peaks) {
  var tallies = Tallies(), runs = List<List<Run>>(), jobs = copy written
  for index, job in written {
    // A paused job is never due, and neither uses nor shares anything.
    if paused[index] {
      runs.push([])
      jobs[index].needs = [none, none]
      continue
    }

    runs.push(watch_job(edit tallies, index, job, zones[job.zone()], period_start))
    note_missing_days(edit tallies, index, job, period_start)
  }

  for a, job in jobs {
    for b, other in jobs {
      does_clash = a != b and (job.keeps_out(other) or other.keeps_out(job))
      for run in runs[a] {
        twin = runs[b].first_where(each => each.start == run.start)
        if does_clash and a < b and twin is some(same) and (run.is_checked or same.is_checked) {
          note(edit tallies, "{a} {b} together certain", run.start, run.start)
        }

        if not run.is_checked { continue }
        if a == b or does_clash {
          note_if_running(edit tallies, "{a} {b} overlap", run, runs[b], other, 1)
        }

        if a != b and job.after_within[(b - a - 1).floor_mod(jobs.size)] is some(age) {
          if runs[b].any(each => 0 <= run.start - each.start <= age.count) {
            note_if_running(edit tallies, "{a} {b} unfinished", run, runs[b], other, 0)
          } else {
            next = runs[b].first_where(each => 0 < each.start - run.start <= 1440)
            note(edit tallies, "{a} {b} missing {age.count} certain", run.start, next?.start)
          }
        }
      }
    }
  }

  peaks = watch_places(edit tallies, jobs, runs, limits)
  (tallies, runs.map(own => own.count(run => run.is_checked)), peaks)
}

fn tally_of(tally: Tally<clashes.OtherStart>) -> ModelTally {
  ModelTally { count: tally.count, first: tally.first, other_start: tally.detail }
}

fn holding_of(tally: Tally<Holders>) -> ModelTally {
  held_by = tally.detail.flat_map(holder => List.filled(holder.runs, Int(holder.job)))
  ModelTally { count: tally.count, first: tally.first, held_by }
}

// Fails if a cause is listed twice.
fn tallies_of(found: Findings) -> Tallies {
  var entries = List<(Text, ModelTally)>()
  for each in found.irregularities {
    (cause, first) = match each.cause {
      :skipped_time(due) => ("skipped", due)
      :repeated_time(due) => ("repeated", due)
      :missing_day(:numbered(number), month) => ("day {number}", month.first_day().day_number())
      :missing_day(:fifth(weekday), month) => ("fifth {weekday}", month.first_day().day_number())
    }

    entries.push(("{Int(each.job)} {cause}", ModelTally { count: each.count, first }))
  }

  for clash in found.overlaps + found.early_starts {
    cause = match clash.cause {
      :overlaps_itself | :starts_during => "overlap"
      :starts_together => "together"
      :input_missing(within) => "missing {within}"
      :input_unfinished => "unfinished"
    }

    key = "{Int(clash.job)} {Int(clash.other)} {cause}"
    if clash.tallies.certain is some(tally) { entries.push(("{key} certain", tally_of(tally))) }

    if clash.tallies.possible is some(tally) { entries.push(("{key} possible", tally_of(tally))) }
  }

  for overload in found.overloads {
    key = "{Int(overload.job)} {overload.resource} over {overload.limit}"
    if overload.tallies.certain is some(tally) {
      entries.push(("{key} certain", holding_of(tally)))
    }

    if overload.tallies.possible is some(tally) {
      entries.push(("{key} possible", holding_of(tally)))
    }
  }

  tallies = Map.of_pairs(entries)
  expect tallies.size == entries.size
  tallies
}

fn expect_agreement(
  season: Season,
  zones: [ModelZone],
  jobs: [ModelJob],
  limits: [ModelLimit?],
  paused: [Bool],
) {
  watched = zones.map(zone => zone.watch(season.start()))
  var schedule = plan_file.parse(file_text(watched, jobs, limits, paused))
  schedule.period = Period { first: date(season.first_day), last: date_at(season.start() + 1440) }
  found = find(schedule)
  peaks = Map.of(found.peaks, peak => (peak.resource, (peak.certain, peak.possible)))
  expect (tallies_of(found), found.run_counts.items, peaks)
    == model(watched, jobs, limits, paused, season.start())
}

test "agrees with a minute-by-minute model" (
  season: Season,
  zones: [ModelZone; 2],
  jobs: [ModelJob; 3],
  limits: [ModelLimit?; 2],
) {
  expect_agreement(season, zones, jobs, limits, [false; 3])
}

// This is a test of its own, so that the one above always has three jobs that run.
test "agrees with the model when any of the jobs are paused" (
  season: Season,
  zones: [ModelZone; 2],
  jobs: [ModelJob; 3],
  limits: [ModelLimit?; 2],
  paused: [Bool; 3],
) {
  expect_agreement(season, zones, jobs, limits, paused)
}

// Compares the findings with a model that watches each zone's clock minute by minute, and tries
// every pair of runs. To keep that quick, the period is two days and not a year.
import time
import ./helpers { at, date }
import ./plan { Period }
import ./plan_file

table Place | offset: Int {
  west      | -660
  middle    | 0
  east      | 825
}

table Shift    | minutes: Int {
  forward      | 60
  back         | -60
  half_forward | 30
  far_back     | -180
}

table Minutes | count: Int {
  one         | 1
  half_hour   | 30
  hour        | 60
  over_hour   | 61
  three_hours | 180
  day         | 1440
}

table Due     | expression: Str {
  hourly      | "0 * * * *"
  small_hours | "0,30 0-2 * * *"
  one_thirty  | "30 1 * * *"
  late        | "45 23 * * *"
}

fn Due.includes(self, wall_time: Int) -> Bool {
  minute = wall_time % 1440
  match self {
    :hourly => minute % 60 == 0
    :small_hours => minute % 30 == 0 and minute < 180
    :one_thirty => minute == 90
    :late => minute == 1425
  }
}

// The zone changes once, at this hour of one of the days from before the period to after it.
type Hour = Int where 0 <= it <= 3
type Day = Int where -1 <= it <= 2
data ModelZone { place: Place, shift: Shift, day: Day, hour: Hour }

data ModelJob {
  due: Due,
  is_in_second_zone: Bool,
  one_duration: Minutes,
  other_duration: Minutes,
  uses_db: Bool,
  is_late_if_skipped: Bool,
  is_once_if_repeated: Bool,
  after_next_job_within: Minutes?,
}

const period_start = at("2027-06-01 00:00")
const period_end = at("2027-06-03 00:00")

fn ModelZone.change_wall_time(self) -> Int { period_start + @day * 1440 + @hour * 60 }

fn ModelZone.clock_shows(self, instant: Int) -> Int {
  unchanged = instant + @place.offset
  if unchanged < @change_wall_time() { unchanged } else { unchanged + @shift.minutes }
}

fn ModelJob.shortest(self) -> Int { min(@one_duration.count, @other_duration.count) }
fn ModelJob.longest(self) -> Int { max(@one_duration.count, @other_duration.count) }

fn offset_text(minutes: Int) -> Text {
  "{if minutes < 0 { "-" } else { "+" }}{(minutes.abs() / 60).zero_pad(2)}:{(minutes.abs() % 60).zero_pad(2)}"
}

fn file_text(zones: [ModelZone], jobs: [ModelJob]) -> Text {
  var text = "year 2027\n"
  for index, zone in zones {
    change_date = time.date(Moment.from_seconds(zone.change_wall_time() * 60))
    text.add("zone z{index}\noffset {offset_text(zone.place.offset)}\n")
    text.add(
      "change {change_date} 0{zone.hour}:00 to {offset_text(zone.place.offset + zone.shift.minutes)}\n"
    )
  }

  for index, job in jobs {
    text.add(
      "job j{index}\nat {job.due.expression}\nin z{if job.is_in_second_zone { 1 } else { 0 }}\n"
    )
    text.add("takes {job.shortest()}m to {job.longest()}m\n")
    if job.uses_db { text.add("uses db\n") }
    if job.is_late_if_skipped { text.add("if-skipped late\n") }
    if job.is_once_if_repeated { text.add("if-repeated once\n") }
    if job.after_next_job_within is some(age) {
      text.add("after j{(index + 1) % jobs.size} within {age.count}m\n")
    }
  }

  text
}

// A run is checked if its clock has reached the period, and hasn't yet passed it.
data Run { start: Int, is_checked: Bool }

// Each cause and certainty, with its count and its first occurrence.
type Tallies = Map<Text, (Int, Int)>

fn note(edit tallies: Tallies, key: Text, when: Int) {
  (count, first) = tallies.get(key) else (0, when)
  tallies[key] = (count + 1, min(first, when))
}

fn watch_clock(edit tallies: Tallies, index: Int, job: ModelJob, zone: ModelZone) -> List<Run> {
  begin = period_start - 3 * 1440
  var runs = List<Run>(), latest = zone.clock_shows(begin - 1)
  for instant in begin..period_end + 2 * 1440 {
    shown = zone.clock_shows(instant)
    var does_start = job.due.includes(shown)
    for skipped in latest + 1..shown {
      if not job.due.includes(skipped) { continue }
      if period_start <= skipped < period_end { note(edit tallies, "{index} skipped", skipped) }
      if job.is_late_if_skipped { does_start = true }
    }

    if does_start and shown <= latest {
      if period_start <= shown < period_end { note(edit tallies, "{index} repeated", shown) }
      does_start = not job.is_once_if_repeated
    }

    latest = max(latest, shown)
    if does_start {
      runs.push(Run { start: instant, is_checked: period_start <= latest < period_end })
    }
  }

  runs
}

// Notes `run` if one of `others` is going when it starts, and began at least `lead` minutes
// earlier.
fn note_if_running(
  edit tallies: Tallies,
  key: Text,
  run: Run,
  others: [Run],
  other: ModelJob,
  lead: Int,
) {
  if others.any(each => each.start + lead <= run.start < each.start + other.shortest()) {
    note(edit tallies, "{key} certain", run.start)
  } else if others.any(each => each.start + lead <= run.start < each.start + other.longest()) {
    note(edit tallies, "{key} possible", run.start)
  }
}

fn model(zones: [ModelZone], jobs: [ModelJob]) -> Tallies {
  var tallies = Tallies(), runs = List<List<Run>>()
  for index, job in jobs {
    runs.push(
      watch_clock(edit tallies, index, job, zones[if job.is_in_second_zone { 1 } else { 0 }])
    )
  }

  for a, job in jobs {
    for b, other in jobs {
      does_share = a != b and job.uses_db and other.uses_db
      for run in runs[a] {
        twin = runs[b].first_where(each => each.start == run.start)
        if does_share and a < b and twin is some(same) and (run.is_checked or same.is_checked) {
          note(edit tallies, "{a} {b} together certain", run.start)
        }

        if not run.is_checked { continue }
        if a == b or does_share {
          note_if_running(edit tallies, "{a} {b} overlap", run, runs[b], other, 1)
        }

        if b == (a + 1) % jobs.size and job.after_next_job_within is some(age) {
          if runs[b].any(each => 0 <= run.start - each.start <= age.count) {
            note_if_running(edit tallies, "{a} {b} unfinished", run, runs[b], other, 0)
          } else {
            note(edit tallies, "{a} {b} missing certain", run.start)
          }
        }
      }
    }
  }

  tallies
}

// Fails if a cause is listed twice.
fn tallies_of(found: Findings) -> Tallies {
  var entries = List<(Text, (Int, Int))>()
  for each in found.irregularities {
    entries.push(match each.cause {
      :skipped_time(first) => ("{Int(each.job)} skipped", (each.count, first))
      :repeated_time(first) => ("{Int(each.job)} repeated", (each.count, first))
      :missing_day(_, _) => panic("no expression here names a day")
    })
  }

  for clash in found.overlaps + found.early_starts {
    cause = match clash.cause {
      :overlaps_itself | :starts_during => "overlap"
      :starts_together => "together"
      :input_missing(_) => "missing"
      :input_unfinished => "unfinished"
    }

    key = "{Int(clash.job)} {Int(clash.other)} {cause}"
    if clash.certain is some(tally) {
      entries.push(("{key} certain", (tally.count, tally.first.start)))
    }

    if clash.possible is some(tally) {
      entries.push(("{key} possible", (tally.count, tally.first.start)))
    }
  }

  tallies = Map.of_pairs(entries)
  expect tallies.size == entries.size
  tallies
}

test "agrees with a minute-by-minute model" (zones: [ModelZone; 2], jobs: [ModelJob; 3]) {
  var schedule = plan_file.parse(file_text(zones, jobs))
  schedule.period = Period { first: date("2027-06-01"), last: date("2027-06-02") }
  expect tallies_of(find(schedule)) == model(zones, jobs)
}

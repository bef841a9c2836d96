// Compares the findings with a model that watches each zone's clock minute by minute, and tries
// every pair of runs. To keep that quick, the period is two days and not a year.
import time
import ./helpers { at, date }
import ./plan { Period }
import ./plan_file

table Place | offset: Int {
  west      | -660
  middle    | 0
  east      | 825
  far_west  | -1439
  far_east  | 1439
}

table Shift    | minutes: Int {
  forward      | 60
  back         | -60
  half_forward | 30
  far_back     | -180
  day_forward  | 1440
  day_back     | -1440
}

table Minutes | count: Int {
  one         | 1
  half_hour   | 30
  hour        | 60
  over_hour   | 61
  three_hours | 180
  day         | 1440
  three_days  | 4320
}

table Due     | expression: Str {
  hourly      | "0 * * * *"
  small_hours | "0,30 0-2 * * *"
  one_thirty  | "30 1 * * *"
  late        | "45 23 * * *"
}

fn Due.includes(self, wall_time: Int) -> Bool {
  minute = wall_time % 1440
  match self {
    :hourly => minute % 60 == 0
    :small_hours => minute % 30 == 0 and minute < 180
    :one_thirty => minute == 90
    :late => minute == 1425
  }
}

// A change comes at this hour of one of the days from before the period to after it.
type Hour = Int where 0 <= it <= 3
type Day = Int where -1 <= it <= 2
data ModelChange { shift: Shift, day: Day, hour: Hour }
data ModelZone { place: Place, changes: [ModelChange?; 3] }

data ModelJob {
  due: Due,
  is_in_second_zone: Bool,
  one_duration: Minutes,
  other_duration: Minutes,
  uses: [Bool; 2],  // Whether it uses each of two resources.
  is_late_if_skipped: Bool,
  is_once_if_repeated: Bool,
  after_within: [Minutes?; 2],  // The age in its line for the next job, and for the one after that.
}

const period_start = at("2027-06-01 00:00")
const period_end = at("2027-06-03 00:00")

// The clocks are watched for long enough to see any run that bears on the period.
const watch_start = period_start - 5 * 1440
const watch_end = period_end + 3 * 1440

// `shown` has what the clock showed in each minute from `watch_start`, and `changes` has each wall
// time at which it was changed, with its new offset.
data Watched { first_offset: Int, changes: List<(Int, Int)>, shown: List<Int> }

// Makes each change in turn when the clock comes to its time, if a file could have that offset.
fn ModelZone.watch(self) -> Watched {
  var watched = Watched { first_offset: @place.offset, changes: [], shown: [] }
  var offset = @place.offset
  var waiting = @changes.filter_map(change => change).sorted_by(change => (change.day, change.hour))
  for instant in watch_start..watch_end {
    if waiting.first() is some(ModelChange { shift, day, hour })
        and instant + offset == period_start + day * 1440 + hour * 60 {
      if (offset + shift.minutes).abs() < 1440 {
        watched.changes.push((instant + offset, offset + shift.minutes))
        offset += shift.minutes
      }

      waiting.remove(0)
    }

    watched.shown.push(instant + offset)
  }

  watched
}

fn ModelJob.zone(self) -> Int {
  if @is_in_second_zone { 1 } else { 0 }
}

fn ModelJob.shortest(self) -> Int { min(@one_duration.count, @other_duration.count) }
fn ModelJob.longest(self) -> Int { max(@one_duration.count, @other_duration.count) }

fn offset_text(minutes: Int) -> Text {
  "{if minutes < 0 { "-" } else { "+" }}{(minutes.abs() / 60).zero_pad(2)}:{(minutes.abs() % 60).zero_pad(2)}"
}

fn file_text(zones: [Watched], jobs: [ModelJob]) -> Text {
  var text = "year 2027\n"
  for index, zone in zones {
    text.add("zone z{index}\noffset {offset_text(zone.first_offset)}\n")
    for (when, offset) in zone.changes {
      change_date = time.date(Moment.from_seconds(when * 60))
      text.add("change {change_date} 0{when % 1440 / 60}:00 to {offset_text(offset)}\n")
    }
  }

  for index, job in jobs {
    text.add("job j{index}\nat {job.due.expression}\nin z{job.zone()}\n")
    text.add("takes {job.shortest()}m to {job.longest()}m\n")
    for resource, is_used in job.uses {
      if is_used { text.add("uses r{resource}\n") }
    }

    if job.is_late_if_skipped { text.add("if-skipped late\n") }
    if job.is_once_if_repeated { text.add("if-repeated once\n") }
    for line, within in job.after_within {
      if within is some(age) {
        text.add("after j{(index + 1 + line) % jobs.size} within {age.count}m\n")
      }
    }
  }

  text
}

// A run is checked if its clock has reached the period, and hasn't yet passed it.
data Run { start: Int, is_checked: Bool }

// `other_start` is the run that the report names beside the first occurrence.
data ModelTally { count: Int, first: Int, other_start: Int? = none }

// The tally of each cause and certainty.
type Tallies = Map<Text, ModelTally>

fn note(edit tallies: Tallies, key: Text, when: Int, other_start: Int? = none) {
  edit tally = tallies.get_or_insert(key, ModelTally { count: 0, first: when, other_start })
  tally.count += 1
  if when < tally.first {
    tally = ModelTally { count: tally.count, first: when, other_start }
  }
}

fn watch_job(edit tallies: Tallies, index: Int, job: ModelJob, zone: Watched) -> List<Run> {
  var runs = List<Run>(), showings = Map<Int, Int>(), latest = zone.shown[0] - 1
  for minute, shown in zone.shown {
    var does_start = false
    if job.due.includes(shown) {
      showings.increment(shown)
      does_start = showings[shown] == 1 or not job.is_once_if_repeated
      if showings[shown] == 2 and period_start <= shown < period_end {
        note(edit tallies, "{index} repeated", shown)
      }
    }

    // A time that's jumped over isn't skipped if a later change brings it back.
    for passed in latest + 1..shown {
      if not job.due.includes(passed) or zone.shown.has(passed) { continue }
      if period_start <= passed < period_end { note(edit tallies, "{index} skipped", passed) }
      if job.is_late_if_skipped { does_start = true }
    }

    latest = max(latest, shown)
    if does_start {
      runs.push(Run {
        start: watch_start + minute,
        is_checked: period_start <= latest < period_end,
      })
    }
  }

  runs
}

// Notes `run` if one of `others` is going when it starts, and began at least `lead` minutes
// earlier.
fn note_if_running(
  edit tallies: Tallies,
  key: Text,
  run: Run,
  others: [Run],
  other: ModelJob,
  lead: Int,
) {
  begun = others.map(each => each.start).filter(start => start + lead <= run.start)
  if begun.any(start => run.start < start + other.shortest()) {
    note(edit tallies, "{key} certain", run.start, begun.max())
  } else if begun.any(start => run.start < start + other.longest()) {
    note(edit tallies, "{key} possible", run.start, begun.max())
  }
}

// Returns the tallies, and each job's number of runs.
fn model(zones: [Watched], jobs: [ModelJob]) -> (Tallies, List<Int>) {
  var tallies = Tallies(), runs = List<List<Run>>()
  for index, job in jobs {
    runs.push(watch_job(edit tallies, index, job, zones[job.zone()]))
  }

  for a, job in jobs {
    for b, other in jobs {
      does_share = a != b and (job.uses[0] and other.uses[0] or job.uses[1] and other.uses[1])
      for run in runs[a] {
        twin = runs[b].first_where(each => each.start == run.start)
        if does_share and a < b and twin is some(same) and (run.is_checked or same.is_checked) {
          note(edit tallies, "{a} {b} together certain", run.start, run.start)
        }

        if not run.is_checked { continue }
        if a == b or does_share {
          note_if_running(edit tallies, "{a} {b} overlap", run, runs[b], other, 1)
        }

        if a != b and job.after_within[(b - a - 1).floor_mod(jobs.size)] is some(age) {
          if runs[b].any(each => 0 <= run.start - each.start <= age.count) {
            note_if_running(edit tallies, "{a} {b} unfinished", run, runs[b], other, 0)
          } else {
            next = runs[b].first_where(each => 0 < each.start - run.start <= 1440)
            note(edit tallies, "{a} {b} missing {age.count} certain", run.start, next?.start)
          }
        }
      }
    }
  }

  (tallies, runs.map(own => own.count(run => run.is_checked)))
}

fn tally_of(tally: clashes.Tally) -> ModelTally {
  ModelTally { count: tally.count, first: tally.first.start, other_start: tally.first.other_start }
}

// Fails if a cause is listed twice.
fn tallies_of(found: Findings) -> Tallies {
  var entries = List<(Text, ModelTally)>()
  for each in found.irregularities {
    entries.push(match each.cause {
      :skipped_time(first) => ("{Int(each.job)} skipped", ModelTally { count: each.count, first })
      :repeated_time(first) => ("{Int(each.job)} repeated", ModelTally { count: each.count, first })
      :missing_day(_, _) => panic("no expression here names a day")
    })
  }

  for clash in found.overlaps + found.early_starts {
    cause = match clash.cause {
      :overlaps_itself | :starts_during => "overlap"
      :starts_together => "together"
      :input_missing(within) => "missing {within}"
      :input_unfinished => "unfinished"
    }

    key = "{Int(clash.job)} {Int(clash.other)} {cause}"
    if clash.certain is some(tally) { entries.push(("{key} certain", tally_of(tally))) }

    if clash.possible is some(tally) { entries.push(("{key} possible", tally_of(tally))) }
  }

  tallies = Map.of_pairs(entries)
  expect tallies.size == entries.size
  tallies
}

test "agrees with a minute-by-minute model" (zones: [ModelZone; 2], jobs: [ModelJob; 3]) {
  watched = zones.map(zone => zone.watch())
  var schedule = plan_file.parse(file_text(watched, jobs))
  schedule.period = Period { first: date("2027-06-01"), last: date("2027-06-02") }
  found = find(schedule)
  expect (tallies_of(found), found.run_counts.items) == model(watched, jobs)
}

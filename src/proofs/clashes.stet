// The lemmas that connect the timetables' lists with what truth.stet says.
part of clashes

proof fn counts_agree(
  occurrences: [Occurrence],
  schedule: Plan,
  subject: Subject,
  certainty: Certainty,
) {
  require lists(occurrences, schedule, subject)
  claim occurrences.count(found => found.certainty == certainty)
    == truth.occurrences(schedule, subject, certainty).size

  same_members_sorted(
    occurrences.filter(found => found.certainty == certainty).map(found => found.start),
    truth.occurrences(schedule, subject, certainty),
    (a, b) => a < b,
  )
}

// A timetable's year is its job's, and within it the timetable has just the job's starts.
proof fn sees_the_year(timetables: Timetables, schedule: Plan, job: JobId) {
  require is_expansion(timetables, schedule), Int(job) < schedule.jobs.size

  spec own = timetables[job]
  claim every instant: Instant {
    truth.is_in_year(schedule, job, instant) == (own.year_start <= instant < own.year_end)
  }

  claim every instant: Instant {
    if own.year_start <= instant < own.year_end {
      own.starts.has(instant) == truth.starts_at(schedule, job, instant)
    }
  }

  claim own.year_start < clock.midnight(schedule.period.first) + clock.minutes_per_day
  claim own.year_end > clock.next_midnight(schedule.period.last) - clock.minutes_per_day

  clock.reached_within_a_day(
    schedule.zone_of(job),
    own.year_start,
    clock.midnight(schedule.period.first),
  )
}

// Around any run in `job`'s year, `other`'s timetable has all of its starts from `minutes` before
// to a day after.
proof fn sees_back(timetables: Timetables, schedule: Plan, job: JobId, other: JobId, minutes: Int) {
  require is_expansion(timetables, schedule),
    Int(job) < schedule.jobs.size,
    Int(other) < schedule.jobs.size
  require minutes <= schedule.jobs[other].takes.longest
    or schedule.jobs[job].after.any(line => minutes <= line.within)
  claim every start in timetables[other].starts { truth.starts_at(schedule, other, start) }
  claim every start: Instant, other_start: Instant {
    if truth.is_in_year(schedule, job, start)
        and start - minutes <= other_start <= start + clock.minutes_per_day
        and truth.starts_at(schedule, other, other_start) {
      timetables[other].starts.has(other_start)
    }
  }
}

proof fn next_input_is_real(
  timetables: Timetables,
  schedule: Plan,
  subject: Subject,
  found: Occurrence,
) {
  require is_expansion(timetables, schedule), subject.cause is :input_missing(_)
  require Int(subject.job) < schedule.jobs.size, Int(subject.other) < schedule.jobs.size
  require truth.is_in_year(schedule, subject.job, found.start)
  require not truth.starts_at(schedule, subject.other, found.start)
  require readiness.is_next_input(found.other_start, found.start, timetables[subject.other].starts)
  claim truth.names_right_run(schedule, subject, found)

  sees_back(timetables, schedule, subject.job, subject.other, 0)
}

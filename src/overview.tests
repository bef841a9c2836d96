import ./helpers { plan_with, plan_with_change_at_edge }
import ./irregular

fn says_no_change(schedule: Plan) -> Bool {
  write(schedule, SideTable<JobId, Int>.filled_by(schedule.jobs, _ => 1))
    .contains("none of Z's clock changes is in this year")
}

test "a change that skips the year's last hour is in the year" {
  expect not says_no_change(
    plan_with(
      "zone Z; offset +00:00; change 2027-12-31 23:00 to +01:00; job a; at @hourly; in Z; takes 1m"
    )
  )
}

test "a change is in the year just if it skips or repeats one of the year's hours" {
  schedule = plan_with_change_at_edge()
  expect says_no_change(schedule) == irregular.find(schedule).is_empty()
}

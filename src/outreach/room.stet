// The check that a start, or the steps that come back with a reply, will fit.
part of outreach

// Refuses unless `count` more prospects fit, each with a step on `days`.
fn check_room(plan: Plan, days: [Workday], count: Int) {
  claim if count >= 1 {
    fails == any day in days { plan.workload.overfills(day, days, count) }
  }

  claim succeeds == every day: Workday {
    added = count * days.count(it => it == day)
    added <= 0 or plan.workload.load(day) + added <= plan.workload.limit
  }

  room = plan.workload.room(days, plan.today.workday)
  if count <= room.count { return }

  date = dates.long(plan.calendar.date(room.limiting_day))
  load = "It has {plan.workload.load(room.limiting_day)} of {plan.workload.limit} steps planned."
  fail calls.invalid(match room.count {
    0 => "There's no room on {date}. {load}"
    else => "Nobody was started, since {date} has room for only {room.count} more. {load}"
  })
}

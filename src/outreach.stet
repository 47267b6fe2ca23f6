// What a rep does with their prospects, from the start of a pattern to its end.
import calls { Seen }
import server/backend { Now, User }
import ../share/dates
import ./access
import ./calendar { Workday }
import ./patterns { ListedPattern }
import ./plan { Plan }
import ./state { State }

// Starts all of these prospects today, or none of them. The room that the page showed may be out of
// date, so it's worked out again here.
// allow(mass-assignment): The pattern is only compared.
export mutation start(
  user: User,
  edit db: State,
  now: Now,
  ids: List<Text>,
  seen: Seen<ListedPattern>,
) {
  plan = access.own_desk(db, user).plan(db, now)
  pattern = patterns.as_seen(db, seen)
  for id in ids {
    name = access.own_prospect(db, user, id).details.name
    if db.runs.has((user.id, id)) { fail calls.invalid("{name} has already been started.") }
    db.runs.insert((user.id, id), plan.new_run(pattern))
  }

  // `plan` is from before those rows were added, and a refusal undoes them.
  check_room(plan, plan.landing_days(pattern), ids.size)
}

// Refuses unless `count` more prospects fit, each with a step on `days`.
fn check_room(plan: Plan, days: [Workday], count: Int) {
  room = plan.workload.room(days, plan.today.workday)
  if count <= room.count { return }

  day = dates.long(plan.calendar.date(room.limiting_day))
  load = "It has {plan.workload.load(room.limiting_day)} of {plan.workload.limit} steps planned."
  fail calls.invalid(match room.count {
    0 => "There's no room on {day}. {load}"
    else => "Nobody was started, since {day} has room for only {room.count} more. {load}"
  })
}

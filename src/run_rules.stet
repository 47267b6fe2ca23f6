// The longer tests in `State.rules`, which are about what a change may do to a rep's runs.
import ./plan { Plan }
import ./run { Day, Run }
import ./state { State }

// This doesn't ask what kind of change it was, so it covers a start, a reply that's taken back, and
// whatever is added later. A day can still go over the limit with no change to a run, when time
// makes a step late or a lead lowers the limit.
pub fn overfills_no_day(before: State, after: State, rep_id: Str, now: Moment) -> Bool {
  (old_plan, plan) = (Plan(before, rep_id, now), Plan(after, rep_id, now))
  for day in plan.today.workday..=plan.last_day() {
    if plan.workload.load(day) > max(plan.workload.limit, old_plan.workload.load(day)) {
      return false
    }
  }

  true
}

pub fn keeps_its_start(old_run: Run?, new_run: Run?, today: Day) -> Bool {
  run = new_run else return true
  was = old_run else return run.start == today and run.ticks.is_empty()
  run.start == was.start and run.steps == was.steps
}

pub fn has_honest_ticks(was: Run, run: Run, today: Day) -> Bool {
  if run.ticks.size > was.ticks.size {
    next = was.next_step() else return false
    return was.due(next) <= today.workday and run.ticks == was.ticks + [today]
  }

  kept = run.ticks.size
  run.ticks == was.ticks[..kept] and was.ticks[kept..].all(tick => tick.workday == today.workday)
}

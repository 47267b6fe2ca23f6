// The part of `State.rules` that says how a plan may change. Each mutation checks these first, and
// explains its refusal. Stating them here covers any mutation that's added later.
import time { Date }
import server/saved_state { Tx }
import ./calendar { Calendar, Workday }
import ./callback { Callback }
import ./plan { Plan }
import ./run { Day, Run }
import ./state { Break, State }

// ## Days off

pub fn guard_breaks(before: State, after: State, edit tx: Tx) {
  today = after.date_at(tx.now)
  past_is_kept = after.breaks.all_changes(before.breaks, (_, old_break, new_break) => {
    part_so_far(old_break, today) == part_so_far(new_break, today)
  })

  kept_past = tx.keeps_rule("only future days off can change", past_is_kept)
  proved require kept_past
}

// The ends of the part of a break that isn't in the future, if there is one.
fn part_so_far(saved: Break?, today: Date) -> (Date, Date)? {
  Break { first, last, .. } = try saved
  if first > today { return none }
  (first, if last > today { today } else { last })
}

// ## Runs
// Another rule sees to it that the only runs which have changed are the user's own.

pub fn guard_room(before: State, after: State, edit tx: Tx, today: Day) {
  tx.guard_rule(
    "no work is added to a full day",
    overfills_no_day(before, after, tx.user_id, tx.now),
  )

  if not tx.skips_proof {
    proved require if before.has_no_early_tick() {
      adds_to_no_full_day(before, after, tx.user_id, today.workday)
    }
  }
}

// No day from today on has both gained work and ended over the rep's limit. A day can still go
// over with no change to a run, when time makes work late, a lead lowers the limit, or days off
// bring a callback and other work together.
pub spec fn adds_to_no_full_day(before: State, after: State, rep_id: Str, today: Workday) -> Bool {
  every day: Workday {
    if day >= today {
      after.load(rep_id, day, today) <= max(after.limit_of(rep_id), before.load(rep_id, day, today))
    }
  }
}

// The same rule as it's checked before each save, which can't afford to read every run.
fn overfills_no_day(before: State, after: State, rep_id: Str, now: Moment) -> Bool {
  (old_plan, plan) = (Plan(before, rep_id, now), Plan(after, rep_id, now))
  for day in plan.today.workday..=plan.workload.last_day(plan.today.workday) {
    if plan.workload.load(day) > max(plan.workload.limit, old_plan.workload.load(day)) {
      return false
    }
  }

  true
}

pub fn guard_starts(before: State, after: State, edit tx: Tx, today: Day) {
  starts_are_kept =
    after.runs.all_changes(before.runs, (_, was, run) => keeps_its_start(was, run, today))
  kept_starts = tx.keeps_rule("a run starts today, and keeps its steps", starts_are_kept)
  proved require kept_starts
}

fn keeps_its_start(old_run: Run?, new_run: Run?, today: Day) -> Bool {
  run = new_run else return true
  was = old_run else return run.start == today and run.ticks.is_empty()
  run.start == was.start and run.steps == was.steps
}

pub fn guard_late_replies(before: State, after: State, edit tx: Tx) {
  replies_follow_starts = after.runs.all_changes(before.runs, (key, was, run) => {
    (none, some(added)) = (was, run) else return true
    not added.is_late_reply() or before.tries.count_under(key) > 0
  })

  kept_replies = tx.keeps_rule("someone who was never started has no reply", replies_follow_starts)
  proved require kept_replies
}

pub fn guard_ticks(before: State, after: State, edit tx: Tx, today: Day) {
  ticks_are_honest =
    after.runs.all_changes(before.runs, (_, was, run) => has_honest_ticks(was, run, today))
  kept_ticks =
    tx.keeps_rule("a step is ticked once it's due, and undone only that day", ticks_are_honest)
  proved require kept_ticks
}

fn has_honest_ticks(old_run: Run?, new_run: Run?, today: Day) -> Bool {
  (some(was), some(run)) = (old_run, new_run) else return true
  if run.ticks.size > was.ticks.size {
    next = was.next_step() else return false
    return was.due(next) <= today.workday and run.ticks == was.ticks + [today]
  }

  kept = run.ticks.size
  run.ticks == was.ticks[..kept] and was.ticks[kept..].all(tick => tick.workday == today.workday)
}

pub fn guard_callbacks(before: State, after: State, edit tx: Tx, today: Day) {
  calendar = before.calendar_of(tx.user_id)
  promises_are_kept = after.runs.all_changes(before.runs, (_, was, run) => {
    run is none or keeps_promises(was?.callbacks else [], run?.callbacks else [], calendar, today)
  })

  kept_promises = tx.keeps_rule(
    "a callback is booked ahead, ticked once it's due, and then kept",
    promises_are_kept,
  )
  proved require kept_promises
}

// Only the latest callback changes, though the next may be booked along with that.
fn keeps_promises(was: [Callback], callbacks: [Callback], calendar: Calendar, today: Day) -> Bool {
  latest = max(0, was.size - 1)
  next = latest + 1

  // The list is shortest if the latest is canceled, and longest if the next is booked.
  latest <= callbacks.size <= next + 1
    and callbacks[..latest] == was[..latest]
    and may_become(was.get(latest), callbacks.get(latest), calendar, today)
    and may_become(none, callbacks.get(next), calendar, today)
}

// A callback is none before it's booked, and after it's canceled.
fn may_become(
  was: read Callback?,
  changed: read Callback?,
  calendar: Calendar,
  today: Day,
) -> Bool {
  callback = changed else return was?.tick is none
  if was?.promised != callback.promised {
    return was?.tick is none
      and callback.tick is none
      and calendar.works_on(callback.promised)
      and 0 <= time.days_between(today.date, callback.promised) <= 366
  }

  match (was?.tick, callback.tick) {
    (none, some(tick)) => tick == today and calendar.workday(callback.promised) <= today.workday
    (some(tick), none) => tick.workday == today.workday
    (old_tick, tick) => old_tick == tick
  }
}

// Otherwise starting over could lose a prospect their steps or callbacks, or a rep their ticks.
pub fn guard_removals(before: State, after: State, edit tx: Tx) {
  work_is_kept = after.runs.all_changes(before.runs, (key, was, run) => {
    (some(removed), none) = (was, run) else return true
    is_deleted = not after.prospects.has(key.1)
    is_tried_again = after.tries.count_under(key) > before.tries.count_under(key)
    may_be_undone(removed) or is_deleted or is_tried_again
  })

  kept_work = tx.keeps_rule(
    "a run goes only by a delete, by trying again, or by undoing a bare start or late reply",
    work_is_kept,
  )
  proved require kept_work
}

// A start or a late reply is bare if nothing has followed it.
fn may_be_undone(run: Run) -> Bool {
  is_bare_start = run.ticks.is_empty() and run.reply is none
  is_bare_late_reply = run.steps.is_empty() and run.callbacks.is_empty()
  is_bare_start or is_bare_late_reply
}

// ## Earlier tries

pub fn guard_tries(before: State, after: State, edit tx: Tx) {
  tries_were_runs = after.tries.all_changes(before.tries, (key, was, run) => {
    (none, some(added)) = (was, run) else return true
    run_key = (key.0, key.1)
    added.reply is none
      and added.ticks.size == added.steps.size
      and before.runs.get(run_key) == added
      and not after.runs.has(run_key)
      and after.tries.count_under(run_key) == before.tries.count_under(run_key) + 1
  })

  kept_runs = tx.keeps_rule("only a run with no reply becomes an earlier try", tries_were_runs)
  proved require kept_runs

  tries_are_kept = after.tries.all_changes(before.tries, (key, was, run) => {
    was is none or (run is none and not after.prospects.has(key.1))
  })

  kept_tries =
    tx.keeps_rule("an earlier try never changes, and goes only with its prospect", tries_are_kept)
  proved require kept_tries
}

// What a rep does with their prospects, from the start of a pattern to its end.
import calls { Seen }
import time { Date }
import server/backend { Now, Tx, User }
import server/private_rows { Private }
import ../share/booking { Booking }
import ../share/dates
import ../share/details { Notes }
import ../share/outcome { Outcome }
import ../share/pattern { StepIndex }
import ./access
import ./calendar { Workday }
import ./callbacks
import ./current_try { CurrentTry, check_as_seen, run_as_seen }
import ./patterns { ListedPattern }
import ./plan { Plan }
import ./plan_rules { adds_to_no_full_day }
import ./prospect_rules { has_same_people }
import ./run { Day, Reply, Run, TickRefusal }
import ./state { Prospect, State, TryKey }

// Starts all of these prospects today, or none of them. The room that the page showed may be out of
// date, so it's worked out again here.
// allow(mass-assignment): The pattern is only compared.
export mutation start(
  user: User,
  edit db: State,
  now: Now,
  ids: List<Text>,
  seen: Seen<ListedPattern>,
) {
  spec was = old db
  spec today = was.today_for(user.id, now)
  spec shown = seen.value.pattern

  // A fair request is refused only for lack of room.
  claim succeeds
    == (is_fair_start(was, user, ids, seen)
      and was.has_room(user.id, shown, ids.size, today.workday))
  claim if succeeds {
    has_started(was, db, user.id, ids, Run {
      pattern_name: shown.name,
      steps: shown.steps,
      start: today,
    })
  }

  claim if succeeds { adds_to_no_full_day(was, db, user.id, today.workday) }

  plan = access.own_desk(db, user).plan(db, now)
  pattern = patterns.as_seen(db, seen)
  run = plan.new_run(pattern)
  for done, id in ids {
    invariant every day: Workday {
      db.load_of_runs(user.id, plan.calendar, day, plan.today.workday)
        == was.load_of_runs(user.id, plan.calendar, day, plan.today.workday)
          + done * pattern.lands_on(day, plan.today.workday)
    }

    invariant are_queued(was, user.id, ids[..done])
    invariant has_started(was, db, user.id, ids[..done], run)

    name = access.own_prospect(db, user, id).details.name
    if db.runs.get((user.id, id)) is some(saved) {
      reason = if saved.has_pattern() { "already been started" } else { "replied" }
      fail calls.invalid("{name} has {reason}.")
    }

    db.runs.insert((user.id, id), run)
  }

  prove every day: Workday {
    db.load(user.id, day, today.workday)
      == was.load(user.id, day, today.workday) + ids.size * pattern.lands_on(day, today.workday)
  }

  // `plan` is from before those rows were added, and a refusal undoes them.
  check_room(plan, plan.landing_days(pattern), ids.size)
}

// The user is on the team and was shown the pattern as it is, and each prospect is in their queue.
pub spec fn is_fair_start(db: State, user: User, ids: [Text], seen: Seen<ListedPattern>) -> Bool {
  access.may_see_team(db, user)
    and db.patterns.row(seen.value.id) == seen.value.pattern
    and are_queued(db, user.id, ids)
}

pub spec fn are_queued(db: State, rep_id: Str, ids: [Text]) -> Bool {
  ids.all_distinct(id => id) and every id in ids {
    db.prospects.row(id)?.owner == rep_id and db.runs.row((rep_id, id)) is none
  }
}

// Whether these prospects have gone from the queue to this run, and no other run has changed.
spec fn has_started(before: State, after: State, rep_id: Str, ids: [Text], run: Run) -> Bool {
  every key: (Text, Text) {
    if key.0 == rep_id and ids.has(key.1) {
      before.runs.row(key) is none and after.runs.row(key) == run
    } else {
      identical(after.runs.row(key), before.runs.row(key))
    }
  }
}

// Undoes a start, and puts the prospect back in the queue.
export mutation unstart(user: User, edit db: State, id: Text, seen: Seen<CurrentTry>) {
  claim if succeeds { seen.value.still_holds(old db, user.id, id) }

  run = run_as_seen(db, user, id, seen)
  if not run.is_untouched() {
    fail calls.invalid("They can't go back in the queue, since you've been in touch.")
  }

  db.runs.remove((user.id, id))
}

// Puts a prospect who never replied at the back of the queue, and keeps their run as an earlier
// try.
export mutation try_again(
  user: User,
  edit db: State,
  edit tx: Tx,
  id: Text,
  seen: Seen<CurrentTry>,
) {
  spec was = old db
  claim succeeds
    == (access.may_see_team(was, user)
      and was.prospects.row(id)?.owner == user.id
      and seen.value.still_holds(was, user.id, id)
      and was.runs.row((user.id, id)) is some(ended)
      and ended.reply is none
      and ended.ticks.size == ended.steps.size)
  claim if succeeds {
    are_queued(db, user.id, [id]) and identical(db.prospects, was.prospects)
  }

  // It makes no room, even on the day of their last step.
  claim if succeeds {
    every day: Workday {
      every today: Workday {
        db.load(user.id, day, today) == was.load(user.id, day, today)
      }
    }
  }

  name = access.own_prospect(db, user, id).details.name
  if not db.runs.has((user.id, id)) { fail calls.invalid("{name} is already in the queue.") }
  run = run_as_seen(db, user, id, seen)
  if run.reply is not none {
    fail calls.invalid("{name} has replied, so can't be tried again.")
  }

  if not run.went_unanswered() { fail calls.invalid("{name} still has steps to do.") }

  move_to_tries(edit db, (user.id, id, tx.new_id()), run)
}

fn move_to_tries(edit db: State, key: TryKey, run: Run) {
  spec was = old db
  claim if identical(was.runs.row((key.0, key.1)), some(run)) {
    every day: Workday {
      every today: Workday { db.load(key.0, day, today) == was.load(key.0, day, today) }
    }
  }

  db.runs.remove((key.0, key.1))
  db.tries.insert(key, run)
}

export mutation tick(
  user: User,
  edit db: State,
  now: Now,
  id: Text,
  seen: Seen<CurrentTry>,
  step: StepIndex,
) {
  spec was = old db
  spec today = was.today_for(user.id, now).workday
  claim if succeeds { seen.value.still_holds(was, user.id, id) }
  claim if succeeds {
    was.runs.row((user.id, id)) is some(due)
      and step == due.ticks.size
      and db.runs.row((user.id, id)) is some(ticked)
      and ticked.ticks == due.ticks + [was.today_for(user.id, now)]
      and ticked.reply is none
  }

  // A tick makes no room.
  claim if succeeds {
    every day: Workday {
      db.load(user.id, day, today) == was.load(user.id, day, today)
    }
  }

  var run = run_as_seen(db, user, id, seen)
  tick_or_explain(edit run, step, db.today_for(user.id, now))
  db.runs.put((user.id, id), run)
}

fn tick_or_explain(edit run: Run, step: StepIndex, today: Day) {
  run.tick(step, today) catch refusal { fail calls.invalid(explain(refusal)) }
}

table explain(refusal: TickRefusal) -> Str {
  :already_done => "That step has already been ticked off."
  :replied      => "They've replied, so there are no steps left to do."
  :out_of_order => "That isn't their next step."
  :not_due      => "That step isn't due yet."
}

export mutation untick(
  user: User,
  edit db: State,
  now: Now,
  id: Text,
  seen: Seen<CurrentTry>,
  step: StepIndex,
) {
  claim if succeeds { seen.value.still_holds(old db, user.id, id) }

  var run = run_as_seen(db, user, id, seen)
  today = db.today_for(user.id, now).workday
  if not run.can_untick(step, today) {
    fail calls.invalid(
      "Only their latest step can be undone, and only on the day that it was ticked."
    )
  }

  run.untick(step, today)
  db.runs.put((user.id, id), run)
}

// A reply can be recorded after the last step too, since that's often when it comes, and even once
// they're waiting to be tried again. If it came `during` a step, as when they pick up the phone,
// that step is ticked so that it counts as work. If their `callback` is refused, the reply isn't
// saved either.
export mutation record_reply(
  user: User,
  edit db: State,
  edit tx: Tx,
  id: Text,
  seen: Seen<CurrentTry>,
  outcome: Outcome,
  note: Notes,
  during: StepIndex? = none,
  callback: Booking? = none,
) {
  spec was = old db
  spec workday = was.today_for(user.id, (old tx).now).workday
  claim if succeeds { seen.value.still_holds(was, user.id, id) }
  claim if succeeds { db.runs.row((user.id, id))?.reply?.outcome == outcome }
  claim if succeeds { adds_to_no_full_day(was, db, user.id, workday) }
  claim if succeeds and was.is_valid() { db.is_valid() }
  claim if succeeds and callback is some(wanted) {
    callbacks.is_open_for(db, user.id, id, wanted.date)
  }

  // The work that was done still counts, and no step is ticked but the one that's named.
  spec done = was.runs.row((user.id, id))?.ticks.size else 0
  claim if succeeds {
    db.runs.row((user.id, id)) is some(ended)
      and ended.ticks.size == max(done, if during is some(step) { step + 1 } else { 0 })
  }

  // Someone who's waiting needs an earlier try, and no room.
  claim if are_queued(was, user.id, [id]) and callback is none {
    succeeds
      == (access.may_see_team(was, user)
        and seen.value.still_holds(was, user.id, id)
        and was.tries.count_under((user.id, id)) > 0
        and during is none)
  }

  check_as_seen(db, user, id, seen)
  run = replied_run(db, user, id, outcome, during, db.today_for(user.id, tx.now))
  db.runs.put((user.id, id), run)
  set_reply_note(edit db, user, id, note)
  prove if was.is_valid() { db.is_valid() }
  prove db.calendar_of(user.id) == was.calendar_of(user.id)
  prove db.today_for(user.id, tx.now).workday == workday
  prove every day: Workday {
    db.load(user.id, day, workday) <= was.load(user.id, day, workday)
  }

  if callback is some(wanted) { callbacks.add(edit db, edit tx, user, id, wanted) }
}

fn replied_run(
  db: State,
  user: User,
  id: Str,
  outcome: Outcome,
  during: StepIndex?,
  today: Day,
) -> Run {
  reply = Reply { outcome, date: today.date }
  if not db.runs.has((user.id, id)) and db.tries.count_under((user.id, id)) > 0 {
    if during is not none {
      fail calls.invalid("They're waiting, so they have no step to tick.")
    }

    return Run { pattern_name: "", steps: [], start: today, reply }
  }

  var run = access.own_run(db, user, id)
  if run.reply is not none { fail calls.invalid("Their reply has already been recorded.") }
  if during is some(step) and step >= run.ticks.size { tick_or_explain(edit run, step, today) }
  Run { ..run, reply }
}

pub data ShownReply { outcome: Outcome, date: Date, note: Text }

const already_taken_back = "That reply has already been taken back."

// The remaining steps come back, so they have to fit just as a start's do. Someone who replied
// while they were waiting goes back to the queue.
export mutation take_back_reply(
  user: User,
  edit db: State,
  now: Now,
  id: Text,
  seen: Seen<CurrentTry>,
  seen_reply: Seen<ShownReply>,
) {
  spec was = old db
  spec today = was.today_for(user.id, now).workday
  claim if succeeds { seen.value.still_holds(was, user.id, id) }
  claim if succeeds { adds_to_no_full_day(was, db, user.id, today) }
  claim if succeeds {
    was.runs.row((user.id, id)) is some(ended)
      and if ended.steps.is_empty() {
        are_queued(db, user.id, [id])
      } else {
        db.runs.row((user.id, id)) == Run { ..ended, reply: none }
      }
  }

  check_as_seen(db, user, id, seen)
  replied = db.runs.get((user.id, id)) else fail calls.invalid(already_taken_back)
  if not replied.callbacks.is_empty() {
    fail calls.invalid("Their reply can't be taken back while they have a callback.")
  }

  Reply { outcome, date } = replied.reply else fail calls.invalid(already_taken_back)
  seen_reply.check_unchanged(ShownReply {
    outcome,
    date,
    note: access.own_prospect(db, user, id).reply_note,
  })

  plan = access.own_desk(db, user).plan(db, now)
  if not replied.has_pattern() {
    remove_run(edit db, user.id, id)
    set_reply_note(edit db, user, id, "")
    return
  }

  run = Run { ..replied, reply: none }
  if run.next_step() is some(next) {
    check_room(plan, run.planned_days(plan.today.workday)[next..], 1)
  }

  spec resumed = run
  prove every day: Workday {
    left = resumed.steps_left_on(day, today)
    if day >= today and left > 0 { db.load(user.id, day, today) + left <= db.limit_of(user.id) }
  }

  replace_run(edit db, user.id, id, run)
  prove every day: Workday {
    db.load(user.id, day, today)
      == was.load(user.id, day, today) + resumed.steps_left_on(day, today)
  }

  set_reply_note(edit db, user, id, "")
}

// This is a function of its own because the proof finds its claim only in so small a one.
fn replace_run(edit db: State, rep_id: Str, id: Str, run: Run) {
  spec was = old db
  spec calendar = was.calendar_of(rep_id)
  claim if was.runs.row((rep_id, id)) is some(earlier) {
    every day: Workday {
      every today: Workday {
        db.load(rep_id, day, today) - was.load(rep_id, day, today)
          == run.places_on(calendar, day, today) - earlier.places_on(calendar, day, today)
      }
    }
  }

  db.runs.put((rep_id, id), run)
}

fn remove_run(edit db: State, rep_id: Str, id: Str) {
  spec was = old db
  claim every day: Workday {
    every today: Workday { db.load(rep_id, day, today) <= was.load(rep_id, day, today) }
  }

  db.runs.remove((rep_id, id))
}

fn set_reply_note(edit db: State, user: User, id: Str, reply_note: Notes) {
  claim succeeds
    == (access.may_see_team(old db, user) and (old db).prospects.row(id)?.owner == user.id)
  claim has_same_people(old db, db)

  prospect = access.own_prospect(db, user, id)
  db.prospects.put(id, Private(user.id, Prospect { ..prospect, reply_note }))
}

// Refuses unless `count` more prospects fit, each with a step on `days`.
fn check_room(plan: Plan, days: [Workday], count: Int) {
  claim if count >= 1 {
    fails == any day in days { plan.workload.overfills(day, days, count) }
  }

  claim succeeds == every day: Workday {
    added = count * days.count(it => it == day)
    added <= 0 or plan.workload.load(day) + added <= plan.workload.limit
  }

  room = plan.workload.room(days, plan.today.workday)
  if count <= room.count { return }

  date = dates.long(plan.calendar.date(room.limiting_day))
  load = "It has {plan.workload.load(room.limiting_day)} of {plan.workload.limit} steps planned."
  fail calls.invalid(match room.count {
    0 => "There's no room on {date}. {load}"
    else => "Nobody was started, since {date} has room for only {room.count} more. {load}"
  })
}

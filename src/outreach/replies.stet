// Recording a reply, and taking it back. A reply ends the prospect's run, unless it's a late reply
// (see `Run.of_late_reply`), which takes them out of the queue.
part of outreach

pub data ShownReply { outcome: Outcome, date: Date, note: Text }

pub fn shown_reply(run: Run, prospect: Prospect) -> ShownReply? {
  Reply { outcome, date } = try run.reply
  ShownReply { outcome, date, note: prospect.reply_note }
}

// ## Recording one

// A reply can be recorded after the last step too, since that's often when it comes. If it came
// `during` a step, as when they pick up the phone, that step is ticked so that it counts as work.
// If their `callback` is refused, the reply isn't saved either.
export mutation record_reply(
  user: User,
  edit db: State,
  edit tx: Tx,
  id: Text,
  seen: Seen<CurrentTry>,
  outcome: Outcome,
  note: Notes,
  during: StepIndex? = none,
  callback: Booking? = none,
) {
  spec was = old db
  spec workday = was.today_for(user.id, (old tx).now).workday
  claim if succeeds { still_holds(seen.value, was, user.id, id) }
  claim if succeeds { db.runs.row((user.id, id))?.reply?.outcome == outcome }
  claim if succeeds { adds_to_no_full_day(was, db, user.id, workday) }
  claim if succeeds and was.has_no_early_tick() { db.has_no_early_tick() }
  claim if succeeds and callback is some(wanted) {
    callbacks.is_open_for(db, user.id, id, wanted.date)
  }

  // The work that was done still counts, and no step is ticked but the one that's named.
  spec done = was.runs.row((user.id, id))?.ticks.size else 0
  claim if succeeds {
    db.runs.row((user.id, id)) is some(ended)
      and ended.ticks.size == max(done, if during is some(step) { step + 1 } else { 0 })
  }

  // A late reply needs an earlier try, and no room.
  claim if are_queued(was, user.id, [id]) and callback is none {
    succeeds
      == (access.may_see_team(was, user)
        and still_holds(seen.value, was, user.id, id)
        and was.tries.count_under((user.id, id)) > 0
        and during is none)
  }

  check_as_seen(db, user, id, seen)
  run = replied_run(db, user, id, outcome, during, db.today_for(user.id, tx.now))
  save_run(edit db, user.id, id, run)
  set_reply_note(edit db, user, id, note)
  prove if was.has_no_early_tick() { db.has_no_early_tick() }
  prove db.calendar_of(user.id) == was.calendar_of(user.id)
  prove db.today_for(user.id, tx.now).workday == workday
  prove every day: Workday {
    db.load(user.id, day, workday) <= was.load(user.id, day, workday)
  }

  if callback is some(wanted) { callbacks.add(edit db, edit tx, user, id, wanted) }
}

fn replied_run(
  db: State,
  user: User,
  id: Str,
  outcome: Outcome,
  during: StepIndex?,
  today: Day,
) -> Run {
  reply = Reply { outcome, date: today.date }
  is_late = not db.runs.has((user.id, id)) and db.tries.count_under((user.id, id)) > 0
  if is_late {
    late_reply(reply, during, today)
  } else {
    ended_by(reply, access.own_run(db, user, id), during, today)
  }
}

fn late_reply(reply: Reply, during: StepIndex?, today: Day) -> Run {
  if during is not none {
    fail calls.invalid("They're waiting, so they have no step to tick.")
  }

  Run.of_late_reply(reply, today)
}

fn ended_by(reply: Reply, take run: Run, during: StepIndex?, today: Day) -> Run {
  if run.reply is not none { fail calls.invalid("Their reply has already been recorded.") }
  if during is some(step) and step >= run.ticks.size { tick_or_explain(edit run, step, today) }
  Run { ..run, reply }
}

// ## Taking one back

const already_taken_back = "That reply has already been taken back."

// The prospect goes back to their pattern, or after a late reply, to the queue.
export mutation take_back_reply(
  user: User,
  edit db: State,
  now: Now,
  id: Text,
  seen: Seen<CurrentTry>,
  seen_reply: Seen<ShownReply>,
) {
  spec was = old db
  spec today = was.today_for(user.id, now).workday
  claim if succeeds { still_holds(seen.value, was, user.id, id) }
  claim if succeeds { adds_to_no_full_day(was, db, user.id, today) }
  claim if succeeds {
    was.runs.row((user.id, id)) is some(ended)
      and if ended.steps.is_empty() {
        are_queued(db, user.id, [id])
      } else {
        db.runs.row((user.id, id)) == Run { ..ended, reply: none }
      }
  }

  check_as_seen(db, user, id, seen)
  replied = db.runs.get((user.id, id)) else fail calls.invalid(already_taken_back)
  if not replied.callbacks.is_empty() {
    fail calls.invalid("Their reply can't be taken back while they have a callback.")
  }

  prospect = access.own_prospect(db, user, id)
  shown = shown_reply(replied, prospect) else fail calls.invalid(already_taken_back)
  seen_reply.check_unchanged(shown)
  plan = access.own_desk(db, user).plan(db, now)
  if replied.is_late_reply() {
    remove_run(edit db, user.id, id)
  } else {
    resume(edit db, user.id, id, replied, plan)
  }

  set_reply_note(edit db, user, id, "")
  prove db.calendar_of(user.id) == was.calendar_of(user.id)
}

// The remaining steps come back, so they have to fit just as a start's do.
fn resume(edit db: State, rep_id: Str, id: Str, replied: Run, plan: Plan) {
  proved require identical(db.runs.row((rep_id, id)), some(replied)) and replied.reply is not none
  proved require plan.is_true_to(db, rep_id)

  spec was = old db
  spec today = plan.today.workday
  claim if succeeds {
    every day: Workday {
      if day >= today {
        db.load(rep_id, day, today) <= max(db.limit_of(rep_id), was.load(rep_id, day, today))
      }
    }
  }

  run = Run { ..replied, reply: none }
  if run.next_step() is some(next) {
    check_room(plan, run.planned_days(plan.today.workday)[next..], 1)
  }

  spec resumed = run
  prove every day: Workday {
    left = resumed.steps_left_on(day, today)
    if day >= today and left > 0 { db.load(rep_id, day, today) + left <= db.limit_of(rep_id) }
  }

  save_run(edit db, rep_id, id, run)
  prove every day: Workday {
    db.load(rep_id, day, today) == was.load(rep_id, day, today) + resumed.steps_left_on(day, today)
  }
}

// ## Saving
// `save_run` and `remove_run` are functions for the proofs' sake. The prover finds what an edit
// does to each day's load only in a function that's this small.

fn save_run(edit db: State, rep_id: Str, id: Str, run: Run) {
  spec was = old db
  spec calendar = was.calendar_of(rep_id)
  spec earlier = was.runs.row((rep_id, id))
  claim every day: Workday {
    every today: Workday {
      db.load(rep_id, day, today) - was.load(rep_id, day, today)
        == run.places_on(calendar, day, today) - (earlier?.places_on(calendar, day, today) else 0)
    }
  }

  db.runs.put((rep_id, id), run)
}

fn remove_run(edit db: State, rep_id: Str, id: Str) {
  spec was = old db
  claim every day: Workday {
    every today: Workday { db.load(rep_id, day, today) <= was.load(rep_id, day, today) }
  }

  db.runs.remove((rep_id, id))
}

fn set_reply_note(edit db: State, user: User, id: Str, reply_note: Notes) {
  claim succeeds
    == (access.may_see_team(old db, user) and (old db).prospects.row(id)?.owner == user.id)
  claim has_same_people(old db, db)

  prospect = access.own_prospect(db, user, id)
  db.prospects.put(id, Private(user.id, Prospect { ..prospect, reply_note }))
}

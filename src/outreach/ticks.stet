// Ticking off a step, and undoing that.
part of outreach

export mutation tick(
  user: User,
  edit db: State,
  now: Now,
  id: Text,
  seen: Seen<CurrentTry>,
  step: StepIndex,
) {
  spec was = old db
  spec today = was.today_for(user.id, now).workday
  claim if succeeds { still_holds(seen.value, was, user.id, id) }
  claim if succeeds {
    was.runs.row((user.id, id)) is some(due)
      and step == due.ticks.size
      and db.runs.row((user.id, id)) is some(ticked)
      and ticked.ticks == due.ticks + [was.today_for(user.id, now)]
      and ticked.reply is none
  }

  // A tick makes no room.
  claim if succeeds {
    every day: Workday {
      db.load(user.id, day, today) == was.load(user.id, day, today)
    }
  }

  var run = run_as_seen(db, user, id, seen)
  tick_or_explain(edit run, step, db.today_for(user.id, now))
  db.runs.put((user.id, id), run)
}

fn tick_or_explain(edit run: Run, step: StepIndex, today: Day) {
  run.tick(step, today) catch refusal { fail calls.invalid(explain(refusal)) }
}

table explain(refusal: TickRefusal) -> Str {
  :already_done => "That step has already been ticked off."
  :replied      => "They've replied, so there are no steps left to do."
  :out_of_order => "That isn't their next step."
  :not_due      => "That step isn't due yet."
}

export mutation untick(
  user: User,
  edit db: State,
  now: Now,
  id: Text,
  seen: Seen<CurrentTry>,
  step: StepIndex,
) {
  claim if succeeds { still_holds(seen.value, old db, user.id, id) }

  var run = run_as_seen(db, user, id, seen)
  today = db.today_for(user.id, now).workday
  if not run.can_untick(step, today) {
    fail calls.invalid(
      "Only their latest step can be undone, and only on the day that it was ticked."
    )
  }

  run.untick(step, today)
  db.runs.put((user.id, id), run)
}

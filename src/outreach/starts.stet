// Starting prospects on a pattern, and undoing a start.
part of outreach

// Starts all of these prospects today, or none of them. The room that the page showed may be out of
// date, so it's worked out again here.
// allow(mass-assignment): The pattern is only compared.
export mutation start(
  user: User,
  edit db: State,
  now: Now,
  ids: List<Text>,
  seen: Seen<ListedPattern>,
) {
  spec was = old db
  spec today = was.today_for(user.id, now)
  spec shown = seen.value.pattern

  // A fair request is refused only for lack of room.
  claim succeeds
    == (is_fair_start(was, user, ids, seen)
      and was.has_room(user.id, shown, ids.size, today.workday))
  claim if succeeds {
    has_started(was, db, user.id, ids, Run {
      pattern_name: shown.name,
      steps: shown.steps,
      start: today,
    })
  }

  claim if succeeds { adds_to_no_full_day(was, db, user.id, today.workday) }

  plan = access.own_desk(db, user).plan(db, now)
  pattern = patterns.as_seen(db, seen)
  run = plan.new_run(pattern)
  for done, id in ids {
    invariant every day: Workday {
      db.load_of_runs(user.id, plan.calendar, day, plan.today.workday)
        == was.load_of_runs(user.id, plan.calendar, day, plan.today.workday)
          + done * pattern.lands_on(day, plan.today.workday)
    }

    invariant are_queued(was, user.id, ids[..done])
    invariant has_started(was, db, user.id, ids[..done], run)

    name = access.own_prospect(db, user, id).details.name
    if db.runs.get((user.id, id)) is some(saved) {
      reason = if saved.is_late_reply() { "replied" } else { "already been started" }
      fail calls.invalid("{name} has {reason}.")
    }

    db.runs.insert((user.id, id), run)
  }

  prove every day: Workday {
    db.load(user.id, day, today.workday)
      == was.load(user.id, day, today.workday) + ids.size * pattern.lands_on(day, today.workday)
  }

  // `plan` is from before those rows were added, and a refusal undoes them.
  check_room(plan, plan.landing_days(pattern), ids.size)
}

// The user is on the team and was shown the pattern as it is, and each prospect is in their queue.
pub spec fn is_fair_start(db: State, user: User, ids: [Text], seen: Seen<ListedPattern>) -> Bool {
  access.may_see_team(db, user)
    and db.patterns.row(seen.value.id) == seen.value.pattern
    and are_queued(db, user.id, ids)
}

pub spec fn are_queued(db: State, rep_id: Str, ids: [Text]) -> Bool {
  ids.all_distinct(id => id) and every id in ids {
    db.prospects.row(id)?.owner == rep_id and db.runs.row((rep_id, id)) is none
  }
}

// Whether these prospects have gone from the queue to this run, and no other run has changed.
spec fn has_started(before: State, after: State, rep_id: Str, ids: [Text], run: Run) -> Bool {
  every key: (Text, Text) {
    if key.0 == rep_id and ids.has(key.1) {
      before.runs.row(key) is none and after.runs.row(key) == run
    } else {
      identical(after.runs.row(key), before.runs.row(key))
    }
  }
}

// Undoes a start, and puts the prospect back in the queue.
export mutation unstart(user: User, edit db: State, id: Text, seen: Seen<CurrentTry>) {
  claim if succeeds { still_holds(seen.value, old db, user.id, id) }

  run = run_as_seen(db, user, id, seen)
  if not run.is_untouched() {
    fail calls.invalid("They can't go back in the queue, since you've been in touch.")
  }

  db.runs.remove((user.id, id))
}

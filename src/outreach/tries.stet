// Trying again with a prospect who never replied.
part of outreach

// Puts a prospect who never replied at the back of the queue, and keeps their run as an earlier
// try.
export mutation try_again(
  user: User,
  edit db: State,
  edit tx: Tx,
  id: Text,
  seen: Seen<CurrentTry>,
) {
  spec was = old db
  claim succeeds
    == (access.may_see_team(was, user)
      and was.prospects.row(id)?.owner == user.id
      and still_holds(seen.value, was, user.id, id)
      and was.runs.row((user.id, id)) is some(ended)
      and ended.reply is none
      and ended.ticks.size == ended.steps.size)
  claim if succeeds {
    are_queued(db, user.id, [id]) and identical(db.prospects, was.prospects)
  }

  // It makes no room, even on the day of their last step.
  claim if succeeds {
    every day: Workday {
      every today: Workday {
        db.load(user.id, day, today) == was.load(user.id, day, today)
      }
    }
  }

  name = access.own_prospect(db, user, id).details.name
  if not db.runs.has((user.id, id)) { fail calls.invalid("{name} is already in the queue.") }
  run = run_as_seen(db, user, id, seen)
  if run.reply is not none {
    fail calls.invalid("{name} has replied, so can't be tried again.")
  }

  if not run.went_unanswered() { fail calls.invalid("{name} still has steps to do.") }

  move_to_tries(edit db, (user.id, id, tx.new_id()), run)
}

fn move_to_tries(edit db: State, key: TryKey, run: Run) {
  spec was = old db
  claim if identical(was.runs.row((key.0, key.1)), some(run)) {
    every day: Workday {
      every today: Workday { db.load(key.0, day, today) == was.load(key.0, day, today) }
    }
  }

  db.runs.remove((key.0, key.1))
  db.tries.insert(key, run)
}

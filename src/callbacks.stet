// Booking the callbacks that prospects ask for, and seeing them through.
import calls
import time { Date }
import server/backend { Tx, User }
import server/private_rows { Private }
import ../share/booking { Booking, max_days_ahead }
import ../share/dates
import ./access
import ./callback { Callback }
import ./plan { Plan }
import ./prospect_rules { makes_no_repeat }
import ./run { Run }
import ./state { CallbackNotes, Prospect, State }

export mutation book(user: User, edit db: State, edit tx: Tx, id: Text, callback: Booking) {
  add(edit db, edit tx, user, id, callback)
}

// The room that's judged is what the caller's own edits have left, and a refusal undoes those too.
pub fn add(edit db: State, edit tx: Tx, user: User, id: Str, wanted: Booking) {
  spec was = old db
  claim succeeds
    == (may_get_callback(was, user, id) and was.can_promise(user.id, wanted.date, (old tx).now))
  claim if succeeds {
    was.runs.row((user.id, id)) is some(replied)
      and db.runs.row((user.id, id)) is some(booked)
      and booked.callbacks.last() is some(added)
      and (added.promised, added.tick) == (wanted.date, none)
      and booked == Run { ..replied, callbacks: replied.callbacks + [added] }
  }

  var run = access.own_run(db, user, id)
  if run.reply is none { fail calls.invalid("A callback can only follow a reply.") }
  if run.open_callback() is not none { fail calls.invalid("They already have a callback.") }

  check_date(access.own_desk(db, user).plan(db, tx.now), wanted.date)
  run.callbacks.push(Callback { revision: tx.new_id(), promised: wanted.date })
  db.runs.put((user.id, id), run)
  edit_notes(edit db, user, id, notes => notes.push(CallbackNotes { note: wanted.note }))
}

// The prospect is the user's own, has replied, and has had each of their callbacks ticked.
spec fn may_get_callback(db: State, user: User, id: Str) -> Bool {
  access.may_see_team(db, user)
    and db.prospects.row(id)?.owner == user.id
    and db.runs.row((user.id, id)) is some(run)
    and run.reply is not none
    and every callback in run.callbacks { callback.tick is not none }
}

fn edit_notes(edit db: State, user: User, id: Str, change: fn(edit List<CallbackNotes>)) {
  claim makes_no_repeat(old db, db)

  var prospect = access.own_prospect(db, user, id)
  change(edit prospect.callback_notes)
  db.prospects.put(id, Private(user.id, prospect))
}

// Refuses a date for which a callback can't be promised.
fn check_date(plan: Plan, date: Date) {
  days_ahead = time.days_between(plan.today.date, date)
  if days_ahead < 0 or days_ahead > max_days_ahead {
    fail refusal_of_date("Choose a day from today to {max_days_ahead} days ahead.")
  }

  if is_free(plan, date) { return }

  reason = if plan.calendar.works_on(date) {
    "There's no room on {dates.long(date)}."
  } else {
    "{dates.long(date)} isn't one of your working days."
  }

  last = plan.today.date.plus_days(max_days_ahead) else panic("that's far from the year 9999")
  fail refusal_of_date(match date.through(last).first_where(later => is_free(plan, later)) {
    some(next) => "{reason} The next working day with room is {dates.long(next)}."
    none => "{reason} No later day has room, up to {max_days_ahead} days ahead."
  })
}

fn is_free(plan: Plan, date: Date) -> Bool {
  plan.calendar.works_on(date)
    and plan.workload.load(plan.calendar.workday(date)) < plan.workload.limit
}

fn refusal_of_date(message: Str) -> calls.CallError {
  calls.invalid(message, field: "callback.date")
}

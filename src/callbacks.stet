// Booking the callbacks that prospects ask for, and seeing them through.
import calls { Seen }
import time { Date }
import server/backend { Tx, User }
import server/private_rows { Private }
import ../share/booking { Booking, max_days_ahead }
import ../share/dates
import ../share/details { Notes }
import ../share/outcome { Outcome }
import ./access
import ./calendar { Workday, numbers_follow_dates }
import ./callback { Callback }
import ./plan { Plan }
import ./plan_rules { adds_to_no_full_day }
import ./prospect_rules { has_same_people }
import ./run { Run }
import ./state { CallbackNotes, Prospect, State }

export mutation book(user: User, edit db: State, edit tx: Tx, id: Text, callback: Booking) {
  add(edit db, edit tx, user, id, callback)
}

// The room that's judged is what the caller's own edits have left, and a refusal undoes those too.
pub fn add(edit db: State, edit tx: Tx, user: User, id: Str, wanted: Booking) {
  spec was = old db
  spec today = was.today_for(user.id, (old tx).now).workday
  claim succeeds
    == (may_get_callback(was, user, id) and was.can_promise(user.id, wanted.date, (old tx).now))
  claim if succeeds { is_open_for(db, user.id, id, wanted.date) }
  claim if succeeds { adds_to_no_full_day(was, db, user.id, today) }
  claim if was.has_no_early_tick() { db.has_no_early_tick() }
  claim has_same_people(was, db)

  run = access.own_run(db, user, id)
  if run.reply is none { fail calls.invalid("A callback can only follow a reply.") }
  if run.open_callback() is not none { fail calls.invalid("They already have a callback.") }

  plan = access.own_desk(db, user).plan(db, tx.now)
  proof if plan.today.date <= wanted.date {
    numbers_follow_dates(plan.calendar, plan.today.date, wanted.date)
  }

  check_date(plan, wanted.date)
  append(edit db, user.id, id, Callback { revision: tx.new_id(), promised: wanted.date })
  prove adds_to_no_full_day(was, db, user.id, today)
  edit_notes(edit db, user, id, notes => notes.push(CallbackNotes { note: wanted.note }))
}

// The prospect is the user's own, has replied, and has had each of their callbacks ticked.
spec fn may_get_callback(db: State, user: User, id: Str) -> Bool {
  access.may_see_team(db, user)
    and db.prospects.row(id)?.owner == user.id
    and db.runs.row((user.id, id)) is some(run)
    and run.reply is not none
    and every callback in run.callbacks { callback.tick is not none }
}

// A date that's left as it was isn't checked, so the note of an overdue callback can be changed.
export mutation change(
  user: User,
  edit db: State,
  edit tx: Tx,
  id: Text,
  seen: Seen<Text>,
  callback: Booking,
) {
  claim if succeeds { is_latest(old db, user.id, id, seen) }
  claim if succeeds { is_open_for(db, user.id, id, callback.date) }

  open = open_as_seen(access.own_run(db, user, id), seen)
  if callback.date != open.promised {
    plan = access.own_desk(db, user).plan(db, tx.now)
    proof if plan.today.date <= callback.date {
      numbers_follow_dates(plan.calendar, plan.today.date, callback.date)
    }

    check_date(plan, callback.date, own_day: open.planned(plan.calendar, plan.today.workday))
  }

  replace_latest(edit db, user.id, id, Callback { revision: tx.new_id(), promised: callback.date })
  edit_notes(edit db, user, id, notes => { notes[notes.size - 1].note = callback.note })
}

export mutation cancel(user: User, edit db: State, id: Text, seen: Seen<Text>) {
  claim if succeeds { is_latest(old db, user.id, id, seen) }
  claim if succeeds {
    (old db).runs.row((user.id, id)) is some(booked)
      and db.runs.row((user.id, id))
        == Run { ..booked, callbacks: booked.callbacks[..booked.callbacks.size - 1].list() }
  }

  var run = access.own_run(db, user, id)
  _ = open_as_seen(run, seen)
  _ = run.callbacks.pop()
  db.runs.put((user.id, id), run)
  edit_notes(edit db, user, id, notes => { _ = notes.pop() })
}

export mutation tick(user: User, edit db: State, edit tx: Tx, id: Text, seen: Seen<Text>) {
  spec was = old db
  spec today = was.today_for(user.id, (old tx).now)
  claim if succeeds { is_latest(was, user.id, id, seen) }
  claim if succeeds { latest_in(db, user.id, id)?.tick == today }

  // A tick makes no room.
  claim if succeeds {
    every day: Workday {
      db.load(user.id, day, today.workday) == was.load(user.id, day, today.workday)
    }
  }

  open = open_as_seen(access.own_run(db, user, id), seen)
  done = ticked(db, user.id, open, tx.now)
  replace_latest(edit db, user.id, id, Callback { ..done, revision: tx.new_id() })
}

// Records or corrects what came of a callback, and ticks it if it's open. If the next `callback` is
// refused, none of that is saved.
export mutation answer(
  user: User,
  edit db: State,
  edit tx: Tx,
  id: Text,
  seen: Seen<Text>,
  outcome: Outcome,
  note: Notes,
  callback: Booking? = none,
) {
  spec was = old db
  spec today = was.today_for(user.id, (old tx).now).workday
  claim if succeeds { is_latest(was, user.id, id, seen) }
  claim if succeeds { adds_to_no_full_day(was, db, user.id, today) }
  claim if succeeds and callback is some(wanted) { is_open_for(db, user.id, id, wanted.date) }

  latest = latest_as_seen(access.own_run(db, user, id), seen)
  done = ticked(db, user.id, latest, tx.now)
  replace_latest(edit db, user.id, id, Callback { ..done, revision: tx.new_id(), outcome })
  edit_notes(edit db, user, id, notes => { notes[notes.size - 1].answer_note = note })
  prove db.today_for(user.id, tx.now).workday == today
  prove every day: Workday {
    db.load(user.id, day, today) == was.load(user.id, day, today)
  }

  if callback is some(wanted) { add(edit db, edit tx, user, id, wanted) }
}

// A callback that's already done keeps its tick.
fn ticked(db: State, rep_id: Str, callback: Callback, now: Moment) -> Callback {
  (calendar, today) = (db.calendar_of(rep_id), db.today_for(rep_id, now))
  if not callback.is_open() { return callback }
  if not callback.is_due(calendar, today.workday) {
    fail calls.invalid("That callback isn't due yet.")
  }

  Callback { ..callback, tick: today }
}

// This erases the callback's answer too.
export mutation untick(user: User, edit db: State, edit tx: Tx, id: Text, seen: Seen<Text>) {
  claim if succeeds { is_latest(old db, user.id, id, seen) }

  latest = latest_as_seen(access.own_run(db, user, id), seen)
  plan = access.own_desk(db, user).plan(db, tx.now)
  if latest.tick?.workday != plan.today.workday {
    fail calls.invalid("A callback's tick can only be undone on the day that it counts toward.")
  }

  // It goes back to a later day if it was ticked during a break, which has since been cut short.
  reopened = Callback { revision: tx.new_id(), promised: latest.promised }
  day = reopened.planned(plan.calendar, plan.today.workday)
  if day != plan.today.workday and plan.workload.load(day) >= plan.workload.limit {
    date = dates.long(plan.calendar.date(day))
    fail calls.invalid("That would put the callback back on {date}, which has no room.")
  }

  replace_latest(edit db, user.id, id, reopened)
  edit_notes(edit db, user, id, notes => { notes[notes.size - 1].answer_note = "" })
}

spec fn latest_in(db: State, rep_id: Str, id: Str) -> Callback? {
  db.runs.row((rep_id, id))?.callbacks.last()
}

pub spec fn is_open_for(db: State, rep_id: Str, id: Str, date: Date) -> Bool {
  latest_in(db, rep_id, id) is some(latest) and latest.promised == date and latest.tick is none
}

// Whether the revision that the screen showed is that of the prospect's latest callback.
spec fn is_latest(db: State, rep_id: Str, id: Str, seen: Seen<Text>) -> Bool {
  latest_in(db, rep_id, id)?.revision == seen.value
}

// Only the latest callback can be changed, and only from a screen that showed it as it is.
fn latest_as_seen(run: Run, seen: Seen<Text>) -> Callback {
  latest = run.callbacks.last() else fail calls.invalid("That callback has been canceled.")
  seen.check_unchanged(latest.revision, message: "That callback has changed since it was shown.")
  latest
}

fn open_as_seen(run: Run, seen: Seen<Text>) -> Callback {
  latest = latest_as_seen(run, seen)
  if not latest.is_open() {
    fail calls.invalid("That callback has already been ticked off.")
  }

  latest
}

fn append(edit db: State, rep_id: Str, id: Str, callback: Callback) {
  spec was = old db
  claim if was.has_no_early_tick() { db.has_no_early_tick() }
  claim every day: Workday {
    every today: Workday {
      db.load(rep_id, day, today) - was.load(rep_id, day, today)
        == callback.places_on(was.calendar_of(rep_id), day, today)
    }
  }

  var run = db.runs.get((rep_id, id)) else panic("it was just read")
  run.callbacks.push(callback)
  db.runs.put((rep_id, id), run)
}

fn replace_latest(edit db: State, rep_id: Str, id: Str, callback: Callback) {
  spec was = old db
  spec calendar = was.calendar_of(rep_id)
  claim if was.has_no_early_tick() { db.has_no_early_tick() }

  // It gives up its old place, and takes one on its new day.
  claim latest_in(was, rep_id, id) is some(latest) and every day: Workday {
    every today: Workday {
      db.load(rep_id, day, today) - was.load(rep_id, day, today)
        == callback.places_on(calendar, day, today) - latest.places_on(calendar, day, today)
    }
  }

  var run = db.runs.get((rep_id, id)) else panic("it was just read")
  run.callbacks[run.callbacks.size - 1] = callback
  db.runs.put((rep_id, id), run)
}

fn edit_notes(edit db: State, user: User, id: Str, change: fn(edit List<CallbackNotes>)) {
  claim succeeds
    == (access.may_see_team(old db, user) and (old db).prospects.row(id)?.owner == user.id)
  claim has_same_people(old db, db)

  var prospect = access.own_prospect(db, user, id)
  change(edit prospect.callback_notes)
  db.prospects.put(id, Private(user.id, prospect))
}

// Refuses a date for which a callback can't be promised. One that's being moved already has a place
// on its `own_day`, and so needs no room there.
fn check_date(plan: Plan, date: Date, own_day: Workday? = none) {
  spec day = plan.calendar.workday(date)
  claim succeeds
    == (0 <= date.day_number() - plan.today.date.day_number() <= 366
      and plan.calendar.is_working(date)
      and (day == own_day or plan.workload.load(day) < plan.workload.limit))

  days_ahead = time.days_between(plan.today.date, date)
  if days_ahead < 0 or days_ahead > max_days_ahead {
    fail refusal_of_date("Choose a day from today to {max_days_ahead} days ahead.")
  }

  if plan.calendar.works_on(date) and plan.calendar.workday(date) == own_day { return }
  if is_free(plan, date, own_day) { return }

  reason = if plan.calendar.works_on(date) {
    "There's no room on {dates.long(date)}."
  } else {
    "{dates.long(date)} isn't one of your working days."
  }

  last = plan.today.date.plus_days(max_days_ahead) else panic("that's far from the year 9999")
  fail refusal_of_date(
    match date.through(last).first_where(later => is_free(plan, later, own_day)) {
      some(next) => "{reason} The next working day with room is {dates.long(next)}."
      none => "{reason} No later day has room, up to {max_days_ahead} days ahead."
    }
  )
}

fn is_free(plan: Plan, date: Date, own_day: Workday?) -> Bool {
  day = plan.calendar.workday(date)
  others = plan.workload.load(day) - if day == own_day { 1 } else { 0 }
  plan.calendar.works_on(date) and others < plan.workload.limit
}

fn refusal_of_date(message: Str) -> calls.CallError {
  calls.invalid(message, field: "callback.date")
}

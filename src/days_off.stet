// The team's holidays and each rep's time off. Only days after today can change, since the plan's
// numbers for today and the days before it have to stay as they are (see calendar.stet).
import calls
import time { Date }
import server/backend { Now, Staff, Tx, User }
import ./access
import ./state { Break, State, whole_team }

pub type Reason = state.Reason

pub data NewBreak { first: Date, last: Date?, reason: Reason }

// `callbacks` is how many of the viewer's open callbacks were promised in it.
pub data ListedBreak { key id: Text, first: Date, last: Date, reason: Text, callbacks: Int }

pub data Upcoming { today: Date, holidays: List<ListedBreak>, time_off: List<ListedBreak> }

export query upcoming(user: User, db: State, now: Now) -> Upcoming {
  claim succeeds == access.may_see_team(db, user)

  // Nobody else's time off is listed.
  claim if succeeds {
    are_saved_under(db, whole_team, result.holidays)
      and are_saved_under(db, user.id, result.time_off)
  }

  plan = access.own_desk(db, user).plan(db, now)
  (today, promised) = (plan.today.date, plan.promised_dates())
  Upcoming {
    today,
    holidays: list(db, whole_team, today, promised),
    time_off: list(db, user.id, today, promised),
  }
}

export mutation add_time_off(user: User, edit db: State, edit tx: Tx, wanted: NewBreak) {
  access.check_on_team(db, user)
  db.breaks.insert((user.id, tx.new_id()), checked(db, user.id, wanted, db.date_at(tx.now)))
}

export mutation add_holiday(_lead: Staff, edit db: State, edit tx: Tx, wanted: NewBreak) {
  db.breaks.insert((whole_team, tx.new_id()), checked(db, whole_team, wanted, db.date_at(tx.now)))
}

export mutation cancel_time_off(user: User, edit db: State, now: Now, id: Text) {
  access.check_on_team(db, user)
  cancel(edit db, user.id, id, now)
}

export mutation cancel_holiday(_lead: Staff, edit db: State, now: Now, id: Text) {
  cancel(edit db, whole_team, id, now)
}

spec fn are_saved_under(db: State, owner: Str, breaks: [ListedBreak]) -> Bool {
  every listed in breaks {
    db.breaks.row((owner, listed.id)) is some(saved)
      and (listed.first, listed.last, listed.reason) == (saved.first, saved.last, saved.reason)
  }
}

fn list(db: State, owner: Str, today: Date, promised: [Date] = []) -> List<ListedBreak> {
  claim are_saved_under(db, owner, result)

  var found = List<ListedBreak>()
  for row in db.breaks.all().under(owner) {
    Break { first, last, reason } = row.value()
    if last >= today {
      callbacks = promised.count(date => first <= date <= last)
      found.push(ListedBreak { id: row.key().1, first, last, reason, callbacks })
    }
  }

  found.sorted_by(listed => listed.first)
}

// This catches a mistyped year, which could push a whole plan far into the future.
const max_days_ahead = 366

fn checked(db: State, owner: Str, wanted: NewBreak, today: Date) -> Break {
  (first, last) = (wanted.first, wanted.last else wanted.first)
  if first <= today {
    fail calls.invalid("Choose a day after today.", field: "first")
  }

  if last < first {
    fail calls.invalid("That's before the first day.", field: "last")
  }

  if time.days_between(today, last) > max_days_ahead {
    fail calls.invalid("Days off can be at most a year ahead.")
  }

  if list(db, owner, today).any(other => other.first <= last and first <= other.last) {
    fail calls.invalid("Some of those days are already on this list.")
  }

  Break { first, last, reason: wanted.reason }
}

// A break that has begun is cut short instead, and ends today.
fn cancel(edit db: State, owner: Str, id: Str, now: Moment) {
  saved = db.breaks.get((owner, id)) else fail calls.not_found("That has already been canceled.")
  today = db.date_at(now)
  if saved.first > today {
    db.breaks.remove((owner, id))
  } else if saved.last > today {
    db.breaks.put((owner, id), Break { ..saved, last: today })
  }
}

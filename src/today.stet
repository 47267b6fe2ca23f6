// What a rep's main screen shows. It comes from one query, so that its figures and lists agree.
import calls { Seen }
import time { Date }
import server/backend { Now, User }
import ./access
import ./agenda { CallbackTask, Task }
import ./forecast { DayLoad, Offer }
import ./outreach
import ./patterns
import ./prospects { Contact }
import ./state { State }

pub data Today {
  rep_id: Text,
  rep_name: Text,
  is_own: Bool,
  limit: Int,
  date: Date,
  days: List<DayLoad>,  // The first is today, or on a day off, the next working day.
  offers: List<Offer>,
  callbacks: List<CallbackTask>,
  tasks: List<Task>,
  next_up: List<Contact>,  // The front of the queue, with at least everyone who could be started.
  queue_size: Int,
}

const min_next_up = 6

// Gives the user's own plan unless a rep is named, and none for someone who has no limit.
export query of(user: User, db: State, now: Now, rep_id: Text?) -> Today? {
  spec rep = rep_id else user.id
  spec calendar = db.calendar_of(rep)
  spec today = db.today_for(rep, now).workday
  claim if succeeds { (result is not none) == db.limits.has(rep) }
  claim if succeeds and result is not none { access.may_see_rep(db, user, rep) }

  // "Today" is the first day that this rep works, from the date in the team's time zone.
  claim if succeeds and result is some(screen) {
    screen.date == db.date_at(now) and today == calendar.workday(screen.date)
  }

  // Each offer is for a saved pattern, and has the number that `outreach.start` goes by.
  claim if succeeds and result is some(screen) {
    every offer in screen.offers {
      db.patterns.row(offer.listed.id) == offer.listed.pattern
        and offer.is_exact(db, rep, calendar, today)
    }
  }

  // The chart has at least 15 of the rep's working days, in order from today, each with all of its
  // saved steps and callbacks.
  claim if succeeds and result is some(screen) {
    screen.days.size >= 15 and every i, day in screen.days {
      db.works_on(rep, day.date)
        and calendar.workday(day.date) == today + i
        and day.total == db.load(rep, today + i, today)
    }
  }

  if rep_id is none and not db.limits.has(user.id) { return none }
  desk = access.desk(db, user, rep_id else user.id)
  plan = desk.plan(db, now)
  listed = patterns.list(user, db)
  offers = listed.map(entry => forecast.offer(plan, entry))
  queue = desk.queue(db)
  shown = min(queue.size, max(min_next_up, offers.map(offer => offer.count).max() else 0))
  Today {
    rep_id: desk.rep_id(),
    rep_name: db.name_of(desk.rep_id()),
    is_own: desk.rep_id() == user.id,
    limit: try db.limits.get(desk.rep_id()),
    date: plan.today.date,
    days: forecast.days(plan, forecast.days_to_draw(plan, listed)),
    offers,
    callbacks: agenda.callbacks_on(db, desk, plan, plan.today.workday),
    tasks: agenda.tasks_on(db, desk, plan, plan.today.workday),
    next_up: queue[..shown].map(id => Contact { id, details: desk.prospect(db, id).details }),
    queue_size: queue.size,
  }
}

// Nothing calls this. It proves that if a rep looks at their screen and then starts some of their
// queue, that's accepted exactly when they chose no more than the screen offered.
pub fn start_accepts_what_is_offered(
  user: User,
  edit db: State,
  now: Now,
  position: Int,
  ids: List<Text>,
) -> Bool fails nothing {
  claim if outreach.are_queued(old db, user.id, ids) { result }

  shown = (of(user, db, now, none) catch _ { return true }) else return true
  offer = shown.offers.get(position) else return true
  outreach.start(user, edit db, now, ids, Seen.of(offer.listed)) catch _ {
    return ids.size > offer.count
  }

  ids.size <= offer.count
}

pub data DayList { callbacks: List<CallbackTask> = [], tasks: List<Task> = [] }

// The work of one of the coming days. The plan has no past, so an earlier day has none.
export query tasks_on(user: User, db: State, now: Now, rep_id: Text, date: Date) -> DayList {
  claim if succeeds { access.may_see_rep(db, user, rep_id) }

  desk = access.desk(db, user, rep_id)
  plan = desk.plan(db, now)
  if date < plan.today.date { return DayList {} }
  day = plan.calendar.workday(date)
  DayList {
    callbacks: agenda.callbacks_on(db, desk, plan, day),
    tasks: agenda.tasks_on(db, desk, plan, day),
  }
}

// Looking up one prospect, with their steps and their reply.
import time { Date }
import server/backend { Now, User }
import ./access
import ./agenda { ShownStep }
import ./outreach { ShownReply }
import ./plan { Plan }
import ./prospects { Contact }
import ./run { Run }
import ./state { State }

pub data Profile {
  contact: Contact,
  rep_id: Text,
  rep_name: Text,
  is_own: Bool,
  progress: Progress?,
}

pub data Progress {
  pattern_name: Text,
  started_on: Date,
  steps: List<ShownStep>,
  dropped_steps: Int,  // How many a reply has made needless.
  reply: ShownReply?,
  can_unstart: Bool,
}

export query profile(user: User, db: State, now: Now, id: Text) -> Profile {
  claim succeeds
    == (db.prospects.row(id) is some(stored) and access.may_see_rep(db, user, stored.owner))

  desk = access.desk_with(db, user, id)
  prospect = desk.prospect(db, id)
  Profile {
    contact: Contact { id, details: prospect.details },
    rep_id: desk.rep_id(),
    rep_name: db.name_of(desk.rep_id()),
    is_own: desk.rep_id() == user.id,
    progress: desk.run(db, id).map(run => progress(desk.plan(db, now), run, prospect.reply_note)),
  }
}

fn progress(plan: Plan, run: Run, note: Str) -> Progress {
  planned = run.planned_days(plan.today.workday).size
  Progress {
    pattern_name: run.pattern_name,
    started_on: run.start.date,
    steps: List.filled_by(planned, index => agenda.shown_step(plan, run, index)),
    dropped_steps: run.steps.size - planned,
    reply: run.reply.map(reply => ShownReply { outcome: reply.outcome, date: reply.date, note }),
    can_unstart: run.is_untouched(),
  }
}

// Looking up one prospect, with their steps, their reply and their callbacks.
import time { Date }
import server/backend { Now, User }
import ./access
import ./agenda { ShownCallback, ShownStep }
import ./outreach { ShownReply }
import ./plan { Plan }
import ./prospects { Dossier }
import ./run { Run }
import ./state { Prospect, State }

pub data Profile {
  dossier: Dossier,
  rep_id: Text,
  rep_name: Text,
  is_own: Bool,
  progress: Progress?,
}

pub data Progress {
  pattern_name: Text,
  started_on: Date,
  steps: List<ShownStep>,
  dropped_steps: Int,  // How many a reply has made needless.
  reply: ShownReply?,
  callbacks: List<ShownCallback>,
  can_unstart: Bool,
}

export query profile(user: User, db: State, now: Now, id: Text) -> Profile {
  claim succeeds
    == (db.prospects.row(id) is some(stored) and access.may_see_rep(db, user, stored.owner))

  desk = access.desk_with(db, user, id)
  (prospect, dossier) = (desk.prospect(db, id), prospects.dossier_of(db, desk, id))
  Profile {
    dossier,
    rep_id: desk.rep_id(),
    rep_name: db.name_of(desk.rep_id()),
    is_own: desk.rep_id() == user.id,
    progress: desk.run(db, id)
      .map(run => progress(desk.plan(db, now), run, prospect, dossier.reply)),
  }
}

fn progress(plan: Plan, run: Run, prospect: Prospect, reply: ShownReply?) -> Progress {
  planned = run.planned_days(plan.today.workday).size
  Progress {
    pattern_name: run.pattern_name,
    started_on: run.start.date,
    steps: List.filled_by(planned, index => agenda.shown_step(plan, run, index)),
    dropped_steps: run.steps.size - planned,
    reply,
    callbacks: List.filled_by(
      run.callbacks.size,
      index => agenda.shown_callback(plan, run, prospect, index),
    ),
    can_unstart: run.is_untouched(),
  }
}

// Looking up one prospect, with their steps, their reply, their callbacks and their earlier tries.
import time { Date }
import server/backend { Now, User }
import ./access
import ./agenda { ShownCallback, ShownStep }
import ./outreach { ShownReply }
import ./plan { Plan }
import ./prospects { Dossier }
import ./run { Run }
import ./state { Prospect, State }

pub data Profile {
  dossier: Dossier,
  rep_id: Text,
  rep_name: Text,
  is_own: Bool,
  progress: Progress?,
  earlier_tries: List<EarlierTry>,  // The oldest is first.
}

pub data EarlierTry { pattern_name: Text, started_on: Date, ended_on: Date }

pub data Progress {
  pattern_name: Text,
  started_on: Date,
  steps: List<ShownStep>,
  dropped_steps: Int,  // How many a reply has made needless.
  reply: ShownReply?,
  callbacks: List<ShownCallback>,
  can_unstart: Bool,
  can_try_again: Bool,
}

export query profile(user: User, db: State, now: Now, id: Text) -> Profile {
  claim succeeds
    == (db.prospects.row(id) is some(stored) and access.may_see_rep(db, user, stored.owner))

  desk = access.desk_with(db, user, id)
  (prospect, dossier) = (desk.prospect(db, id), prospects.dossier_of(db, desk, id))
  Profile {
    dossier,
    rep_id: desk.rep_id(),
    rep_name: db.name_of(desk.rep_id()),
    is_own: desk.rep_id() == user.id,
    progress: desk.run(db, id)
      .map(run => progress(desk.plan(db, now), run, prospect, dossier.reply)),
    earlier_tries: desk.earlier_tries(db, id).map(run => EarlierTry {
      pattern_name: run.pattern_name,
      started_on: run.start.date,
      ended_on: run.ticks.last()?.date else panic("each of its steps was ticked"),
    }),
  }
}

fn progress(plan: Plan, run: Run, prospect: Prospect, reply: ShownReply?) -> Progress {
  planned = run.planned_days(plan.today.workday).size
  Progress {
    pattern_name: run.pattern_name,
    started_on: run.start.date,
    steps: List.filled_by(planned, index => agenda.shown_step(plan, run, index)),
    dropped_steps: run.steps.size - planned,
    reply,
    callbacks: List.filled_by(
      run.callbacks.size,
      index => agenda.shown_callback(plan, run, prospect, index),
    ),
    can_unstart: run.is_untouched(),
    can_try_again: run.went_unanswered(),
  }
}

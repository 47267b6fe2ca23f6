// Which start a prospect is on. A screen sends back the one that it showed with each request that
// acts on it, so that an old screen can't act on a later one.
import calls { Seen }
import time { Date }
import server/backend { User }
import ../share/pattern { Step }
import ./access { Desk }
import ./run { Run }
import ./state { State }

// `start` is none while they're waiting, or if they replied then.
pub data CurrentTry { earlier_tries: Int = 0, start: Start? = none }

pub data Start { pattern_name: Text, steps: List<Step>, date: Date }

pub fn of(db: State, desk: Desk, id: Str) -> CurrentTry {
  CurrentTry {
    earlier_tries: db.tries.count_under((desk.rep_id(), id)),
    start: start_of(desk.run(db, id)),
  }
}

fn start_of(saved: Run?) -> Start? {
  run = try saved
  if not run.has_pattern() { return none }
  Start { pattern_name: run.pattern_name, steps: run.steps, date: run.start.date }
}

// Whether the prospect hasn't since been tried again, or started on another pattern or day.
pub spec fn CurrentTry.still_holds(self, db: State, rep_id: Str, id: Str) -> Bool {
  if @earlier_tries != db.tries.count_under((rep_id, id)) { return false }
  run = db.runs.row((rep_id, id)) else return @start is none
  shown = @start else return run.steps.is_empty()
  not run.steps.is_empty()
    and shown.pattern_name == run.pattern_name
    and shown.steps == run.steps
    and shown.date == run.start.date
}

// Refuses unless the user may change the prospect, who's on the start that the user was shown.
pub fn check_as_seen(db: State, user: User, id: Str, seen: Seen<CurrentTry>) {
  claim succeeds
    == (access.may_see_team(db, user)
      and db.prospects.row(id)?.owner == user.id
      and seen.value.still_holds(db, user.id, id))

  name = access.own_prospect(db, user, id).details.name
  current = of(db, access.own_desk(db, user), id)
  change = what_happened(seen.value, current)
  seen.check_unchanged(
    current,
    message: "{name} has been {change} since this was shown, so nothing was saved.",
  )
}

pub fn run_as_seen(db: State, user: User, id: Str, seen: Seen<CurrentTry>) -> Run {
  check_as_seen(db, user, id, seen)
  access.own_run(db, user, id)
}

fn what_happened(shown: CurrentTry, current: CurrentTry) -> Text {
  if current.earlier_tries != shown.earlier_tries { return "tried again" }
  if current.start is none { return "put back in the queue" }
  if shown.start is none { "started" } else { "started on another pattern or day" }
}

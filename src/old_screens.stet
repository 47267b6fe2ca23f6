// Keeps a screen that showed one of a prospect's starts from acting on a later one.
import calls { Seen }
import codec
import json { Json }
import sha256
import time { Date }
import server/backend { User }
import ../share/current_try { CurrentTry }
import ../share/pattern { Step }
import ./access { Desk }
import ./run { Run }
import ./state { State }

pub fn current_try_of(db: State, desk: Desk, id: Str) -> CurrentTry {
  CurrentTry {
    earlier_tries: db.tries.count_under((desk.rep_id(), id)),
    start: digest_of(desk.run(db, id)),
  }
}

// What tells one start of a try from another.
data Start { pattern_name: Text, steps: List<Step>, date: Date }

Start is Json

fn digest_of(saved: Run?) -> Text {
  run = saved else return ""
  if run.is_late_reply() { return "" }
  start = Start { pattern_name: run.pattern_name, steps: run.steps, date: run.start.date }
  codec.hex(sha256.sha256(json.encode(start)))
}

// Whether the prospect hasn't since been tried again, or started on another pattern or day.
pub spec fn still_holds(shown: CurrentTry, db: State, rep_id: Str, id: Str) -> Bool {
  shown.earlier_tries == db.tries.count_under((rep_id, id))
    and shown.start == digest_of(db.runs.row((rep_id, id)))
}

// Refuses unless the user may change the prospect, who's on the start that the user was shown.
pub fn check_as_seen(db: State, user: User, id: Str, seen: Seen<CurrentTry>) {
  claim succeeds
    == (access.may_see_team(db, user)
      and db.prospects.row(id)?.owner == user.id
      and still_holds(seen.value, db, user.id, id))

  name = access.own_prospect(db, user, id).details.name
  current = current_try_of(db, access.own_desk(db, user), id)
  change = what_happened(seen.value, current)
  seen.check_unchanged(
    current,
    message: "{name} has been {change} since this was shown, so nothing was saved.",
  )
}

pub fn run_as_seen(db: State, user: User, id: Str, seen: Seen<CurrentTry>) -> Run {
  check_as_seen(db, user, id, seen)
  access.own_run(db, user, id)
}

fn what_happened(shown: CurrentTry, current: CurrentTry) -> Text {
  if current.earlier_tries != shown.earlier_tries { return "tried again" }
  if not current.is_on_a_pattern() { return "put back in the queue" }
  if shown.is_on_a_pattern() { "started on another pattern or day" } else { "started" }
}

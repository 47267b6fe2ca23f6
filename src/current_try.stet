// Which start a prospect is on. A screen sends back the one that it showed with each request that
// acts on it, so that an old screen can't act on a later one.
import calls { Seen }
import time { Date }
import server/backend { User }
import ../share/pattern { Step }
import ./access { Desk }
import ./run { Run }
import ./state { State }

// `start` is none while they're waiting.
pub data CurrentTry { earlier_tries: Int = 0, start: Start? = none }

pub data Start { pattern_name: Text, steps: List<Step>, date: Date }

pub fn of(db: State, desk: Desk, id: Str) -> CurrentTry {
  CurrentTry {
    earlier_tries: db.tries.count_under((desk.rep_id(), id)),
    start: desk.run(db, id)
      .map(run => Start { pattern_name: run.pattern_name, steps: run.steps, date: run.start.date }),
  }
}

// Whether the prospect hasn't since been tried again, or started on another pattern or day.
pub spec fn CurrentTry.still_holds(self, db: State, rep_id: Str, id: Str) -> Bool {
  @earlier_tries == db.tries.count_under((rep_id, id))
    and match (@start, db.runs.row((rep_id, id))) {
      (some(shown), some(run)) => shown.pattern_name == run.pattern_name
        and shown.steps == run.steps
        and shown.date == run.start.date
      (shown, run) => shown is none and run is none
    }
}

// Returns the prospect's run if the user may change it, and it's the one that they were shown.
pub fn run_as_seen(db: State, user: User, id: Str, seen: Seen<CurrentTry>) -> Run {
  claim succeeds
    == (access.may_see_team(db, user)
      and db.prospects.row(id)?.owner == user.id
      and db.runs.has((user.id, id))
      and seen.value.still_holds(db, user.id, id))
  claim if succeeds { identical(db.runs.row((user.id, id)), some(result)) }

  name = access.own_prospect(db, user, id).details.name
  current = of(db, access.own_desk(db, user), id)
  change = what_happened(seen.value, current)
  seen.check_unchanged(
    current,
    message: "{name} has been {change} since this was shown, so nothing was saved.",
  )
  access.own_run(db, user, id)
}

fn what_happened(shown: CurrentTry, current: CurrentTry) -> Text {
  if current.earlier_tries != shown.earlier_tries { return "tried again" }
  if current.start is none { "put back in the queue" } else { "started on another pattern or day" }
}

// These tests break each rule in `State.rules` on purpose. The mutations never do, so nothing else
// would notice if a rule were weakened or removed.
import ../share/pattern { StepDay }
import ./callback { Callback, Callbacks }
import ./run { Reply }
import ./test_helpers/samples { calls_on, march, promised_for }

fn prospect_of(rep_id: Str) -> Private<Prospect> {
  Private(rep_id, Prospect { details: Details { name: "Ida" } })
}

const now = march(1).start_of_day()

fn days_from_now(count: Int) -> Day {
  workday = Calendar([]).workday(march(1)) + count
  Day { workday, date: Calendar([]).date(workday) }
}

fn run_on(days: [StepDay], start: Int = 0) -> Run {
  Run { pattern_name: "Calls", steps: calls_on(days).steps, start: days_from_now(start) }
}

// Ann's limit is 1. She called Ida on Friday, and is to call again tomorrow. Joe is in her queue.
fn sample() -> State {
  var db = State {}
  db.limits.put("ann", 1)
  for id in ["ida", "joe"] { db.prospects.put(id, prospect_of("ann")) }
  db.runs.put(("ann", "ida"), Run { ..run_on([1, 3], start: -1), ticks: [days_from_now(-1)] })
  db
}

// Returns the name of the rule that `user_id` would break by making this edit, if any.
fn broken_by(user_id: Str, role: Role = :rep, make_edit: fn(edit State)) -> Text? {
  broken_in(sample(), user_id, role, make_edit)
}

fn broken_in(before: State, user_id: Str, role: Role = :rep, make_edit: fn(edit State)) -> Text? {
  var after = copy before, tx = saved_state.fake_tx(user_id, now, role.rank())
  make_edit(edit after)
  saved_state.run_rules(before, after, edit tx)
  tx.broken_rule.map(rule => "{rule.text()}")
}

test "only a lead can set someone else's name" {
  expect broken_by("ann", db => db.names.put("ann", "Ann")) is none
  expect broken_by("bo", :lead, db => db.names.put("ann", "Ann")) is none
  expect broken_by("bo", db => db.names.put("ann", "Ann"))
    == "only a lead can set someone else's name"
}

test "only a lead changes the patterns" {
  expect broken_by("lee", :lead, db => db.patterns.put("1", calls_on([1]))) is none
  expect broken_by("ann", db => db.patterns.put("1", calls_on([1])))
    == "only a lead changes the patterns"
}

test "only a lead changes a daily limit" {
  expect broken_by("lee", :lead, db => db.limits.put("ann", 9)) is none
  expect broken_by("ann", db => db.limits.put("ann", 9)) == "only a lead changes a daily limit"
}

test "only a lead changes the time zone" {
  expect broken_by("lee", :lead, db => { db.time_zone = "Asia/Tokyo" }) is none
  expect broken_by("ann", db => { db.time_zone = "Asia/Tokyo" })
    == "only a lead changes the time zone"
}

test "reps change only their own prospects" {
  (rule, role) = ("reps change only their own prospects", each(Role.rep, Role.admin))
  expect broken_by("ann", db => db.prospects.remove("joe")) is none
  expect broken_by("bo", role, db => db.prospects.remove("joe")) == rule
  expect broken_by("bo", role, db => db.prospects.put("joe", prospect_of("bo"))) == rule
  expect broken_by("bo", role, db => db.runs.remove(("ann", "ida"))) == rule
  expect broken_by("bo", role, db => db.prospects.put("kim", prospect_of("ann"))) == rule
}

test "no add leaves a rep with over 20,000 prospects" {
  (rule, count) = ("no add leaves a rep with over 20,000 prospects", each(19_999, 20_000, 20_002))
  var before = sample()
  for i in 2..count { before.prospects.put("{i}", prospect_of("ann")) }
  adding = broken_in(before, "ann", db => db.prospects.put("kim", prospect_of("ann")))
  expect if count < 20_000 { adding is none } else { adding == rule }

  renamed = Private("ann", Prospect { details: Details { name: "Joe" } })
  expect broken_in(before, "ann", db => db.prospects.put("joe", renamed)) is none
  expect broken_in(before, "ann", db => db.prospects.remove("joe")) is none
  expect broken_in(before, "lee", :lead, db => db.prospects.put("kim", prospect_of("lee"))) is none
}

fn broken_by_saving(prospect_id: Str, run: Run) -> Text? {
  broken_by("ann", db => db.runs.put(("ann", prospect_id), run))
}

test "no work is added to a full day" {
  rule = "no work is added to a full day"
  expect broken_by_saving("joe", run_on([1, 3])) is none
  expect broken_by_saving("joe", run_on([1, each(1, 2)])) == rule
  expect broken_by_saving("joe", run_on([1, 60, 60])) == rule
}

test "a run starts today, and keeps its steps" {
  rule = "a run starts today, and keeps its steps"
  expect broken_by_saving("joe", run_on([1], start: each(-1, 5))) == rule
  expect broken_by_saving("ida", Run { ..run_on([1, 9], start: -1), ticks: [days_from_now(-1)] })
    == rule
}

test "a step is ticked once it's due, and undone only that day" {
  rule = "a step is ticked once it's due, and undone only that day"
  (friday, today) = (days_from_now(-1), days_from_now(0))
  ida = run_on([1, 3], start: -1)
  expect broken_by_saving("ida", Run { ..ida, ticks: [friday, today] }) == rule
  expect broken_by_saving("ida", Run { ..ida, ticks: [today] }) == rule
  expect broken_by_saving("ida", Run { ..ida, ticks: [] }) == rule
}

test "no step is ticked after a reply, or two at once" {
  rule = "a step is ticked once it's due, and undone only that day"
  (friday, today) = (days_from_now(-1), days_from_now(0))
  joe = run_on([1, 1], start: -1)
  replied = Run { ..joe, reply: Reply { outcome: :meeting, date: friday.date } }
  expect broken_by_changing(joe, Run { ..joe, ticks: [today] }) is none
  expect broken_by_changing(joe, Run { ..replied, ticks: [today] }) is none
  expect broken_by_changing(joe, Run { ..joe, ticks: [friday] }) == rule
  expect broken_by_changing(joe, Run { ..joe, ticks: [today, today] }) == rule
  expect broken_by_changing(replied, Run { ..replied, ticks: [today] }) == rule
}

// Ann has plenty of room here.
fn broken_by_changing(was: Run, run: Run?) -> Text? {
  var before = sample()
  before.limits.put("ann", 9)
  before.runs.put(("ann", "joe"), was)
  broken_in(before, "ann", db => {
    if run is some(kept) {
      db.runs.put(("ann", "joe"), kept)
    } else {
      db.runs.remove(("ann", "joe"))
    }
  })
}

const work_rule =
  "a run goes only by a delete, by trying again, or by undoing a bare start or late reply"

test "a run that's been worked on goes only with its prospect" {
  (rule, joe) = (work_rule, run_on([1, 3]))
  expect broken_by_changing(joe, none) is none
  expect broken_by_changing(Run { ..joe, ticks: [joe.start] }, none) == rule
  expect broken_by_changing(Run { ..joe, reply: Reply { outcome: :meeting, date: march(1) } }, none)
    == rule
  expect broken_by("ann", db => {
    db.runs.remove(("ann", "ida"))
    db.prospects.remove("ida")
  }) is none
}

// Joe replied on Friday.
fn joe_with(callbacks: Callbacks) -> Run {
  Run { ..run_on([1], start: -1), reply: Reply { outcome: :not_now, date: march(-2) }, callbacks }
}

fn broken_by_callbacks(was: Callbacks, callbacks: Callbacks) -> Text? {
  broken_by_changing(joe_with(was), joe_with(callbacks))
}

const callback_rule = "a callback is booked ahead, ticked once it's due, and then kept"

test "a callback is booked or moved only to a working day in the coming year" {
  was: Callbacks = if each(true, false) { [] } else { [promised_for(2)] }
  expect broken_by_callbacks(was, [promised_for(each(1, 367))]) is none
  for day in [-2, 6, 368] {
    expect broken_by_callbacks(was, [promised_for(day)]) == callback_rule
  }
}

test "a callback is ticked once it's due, and undone only that day" {
  (friday, today) = (days_from_now(-1), days_from_now(0))
  (late, early) = (promised_for(-2), promised_for(2))
  expect broken_by_callbacks([late], [Callback { ..late, tick: today }, early]) is none
  expect broken_by_callbacks([Callback { ..late, tick: today }], [late]) is none
  expect broken_by_callbacks([late], [Callback { ..late, tick: friday }]) == callback_rule
  expect broken_by_callbacks([early], [Callback { ..early, tick: today }]) == callback_rule
  expect broken_by_callbacks([], [Callback { ..promised_for(1), tick: today }]) == callback_rule
  expect broken_by_callbacks([Callback { ..late, tick: friday }], [late]) == callback_rule
}

test "a callback that's done stays, and only the latest one's answer changes" {
  (done, open) = (Callback { ..promised_for(-2), tick: days_from_now(-1) }, promised_for(2))
  answered = Callback { ..done, outcome: :meeting }
  expect broken_by_callbacks([done, open], [done]) is none
  expect broken_by_callbacks([done], [answered]) is none
  expect broken_by_callbacks([done], []) == callback_rule
  expect broken_by_callbacks([done], [open]) == callback_rule
  expect broken_by_callbacks([done], [Callback { ..done, tick: days_from_now(0) }]) == callback_rule
  expect broken_by_callbacks([done, open], [answered, open]) == callback_rule
  expect broken_by_changing(joe_with([open]), none) == work_rule
}

test "no callback is added to a full day, even one that's after the last step" {
  var before = sample()
  before.prospects.put("kim", prospect_of("ann"))
  before.runs.put(("ann", "kim"), joe_with([promised_for(100)]))
  before.runs.put(("ann", "joe"), joe_with([]))
  for (day, is_full) in [(2, true), (100, true), (101, false)] {
    broken =
      broken_in(before, "ann", db => db.runs.put(("ann", "joe"), joe_with([promised_for(day)])))
    expect if is_full { broken == "no work is added to a full day" } else { broken is none }
  }
}

test "a run belongs to one of its rep's prospects" {
  rule = "a run belongs to one of its rep's prospects"
  expect broken_by_saving("nobody", run_on([1])) == rule
  expect broken_by("ann", db => db.prospects.remove("ida")) == rule
}

// Joe's only call was on Friday.
fn joe_unanswered() -> Run { Run { ..run_on([1], start: -1), ticks: [days_from_now(-1)] } }

fn broken_by_trying_again(was: Run, kept: [Run], is_removed: Bool = true) -> Text? {
  var before = sample()
  before.runs.put(("ann", "joe"), was)
  broken_in(before, "ann", db => {
    if is_removed { db.runs.remove(("ann", "joe")) }
    for i, run in kept { db.tries.put(("ann", "joe", "{i}"), run) }
  })
}

test "only a run with no reply becomes an earlier try" {
  (rule, joe) = ("only a run with no reply becomes an earlier try", joe_unanswered())
  replied = Run { ..joe, reply: Reply { outcome: :meeting, date: march(1) } }
  unfinished = Run { ..joe, steps: calls_on([1, 9]).steps }
  expect broken_by_trying_again(joe, [joe]) is none
  expect broken_by_trying_again(joe, []) == work_rule
  expect broken_by_trying_again(joe, [joe, joe]) == rule
  expect broken_by_trying_again(joe, [joe], is_removed: false) == rule
  expect broken_by_trying_again(replied, [each(replied, joe)]) == rule
  expect broken_by_trying_again(unfinished, [unfinished]) == rule
}

test "only someone who has an earlier try can reply with no pattern, and take that back" {
  reply = Reply { outcome: :not_now, date: march(1) }
  joe = Run { pattern_name: "", steps: [], start: days_from_now(0), reply }
  expect broken_by_saving("joe", joe) == "someone who was never started has no reply"

  var before = sample()
  before.tries.put(("ann", "joe", "1"), joe_unanswered())
  expect broken_in(before, "ann", db => db.runs.put(("ann", "joe"), joe)) is none
  expect broken_by_changing(joe, none) is none
  expect broken_by_changing(Run { ..joe, callbacks: [promised_for(2)] }, none) == work_rule
}

test "an earlier try never changes, and goes only with its prospect" {
  rule = "an earlier try never changes, and goes only with its prospect"
  key: TryKey = ("ann", "joe", "1")
  var before = sample()
  before.tries.put(key, joe_unanswered())
  renamed = Run { ..joe_unanswered(), pattern_name: "Visits" }
  expect broken_in(before, "ann", db => db.tries.put(key, renamed)) == rule
  expect broken_in(before, "ann", db => db.tries.remove(key)) == rule
  expect broken_in(before, "lee", :lead, db => db.tries.remove(key))
    == "reps change only their own prospects"
  expect broken_in(before, "ann", db => db.prospects.remove("joe"))
    == "an earlier try belongs to one of its rep's prospects"
  expect broken_in(before, "ann", db => {
    db.tries.remove(key)
    db.prospects.remove("joe")
  }) is none
}

test "the check at a release's start finds a step that was done early" {
  joe = run_on([1, 3], start: -5)
  for (second_day, is_early) in [(-3, true), (-2, false)] {
    var db = sample()
    db.runs.put(("ann", "joe"), Run {
      ..joe,
      ticks: [days_from_now(-4), days_from_now(second_day)],
    })

    expect db.finds_no_early_tick() != is_early
  }
}

fn day_off(day: Int) -> Break { Break { first: march(day), last: march(day), reason: "" } }

test "reps set their own time off, and leads the holidays" {
  rule = "reps set their own time off, and leads the holidays"
  expect broken_by("ann", db => db.breaks.put(("ann", "1"), day_off(2))) is none
  expect broken_by("lee", :lead, db => db.breaks.put((whole_team, "1"), day_off(2))) is none
  expect broken_by("lee", :lead, db => db.breaks.put(("ann", "1"), day_off(2))) == rule
  expect broken_by("ann", db => db.breaks.put((whole_team, "1"), day_off(2))) == rule
}

test "only someone on the team changes a plan" {
  rule = "only someone on the team changes a plan"
  var before = sample()
  before.runs.put(("ann", "joe"), run_on([1]))
  before.limits.remove("ann")
  expect broken_in(before, "ann", db => db.prospects.put("kim", prospect_of("ann"))) == rule
  expect broken_in(before, "ann", db => db.runs.remove(("ann", "joe"))) == rule
  expect broken_in(before, "ann", db => db.breaks.put(("ann", "1"), day_off(2))) == rule
  expect broken_in(before, "ann", :lead, db => db.breaks.put(("ann", "1"), day_off(2))) is none
}

test "only future days off can change" {
  rule = "only future days off can change"
  expect broken_by("ann", db => db.breaks.put(("ann", "1"), day_off(each(-5, 1)))) == rule
}

test "a break that has begun can be cut short, but not taken back" {
  rule = "only future days off can change"
  key: (Text, Text) = ("ann", "1")
  begun = Break { first: march(-2), last: march(3), reason: "" }
  var before = sample()
  before.breaks.put(key, begun)
  expect broken_in(before, "ann", db => db.breaks.put(key, Break { ..begun, last: march(1) }))
    is none
  expect broken_in(before, "ann", db => db.breaks.put(key, Break { ..begun, last: march(0) }))
    == rule
  expect broken_in(before, "ann", db => db.breaks.remove(key)) == rule
}

// These tests break each rule in `State.rules` on purpose. The mutations never do, so nothing else
// would notice if a rule were weakened or removed.
import ../share/pattern { calls_on }

fn prospect_of(rep_id: Str) -> Private<Prospect> {
  Private(rep_id, Prospect { details: Details { name: "Ida" } })
}

// Ann has one prospect, whose id is "ida".
fn sample() -> State {
  var db = State {}
  db.prospects.put("ida", prospect_of("ann"))
  db
}

// Returns the name of the rule that `user_id` would break by making this edit, if any.
fn broken_by(user_id: Str, role: Role = :rep, make_edit: fn(edit State)) -> Text? {
  before = sample()
  var after = copy before, tx = saved_state.fake_tx(user_id, Moment.epoch(), role.rank())
  make_edit(edit after)
  saved_state.run_rules(before, after, edit tx)
  tx.broken_rule.map(rule => "{rule.text()}")
}

test "only a lead can set someone else's name" {
  expect broken_by("ann", db => db.names.put("ann", "Ann")) is none
  expect broken_by("bo", :lead, db => db.names.put("ann", "Ann")) is none
  expect broken_by("bo", db => db.names.put("ann", "Ann"))
    == "only a lead can set someone else's name"
}

test "only a lead changes the patterns" {
  expect broken_by("lee", :lead, db => db.patterns.put("1", calls_on([1]))) is none
  expect broken_by("ann", db => db.patterns.put("1", calls_on([1])))
    == "only a lead changes the patterns"
}

test "only a lead changes a daily limit" {
  expect broken_by("lee", :lead, db => db.limits.put("ann", 9)) is none
  expect broken_by("ann", db => db.limits.put("ann", 9)) == "only a lead changes a daily limit"
}

test "reps change only their own prospects" {
  (rule, role) = ("reps change only their own prospects", each(Role.rep, Role.admin))
  expect broken_by("ann", db => db.prospects.remove("ida")) is none
  expect broken_by("bo", role, db => db.prospects.remove("ida")) == rule
  expect broken_by("bo", role, db => db.prospects.put("ida", prospect_of("bo"))) == rule
  expect broken_by("bo", role, db => db.prospects.put("joe", prospect_of("ann"))) == rule
}

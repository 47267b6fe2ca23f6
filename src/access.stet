// Who may see and do what. Queries and mutations get their rows from here, and don't test the user
// themselves. Those that are only for leads take `Staff`, and the server refuses anyone else.
import calls
import server/backend { User }
import server/private_rows { Reader }
import ./plan { Plan }
import ./roles { Role }
import ./run { Run }
import ./state { Prospect, State }

// The claims go by these two, and not by the functions below, so that a slip in one is noticed.
pub spec fn may_see_team(db: State, user: User) -> Bool {
  user.role >= Role.lead.rank() or db.limits.has(user.id)
}

pub spec fn may_see_rep(db: State, user: User, rep_id: Str) -> Bool {
  user.role >= Role.lead.rank() or (rep_id == user.id and db.limits.has(user.id))
}

pub fn is_lead(user: User) -> Bool { user.role >= Role.lead.rank() }

// Anyone can make an account. It's a lead's giving them a daily limit that puts them on the team.
pub fn is_on_team(db: State, user: User) -> Bool { is_lead(user) or db.limits.has(user.id) }

pub fn check_on_team(db: State, user: User) {
  if not is_on_team(db, user) {
    fail calls.forbidden("You aren't on the team yet. Ask your team lead for a daily limit.")
  }
}

// The right to see one rep's prospects and plan.
pub check Desk { reader: Reader }

// This is the only way to a Desk, and main.stet claims that nothing else can read a prospect.
pub fn desk(db: State, user: User, rep_id: Str) -> Desk {
  claim succeeds == may_see_rep(db, user, rep_id)
  claim if succeeds { result.reader.owner == rep_id }

  check_on_team(db, user)
  if rep_id != user.id and not is_lead(user) {
    fail calls.forbidden("Only a team lead can see someone else's plan.")
  }

  Desk { reader: private_rows.read_as(rep_id) }
}

pub fn own_desk(db: State, user: User) -> Desk { desk(db, user, user.id) }

// Another rep gets the same answer as if there were no such prospect.
const no_prospect = "There's no such prospect. They may have been deleted."

// The desk of the rep who has this prospect.
pub fn desk_with(db: State, user: User, prospect_id: Str) -> Desk {
  spec owner = db.prospects.row(prospect_id)?.owner
  claim succeeds == (owner is some(rep_id) and may_see_rep(db, user, rep_id))
  claim if succeeds { owner == result.reader.owner }

  stored = db.prospects.get(prospect_id) else fail calls.not_found(no_prospect)
  if stored.owner != user.id and not is_lead(user) { fail calls.not_found(no_prospect) }
  desk(db, user, stored.owner)
}

// Nothing calls this. It proves that a refusal doesn't tell one rep whether another has a prospect.
pub fn refusal_hides_others_prospects(edit db: State, user: User, id: Str) -> Bool fails nothing {
  claim result

  if user.role >= Role.lead.rank() or db.prospects.get(id)?.owner == user.id { return true }
  with_prospect = refusal_of(db, user, id)
  db.prospects.remove(id)
  with_prospect is not none and with_prospect == refusal_of(db, user, id)
}

fn refusal_of(db: State, user: User, id: Str) -> calls.CallError? {
  _ = desk_with(db, user, id) catch refusal { return refusal }
  none
}

// Returns the prospect if the user may change them.
pub fn own_prospect(db: State, user: User, id: Str) -> Prospect {
  claim succeeds == (may_see_team(db, user) and db.prospects.row(id)?.owner == user.id)

  found = desk_with(db, user, id)
  if found.rep_id() != user.id {
    fail calls.forbidden("Only {db.name_of(found.rep_id())} can change this prospect.")
  }

  found.prospect(db, id)
}

// Returns the prospect's run if the user may change it.
pub fn own_run(db: State, user: User, id: Str) -> Run {
  name = own_prospect(db, user, id).details.name
  db.runs.get((user.id, id)) else fail calls.invalid("{name} hasn't been started.")
}

pub fn Desk.rep_id(self) -> Str { @reader.owner }

// Gives the oldest first.
pub fn Desk.prospect_ids(self, db: State) -> List<Text> {
  db.prospects.all_with_key(it => it.rep, @rep_id()).keys()
}

pub fn Desk.prospect_count(self, db: State) -> Int {
  db.prospects.count_by(it => it.rep, @rep_id())
}

pub fn Desk.prospect(self, db: State, id: Str) -> Prospect {
  stored = db.prospects.get(id) else fail calls.not_found(no_prospect)
  stored.read(@reader) else fail calls.not_found(no_prospect)
}

pub fn Desk.plan(self, db: State, now: Moment) -> Plan { Plan(db, @rep_id(), now) }

// Returns none for a prospect who is still in the queue.
pub fn Desk.run(self, db: State, id: Str) -> Run? { db.runs.get((@rep_id(), id)) }

// Gives the oldest first.
pub fn Desk.earlier_tries(self, db: State, id: Str) -> List<Run> {
  db.tries.all().under((@rep_id(), id)).values()
}

// The ids of the prospects who are waiting to be started, from the front of the queue.
pub fn Desk.queue(self, db: State) -> List<Text> {
  claim result.all_distinct(id => id)
  claim every id: Text {
    result.has(id)
      == (db.prospects.row(id)?.owner == @rep_id() and db.runs.row((@rep_id(), id)) is none)
  }

  @in_queue_order(db, @prospect_ids(db).filter(id => not db.runs.has((@rep_id(), id))))
}

// Sorts prospects by when they were last tried again, or else added.
pub fn Desk.in_queue_order(self, db: State, ids: [Text]) -> List<Text> {
  claim is_permutation(result, ids)

  var places = Map<Text, Text>()
  for (_, id, try_id) in db.tries.all().under(@rep_id()).keys() { places[id] = try_id }
  ids.sorted_by(id => places.get(id) else id)
}

// What a scene has a rep or a lead do, by calling the server as the page would.
import calls { Edit, Seen }
import server/scenarios { TestClient, day, wait }
import ../../share/booking { Booking }
import ../../share/current_try { CurrentTry }
import ../../share/details { Details }
import ../../share/outcome { Outcome }
import ../../share/pattern { Pattern, StepDay, StepIndex }
import ../account { joined, signed_in }
import ../directory { Profile }
import ../outreach { ShownReply }
import ../patterns { ListedPattern }
import ../prospects
import ../team
import ../workload { DailyLimit }
import ./samples { calls_on }

// ## The team

// Returns someone who has joined, and whom the admin has given this limit.
pub fn new_rep(name: Str, limit: DailyLimit) -> TestClient {
  rep = joined(name)
  give_limit(rep, limit)
  rep
}

pub fn give_limit(rep: TestClient, limit: DailyLimit?) {
  me = rep.send(Server.account.me())
  _ = signed_in("admin").send(Server.team.set_limit(me.id, Edit.of(me.limit, limit)))
}

// Has the admin add a pattern with a call on each of these days.
pub fn add_pattern(days: [StepDay], name: Str = "Calls") -> Seen<ListedPattern> {
  save_pattern(Pattern { ..calls_on(days), name })
}

pub fn save_pattern(pattern: Pattern) -> Seen<ListedPattern> {
  lead = signed_in("admin")
  lead.send(Server.patterns.add(pattern.as_typed()))
  Seen.of(lead.send(Server.patterns.list()).last() else panic("it was just added"))
}

// ## A rep's prospects

// Adds prospects with these names to a rep's queue, and returns their ids.
pub fn queue(rep: TestClient, names: [Str]) -> List<Text> {
  rep.send(Server.prospects.add(names.map(name => Details { name }))).ids
}

// Adds prospects with these names, starts them, and returns their ids.
pub fn start_new(rep: TestClient, names: [Str], pattern: Seen<ListedPattern>) -> List<Text> {
  ids = queue(rep, names)
  rep.send(Server.outreach.start(ids, pattern))
  ids
}

pub fn profile_of(viewer: TestClient, id: Str) -> Profile {
  viewer.send(Server.directory.profile(id))
}

// ## What a screen that's opened now would send back
// A test needs these only for a request that it keeps for later, or has someone else send.

pub fn seen_try(viewer: TestClient, id: Str) -> Seen<CurrentTry> {
  Seen.of(profile_of(viewer, id).dossier.current_try)
}

pub fn seen_callback(viewer: TestClient, id: Str) -> Seen<Text> {
  latest = profile_of(viewer, id).progress?.callbacks.last()?.revision
  Seen.of(latest else panic("they have a callback"))
}

// ## Moving a prospect along, from a screen that's up to date

pub fn tick_step(rep: TestClient, id: Text, step: StepIndex) {
  rep.send(Server.outreach.tick(id, seen_try(rep, id), step))
}

pub fn tick_each(rep: TestClient, ids: [Text], step: StepIndex) {
  for id in ids { tick_step(rep, id, step) }
}

pub fn untick_step(rep: TestClient, id: Text, step: StepIndex) {
  rep.send(Server.outreach.untick(id, seen_try(rep, id), step))
}

pub fn send_reply(
  rep: TestClient,
  id: Text,
  outcome: Outcome,
  note: Str = "",
  during: StepIndex? = none,
  callback: Booking? = none,
) {
  seen = seen_try(rep, id)
  rep.send(
    Server.outreach.record_reply(id, seen, outcome, note, during: during, callback: callback)
  )
}

pub fn take_back(rep: TestClient, id: Text, reply: ShownReply) {
  rep.send(Server.outreach.take_back_reply(id, seen_try(rep, id), Seen.of(reply)))
}

pub fn put_back_in_queue(rep: TestClient, id: Text) {
  rep.send(Server.outreach.unstart(id, seen_try(rep, id)))
}

pub fn try_again(rep: TestClient, id: Text) {
  rep.send(Server.outreach.try_again(id, seen_try(rep, id)))
}

// ## A set-up that several files share

// Ann's limit is 4, and she calls on days 1, 3 and 10. She started three people on Monday the 1st,
// and kept up with them, so their last calls are on Friday the 12th. It's now Wednesday the 10th.
pub fn ann_before_a_busy_friday() -> TestClient {
  ann = new_rep("ann", 4)
  ids = start_new(ann, ["Ida", "Joe", "Kim"], add_pattern([1, 3, 10]))
  tick_each(ann, ids, 0)
  wait(day * 2)
  tick_each(ann, ids, 1)
  wait(day * 7)
  ann
}

// These call the server directly, as anyone could. A scene starts on Monday, March 1.
import tasks
import server/scenarios { TestClient }
import ../share/pattern { StepDay, calls_on }
import ./account { signed_in }
import ./main { play }
import ./prospects { queue }
import ./team { give_limit, new_rep }

with scenarios

// Has the admin add a pattern with a call on each of these days.
pub fn add_pattern(days: [StepDay]) -> Seen<ListedPattern> {
  lead = signed_in("admin")
  lead.send(Server.patterns.add(calls_on(days)))
  Seen.of(lead.send(Server.patterns.list()).last() else panic("it was just added"))
}

// Adds prospects with these names, starts them, and returns their ids.
pub fn start_new(rep: TestClient, names: [Str], pattern: Seen<ListedPattern>) -> List<Text> {
  ids = queue(rep, names)
  rep.send(Server.outreach.start(ids, pattern))
  ids
}

test "a start is refused once a day is full, and goes by the limit as it is now" {
  play(() => {
    (ann, pattern) = (new_rep("ann", 2), add_pattern([1, 10]))
    _ = start_new(ann, ["Ida", "Joe"], pattern)
    expect start_new(ann, ["Kim"], pattern) fails e
      and e.message == "There's no room on Friday, March 12. It has 2 of 2 steps planned."
    give_limit(ann, 3)
    _ = start_new(ann, ["Lou"], pattern)
  })
}

test "if only some of a batch would fit, nobody is started" {
  play(() => {
    (ann, pattern) = (new_rep("ann", 2), add_pattern([1, 3, 10]))
    ids = queue(ann, ["Ida", "Joe", "Kim"])
    expect ann.send(Server.outreach.start(ids, pattern)) fails e
      and e.message.starts_with(
        "Nobody was started, since Wednesday, March 3 has room for only 2 more."
      )
    ann.send(Server.outreach.start(ids[..2], pattern))
  })
}

test "six screens race to start a prospect each, and only the three that fit are started" {
  play(() => {
    simulate(only: [], () => {
      (ann, pattern) = (new_rep("ann", 3), add_pattern([1, 3, 10]))
      ids = queue(ann, ["a", "b", "c", "d", "e", "f"])
      replies =
        tasks.map_index(ids.size, i => ann.post_call(Server.outreach.start([ids[i]], pattern)))
      expect replies.count(reply => reply.status() == 200) == 3
      expect replies.count(reply => reply.contains("There's no room")) == 3
    })
  })
}

test "one rep's full days don't hold up another" {
  play(() => {
    pattern = add_pattern([1, 3])
    for name in ["ann", "bo", "cy"] { _ = start_new(new_rep(name, 1), ["Ida"], pattern) }
  })
}

test "nobody is started twice, or by someone else" {
  play(() => {
    (ann, bo, pattern) = (new_rep("ann", 5), new_rep("bo", 5), add_pattern([1, 3]))
    ids = queue(ann, ["Ida"])
    starting = Server.outreach.start(ids, pattern)
    expect bo.send(starting) fails e and e.kind is :not_found
    expect signed_in("admin").send(starting) fails e and e.kind is :forbidden
    expect ann.send(Server.outreach.start(ids + ids, pattern)) fails e and e.kind is :invalid
    ann.send(starting)
    expect ann.send(starting) fails e and e.message == "Ida has already been started."
  })
}

test "a pattern that has changed since it was shown starts nobody" {
  play(() => {
    (ann, lead, seen) = (new_rep("ann", 5), signed_in("admin"), add_pattern([1, 3]))
    _ = lead.send(Server.patterns.update(seen.value.id, calls.Edit.of(seen.value.pattern, calls_on([
      1, 4,
    ]))))
    expect start_new(ann, ["Ida"], seen) fails e and e.message.contains("has just been edited")
    lead.send(Server.patterns.delete(Seen.of(lead.send(Server.patterns.list())[0])))
    expect start_new(ann, ["Joe"], seen) fails e and e.message == "That pattern has been deleted."
  })
}

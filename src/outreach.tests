// These call the server directly, as anyone could. A scene starts on Monday, March 1.
import tasks
import server/scenarios { TestClient, day, kill, wait }
import ./account { signed_in }
import ./main { play }
import ./test_helpers/requests {
  add_pattern, give_limit, new_rep, put_back_in_queue, queue, seen_try, send_reply, start_new,
  tick_each, tick_step, untick_step,
}
import ./test_helpers/samples { calls_on, march, pattern_edit }

with scenarios

test "a start is refused once a day is full, and goes by the limit as it is now" {
  play(() => {
    (ann, pattern) = (new_rep("ann", 2), add_pattern([1, 10]))
    _ = start_new(ann, ["Ida", "Joe"], pattern)
    expect start_new(ann, ["Kim"], pattern) fails e
      and e.message == "There's no room on Friday, March 12. It has 2 of 2 steps planned."
    give_limit(ann, 3)
    _ = start_new(ann, ["Lou"], pattern)
  })
}

test "if only some of a batch would fit, nobody is started" {
  play(() => {
    (ann, pattern) = (new_rep("ann", 2), add_pattern([1, 3, 10]))
    ids = queue(ann, ["Ida", "Joe", "Kim"])
    expect ann.send(Server.outreach.start(ids, pattern)) fails e
      and e.message.starts_with(
        "Nobody was started, since Wednesday, March 3 has room for only 2 more."
      )
    ann.send(Server.outreach.start(ids[..2], pattern))
  })
}

test "six screens race to start a prospect each, and only the three that fit are started" {
  play(() => {
    simulate(only: [], () => {
      (ann, pattern) = (new_rep("ann", 3), add_pattern([1, 3, 10]))
      ids = queue(ann, ["a", "b", "c", "d", "e", "f"])
      replies =
        tasks.map_index(ids.size, i => ann.post_call(Server.outreach.start([ids[i]], pattern)))
      expect replies.count(reply => reply.status() == 200) == 3
      expect replies.count(reply => reply.contains("There's no room")) == 3
    })
  })
}

test "one rep's full days don't hold up another" {
  play(() => {
    pattern = add_pattern([1, 3])
    for name in ["ann", "bo", "cy"] { _ = start_new(new_rep(name, 1), ["Ida"], pattern) }
  })
}

test "nobody is started twice, or by someone else" {
  play(() => {
    (ann, bo, pattern) = (new_rep("ann", 5), new_rep("bo", 5), add_pattern([1, 3]))
    ids = queue(ann, ["Ida"])
    starting = Server.outreach.start(ids, pattern)
    expect bo.send(starting) fails e and e.kind is :not_found
    expect signed_in("admin").send(starting) fails e and e.kind is :forbidden
    expect ann.send(Server.outreach.start(ids + ids, pattern)) fails e and e.kind is :invalid
    ann.send(starting)
    expect ann.send(starting) fails e and e.message == "Ida has already been started."
  })
}

test "a pattern that has changed since it was shown starts nobody" {
  play(() => {
    (ann, lead, seen) = (new_rep("ann", 5), signed_in("admin"), add_pattern([1, 3]))
    _ = lead.send(Server.patterns.update(seen.value.id, pattern_edit(seen.value.pattern, calls_on([
      1, 4,
    ]))))
    expect start_new(ann, ["Ida"], seen) fails e and e.message.contains("has just been edited")
    lead.send(Server.patterns.delete(Seen.of(lead.send(Server.patterns.list())[0])))
    expect start_new(ann, ["Joe"], seen) fails e and e.message == "That pattern has been deleted."
  })
}

test "a start is refused if a later step would land on a full day, though today is empty" {
  play(() => {
    (ann, pattern) = (new_rep("ann", 1), add_pattern([1, 3, 10]))
    ida = start_new(ann, ["Ida"], pattern)
    tick_each(ann, ida, 0)
    wait(day * 2)
    tick_each(ann, ida, 1)
    wait(day * 7)
    expect start_new(ann, ["Joe"], pattern) fails e
      and e.message == "There's no room on Friday, March 12. It has 1 of 1 steps planned."
    wait(day)
    _ = start_new(ann, ["Kim"], pattern)
  })
}

test "work that was done today still counts, even once the prospect has replied" {
  play(() => {
    (ann, pattern) = (new_rep("ann", 1), add_pattern([1, 3]))
    ida = start_new(ann, ["Ida"], pattern)
    tick_each(ann, ida, 0)
    send_reply(ann, ida[0], :meeting)
    expect start_new(ann, ["Joe"], pattern) fails e and e.message.contains("Monday, March 1.")
    expect put_back_in_queue(ann, ida[0]) fails e and e.message.contains("in touch")
  })
}

test "a reply frees its days, and can only be taken back while they're free" {
  play(() => {
    (ann, pattern) = (new_rep("ann", 1), add_pattern([1, 3]))
    ida = copy start_new(ann, ["Ida"], pattern)[0]
    tick_step(ann, ida, 0)
    send_reply(ann, ida, :not_now, note: "Try in May")
    reply = ShownReply { outcome: :not_now, date: march(1), note: "Try in May" }
    taking_back = Server.outreach.take_back_reply(ida, seen_try(ann, ida), Seen.of(reply))

    // Today is full, but only of a step that has been done.
    ann.send(taking_back)
    send_reply(ann, ida, :not_now, note: "Try in May")

    wait(day)
    joe = copy start_new(ann, ["Joe"], add_pattern([1, 2]))[0]
    expect ann.send(taking_back) fails e and e.message.contains("no room on Wednesday, March 3")
    put_back_in_queue(ann, joe)
    ann.send(taking_back)
  })
}

test "a tick or a reply from an old screen is explained" {
  play(() => {
    ann = new_rep("ann", 5)
    ida = start_new(ann, ["Ida"], add_pattern([1, 3]))
    expect tick_each(ann, ida, 1) fails e and e.message == "That isn't their next step."
    tick_each(ann, ida, 0)
    expect tick_each(ann, ida, 1) fails e and e.message == "That step isn't due yet."

    wait(day * 2)
    expect tick_each(ann, ida, 0) fails e and e.message == "That step has already been ticked off."
    expect untick_step(ann, ida[0], 0) fails e and e.message.contains("on the day")

    replying = Server.outreach.record_reply(ida[0], seen_try(ann, ida[0]), :meeting, "")
    ann.send(replying)
    expect ann.send(replying) fails e and e.message == "Their reply has already been recorded."
    expect tick_each(ann, ida, 1) fails e and e.message.starts_with("They've replied")
  })
}

test "neither another rep nor a lead can move a prospect along" {
  play(() => {
    (ann, bo, lead) = (new_rep("ann", 5), new_rep("bo", 5), signed_in("admin"))
    ida = copy start_new(ann, ["Ida"], add_pattern([1, 3]))[0]
    reply = ShownReply { outcome: :meeting, date: march(1), note: "" }
    seen = seen_try(ann, ida)
    for call in [
      Server.outreach.tick(ida, seen, 0),
      Server.outreach.untick(ida, seen, 0),
      Server.outreach.record_reply(ida, seen, :meeting, ""),
      Server.outreach.take_back_reply(ida, seen, Seen.of(reply)),
      Server.outreach.unstart(ida, seen),
    ] {
      expect bo.send(call) fails e and e.kind is :not_found
      expect lead.send(call) fails e and e.message == "Only ann can change this prospect."
      ann.send(call)
    }
  })
}

test "a start is saved once through crashes, and its days are still full after a restart" {
  play(() => {
    (ann, pattern) = (new_rep("ann", 2), add_pattern([1, 3]))
    starting = Server.outreach.start(queue(ann, ["Ida", "Joe"]), pattern)
    same_call = ann.with_header("idempotency-key", "first-start")
    _ = simulate(() => same_call.post_call(starting))
    same_call.send(starting)

    kill()
    scenarios.start([])
    expect start_new(ann, ["Kim"], pattern) fails e and e.message.contains("2 of 2")
  })
}

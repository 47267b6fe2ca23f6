import calls { Edit, Seen }
import server/access_test { Customer }
import server/request_search
import server/scenarios { TestClient, anonymous }
import server/two_worlds
import ../share/booking { Booking }
import ../share/details { Details }
import ./account { joined, signed_in }
import ./callbacks
import ./days_off
import ./main { play }
import ./outreach { ShownReply }
import ./people { invited }
import ./team
import ./patterns
import ./prospects
import ./reset
import ./test_helpers/requests { add_pattern, give_limit, new_rep, profile_of, put_back_in_queue, seen_callback, seen_try, start_new, tick_step }
import ./test_helpers/samples { calls_on, days, march, pattern_edit }
import ./time_zone
import ./today

// This finds each export by itself, and fails if one lets a rep see or change what's another's, or
// use what's only for leads.
test "each route keeps users apart" with scenarios {
  set_time_limit(5m)
  access_test.run(play_with_a_pattern, set_up_users, [
    :shared("/_calls/account/join"),
    :shared("/_calls/reset/*"),
    :shared("/_calls/patterns/list"),
    // A date isn't anyone's own, since two reps may take the same days off.
    :shared_input("/_calls/days_off/add_time_off", "first"),
    :shared_input("/_calls/days_off/add_time_off", "last"),
  ])
}

// The test above lets a `:shared` route send anything. This one plays a scene twice, changing only
// a secret, and fails if any route then sends an outsider something different.
test "only a lead can tell what a rep's email address is" with scenarios {
  set_time_limit(5m)
  two_worlds.run(play, worlds => {
    (admin, (bo, _)) = (signed_in("admin"), invited("bo"))
    _ = worlds.secretly_either(
      owner: admin,
      outsiders: [bo, anonymous()],
      () => admin.post_call(Server.people.invite("Ann", "ann@example.com", :rep)),
      () => admin.post_call(Server.people.invite("Ann", "amy@example.com", :rep)),
    )
    for outsider in [bo, anonymous()] { try_guesses(outsider) }
  })
}

test "a rep can't tell anything about another's prospects or time off" with scenarios {
  set_time_limit(10m)
  two_worlds.run(play_with_a_pattern, worlds => {
    (ann, bo) = (new_rep("ann", 7), new_rep("bo", 5))
    ann_id = ann.send(Server.account.me()).id
    _ = worlds.secretly(owner: ann, outsiders: [bo], () => {
      work_on_prospects(ann, "ann")
      ann.post_call(Server.days_off.add_time_off(days(2, 3)))
    })

    try_guesses(bo)
    _ = bo.post_call(Server.today.tasks_on(ann_id, march(1)))

    // Nor does it tell Bo anything to use the names of Ann's prospects.
    (first, second) = (Details { name: "ann's first" }, Details { name: "ann's second" })
    added = bo.send(Server.prospects.add([first])).ids
    _ = bo.send(Server.prospects.update(added[0], Edit.of(first, second)))

    // Or to start someone, and undo it.
    bo.send(Server.outreach.start(added, Seen.of(bo.send(Server.patterns.list())[0])))
    put_back_in_queue(bo, added[0])
  })
}

// two_worlds would sign the outsiders in with the admin's own password, and then compare the random
// tokens that they got. So they only try a wrong one.
test "someone who has no limit can't tell anything about the team" with scenarios {
  set_time_limit(10m)
  two_worlds.run(play, except: ["POST /_calls/account/sign_in"], worlds => {
    (admin, ann, newcomer) = (signed_in("admin"), joined("ann"), joined("mal"))
    ann_id = ann.send(Server.account.me()).id
    _ = worlds.secretly(owner: admin, outsiders: [newcomer, anonymous()], () => {
      _ = admin.send(Server.team.set_limit(ann_id, Edit.of(none, 5)))
      admin.send(Server.patterns.add(calls_on([1, 3]).as_typed()))
      _ = start_new(ann, ["Ida"], Seen.of(ann.send(Server.patterns.list())[0]))
      admin.send(Server.days_off.add_holiday(days(2, 3)))
      admin.post_call(Server.time_zone.set(Seen.of("UTC"), "Pacific/Honolulu"))
    })

    for outsider in [newcomer, anonymous()] {
      try_guesses(outsider)
      _ = outsider.post_call(Server.today.tasks_on(ann_id, march(1)))
    }
  })
}

// These are the calls that two_worlds can't make up by itself, or is told to leave out.
fn try_guesses(outsider: TestClient) {
  _ = outsider.post_call(Server.account.sign_in("ann@example.com", "a-wrong-one"))
  _ = outsider.post_call(Server.reset.set_password("a-wrong-code", "a-password"))
  _ = outsider.post_call(Server.patterns.update("1", pattern_edit(calls_on([1, 3]), calls_on([1]))))
}

// Patterns and holidays belong to the whole team, so these aren't part of either rep's set-up.
fn play_with_a_pattern(scene: fn()) {
  play(() => {
    _ = add_pattern([1, 3])
    _ = add_pattern([1])
    signed_in("admin").send(Server.days_off.add_holiday(days(80, 80)))
    scene()
  })
}

// List what a lower role may use after `except`, so that a route that's added later is refused too.
const only_for_admins = """
  /_calls/people/* except /_calls/people/list /_calls/people/invite /_calls/people/withdraw
  /_calls/people/set_disabled
  """

// Someone with no limit can only see to their account, and be told that they have no plan.
const only_for_the_team = """
  /_calls/* except /_calls/account/* /_calls/reset/* /_calls/session /_calls/sign_out
  /_calls/today/of
  """

// This is called for each of two users, on one server. If the test can't make an export work, it
// prints a line to add here, and a release waits for that.
fn set_up_users(name: Str) -> Customer {
  (user, signed_out, admin) = (joined(name), joined("old-{name}"), signed_in("admin"))
  newcomer = joined("new-{name}")
  signed_out_id = signed_out.send(Server.account.me()).id
  expect signed_out.post("/_calls/sign_out", "").status() == 204
  ((clerk, _), (leaver, leaver_id)) =
    (invited("clerk-{name}", :lead), invited("left-{name}", :lead))

  // The test copies the first request that sets a limit, so that one is undone, and can work again.
  give_limit(clerk, 1)
  give_limit(clerk, none)
  give_limit(user, 7)
  work_on_prospects(user, name)
  user.send(Server.days_off.add_time_off(days(60, 61)))
  user.send(Server.days_off.add_time_off(days(50, 50)))
  user.send(Server.days_off.cancel_time_off(user.send(Server.days_off.upcoming()).time_off[0].id))
  third = Details { name: "{name}'s third" }
  gone = user.send(Server.prospects.add([third])).ids
  _ = user.send(Server.prospects.update(gone[0], Edit.of(third, Details { ..third, phone: "1" })))
  user.send(Server.prospects.delete(Seen.of(profile_of(user, gone[0]).dossier)))

  // The search can't read a mailed code, but it can copy this first half of joining.
  user.send(Server.account.join("late-{name}", "late-{name}@example.com", "a-password", none))

  // These come after the user's last request, so that the user can try those that only work once.
  for is_disabled in [true, false] {
    admin.send(Server.people.set_disabled(signed_out_id, is_disabled))
  }

  holiday = if name == access_test.names[0] { 70 } else { 71 }
  admin.send(Server.days_off.add_holiday(days(holiday, holiday)))

  // If it stayed, the other user would get one more count of callbacks, which looks like a leak.
  admin.send(Server.days_off.cancel_holiday(admin.send(Server.days_off.upcoming()).holidays[0].id))
  listed = copy admin.send(Server.patterns.list())[0]
  _ = admin.send(Server.patterns.update(listed.id, pattern_edit(listed.pattern, calls_on([1]))))
  _ = admin.send(Server.patterns.update(listed.id, pattern_edit(calls_on([1]), listed.pattern)))
  admin.send(Server.patterns.delete(add_pattern([1, 2])))
  admin.send(Server.time_zone.set(Seen.of("UTC"), "Pacific/Honolulu"))
  admin.send(Server.time_zone.set(Seen.of("Pacific/Honolulu"), "UTC"))
  Customer {
    people: [user],
    staff: [copy admin, copy clerk],  // They may see every user's data.
    staff_only: [
      "/_calls/people/*",
      "/_calls/team/*",
      "/_calls/time_zone/* except /_calls/time_zone/current",
      "/_calls/days_off/add_holiday",
      "/_calls/days_off/cancel_holiday",
      "/_calls/patterns/* except /_calls/patterns/list",
    ],
    refused: [
      (signed_out, "/_calls/account/me"),
      (clerk, only_for_admins),
      (newcomer, only_for_the_team),
    ],
    leavers: [(leaver, admin.new_call(Server.people.set_disabled(leaver_id, true)))],
  }
}

// These calls only work in order, so the test couldn't find them by itself.
fn work_on_prospects(rep: TestClient, name: Str) {
  pattern = Seen.of(rep.send(Server.patterns.list())[0])
  ids = start_new(rep, ["{name}'s first", "{name}'s second"], pattern)
  reply = ShownReply { outcome: :meeting, date: march(1), note: "{name}'s note" }

  // Everyone who's started on this pattern below is on the same day of their first try.
  first_try = seen_try(rep, ids[0])
  rep.send(Server.outreach.tick(ids[0], first_try, 0))
  rep.send(Server.outreach.untick(ids[0], first_try, 0))
  rep.send(Server.outreach.tick(ids[1], first_try, 0))
  for id in ids {
    rep.send(Server.outreach.record_reply(id, first_try, reply.outcome, reply.note))
  }

  rep.send(Server.outreach.take_back_reply(ids[0], first_try, Seen.of(reply)))
  rep.send(Server.outreach.unstart(ids[0], first_try))
  rep.send(Server.outreach.start(ids[..1], pattern))
  rep.send(Server.callbacks.book(ids[1], Booking { date: march(1), note: "{name}'s promise" }))
  moved = Booking { date: march(2), note: "{name}'s new promise" }
  rep.send(Server.callbacks.change(ids[1], seen_callback(rep, ids[1]), moved))
  rep.send(Server.callbacks.cancel(ids[1], seen_callback(rep, ids[1])))
  rep.send(Server.callbacks.book(ids[1], Booking { ..moved, date: march(1) }))
  rep.send(Server.callbacks.tick(ids[1], seen_callback(rep, ids[1])))
  rep.send(Server.callbacks.untick(ids[1], seen_callback(rep, ids[1])))
  rep.send(
    Server.callbacks.answer(
      ids[1],
      seen_callback(rep, ids[1]),
      :not_now,
      "{name}'s answer",
      callback: moved,
    )
  )

  // This one is left ready for a callback to be booked.
  next = copy start_new(rep, ["{name}'s next"], pattern)[0]
  rep.send(Server.outreach.record_reply(next, first_try, :not_interested, ""))

  // This one is left with an earlier try, and ready to be tried again.
  one_call = Seen.of(rep.send(Server.patterns.list())[1])
  silent = start_new(rep, ["{name}'s silent one"], one_call)
  unanswered = seen_try(rep, silent[0])
  rep.send(Server.outreach.tick(silent[0], unanswered, 0))
  rep.send(Server.outreach.try_again(silent[0], unanswered))
  waiting = seen_try(rep, silent[0])
  rep.send(Server.outreach.record_reply(silent[0], waiting, :interested, reply.note))
  late_reply = ShownReply { ..reply, outcome: :interested }
  rep.send(Server.outreach.take_back_reply(silent[0], waiting, Seen.of(late_reply)))
  rep.send(Server.outreach.start(silent, one_call))
  tick_step(rep, silent[0], 0)

  // That one's callback is left open, and this one's is left ticked.
  done = copy start_new(rep, ["{name}'s last"], pattern)[0]
  today = Booking { date: march(1) }
  rep.send(Server.outreach.record_reply(done, first_try, :not_now, "", during: 0, callback: today))
  rep.send(Server.callbacks.answer(done, seen_callback(rep, done), :meeting, ""))
  rep.send(Server.callbacks.untick(done, seen_callback(rep, done)))
  rep.send(Server.callbacks.tick(done, seen_callback(rep, done)))
}

// A seed takes several minutes, so this searches with eight, where --thorough would use 128.
test "no request breaks a rule" with scenarios {
  set_time_limit(20m)
  request_search.run(play_with_a_pattern, request_search.Seed(each(0..8)), set_up_users)
}

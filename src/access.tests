import calls { Edit, Seen }
import server/access_test { Customer }
import server/request_search
import server/scenarios { TestClient, anonymous }
import server/two_worlds
import ../share/booking { Booking }
import ../share/current_try { CurrentTry }
import ../share/details { Details }
import ../share/outcome { Outcome }
import ../share/pattern { StepDay }
import ./account { joined, signed_in }
import ./callbacks
import ./days_off
import ./main { play }
import ./outreach { ShownReply }
import ./people { invited }
import ./team
import ./patterns { ListedPattern }
import ./prospects
import ./reset
import ./test_helpers/requests {
  add_pattern, give_limit, new_rep, profile_of, put_back_in_queue, seen_callback, seen_try,
  start_new, tick_step,
}
import ./test_helpers/samples { calls_on, days, march, pattern_edit }
import ./time_zone
import ./today

// This finds each export by itself, and fails if one lets a rep see or change what's another's, or
// use what's only for leads.
test "each route keeps users apart" with scenarios {
  set_time_limit(5m)
  access_test.run(play_with_a_pattern, set_up_users, [
    :shared("/_calls/account/join"),
    :shared("/_calls/reset/*"),
    :shared("/_calls/patterns/list"),
    // A date isn't anyone's own, since two reps may take the same days off.
    :shared_input("/_calls/days_off/add_time_off", "first"),
    :shared_input("/_calls/days_off/add_time_off", "last"),
  ])
}

// The test above lets a `:shared` route send anything. This one plays a scene twice, changing only
// a secret, and fails if any route then sends an outsider something different.
test "only a lead can tell what a rep's email address is" with scenarios {
  set_time_limit(5m)
  two_worlds.run(play, worlds => {
    (admin, (bo, _)) = (signed_in("admin"), invited("bo"))
    _ = worlds.secretly_either(
      owner: admin,
      outsiders: [bo, anonymous()],
      () => admin.post_call(Server.people.invite("Ann", "ann@example.com", :rep)),
      () => admin.post_call(Server.people.invite("Ann", "amy@example.com", :rep)),
    )
    for outsider in [bo, anonymous()] { try_guesses(outsider) }
  })
}

test "a rep can't tell anything about another's prospects or time off" with scenarios {
  set_time_limit(10m)
  two_worlds.run(play_with_a_pattern, worlds => {
    (ann, bo) = (new_rep("ann", 7), new_rep("bo", 5))
    ann_id = ann.send(Server.account.me()).id
    _ = worlds.secretly(owner: ann, outsiders: [bo], () => {
      work_on_prospects(ann, "ann")
      ann.post_call(Server.days_off.add_time_off(days(2, 3)))
    })

    try_guesses(bo)
    _ = bo.post_call(Server.today.tasks_on(ann_id, march(1)))

    // Nor does it tell Bo anything to use the names of Ann's prospects.
    (first, second) = (Details { name: "ann's first" }, Details { name: "ann's second" })
    added = bo.send(Server.prospects.add([first])).ids
    _ = bo.send(Server.prospects.update(added[0], Edit.of(first, second)))

    // Or to start someone, and undo it.
    bo.send(Server.outreach.start(added, Seen.of(bo.send(Server.patterns.list())[0])))
    put_back_in_queue(bo, added[0])
  })
}

// two_worlds would sign the outsiders in with the admin's own password, and then compare the random
// tokens that they got. So they only try a wrong one.
test "someone who has no limit can't tell anything about the team" with scenarios {
  set_time_limit(10m)
  two_worlds.run(play, except: ["POST /_calls/account/sign_in"], worlds => {
    (admin, ann, newcomer) = (signed_in("admin"), joined("ann"), joined("mal"))
    ann_id = ann.send(Server.account.me()).id
    _ = worlds.secretly(owner: admin, outsiders: [newcomer, anonymous()], () => {
      _ = admin.send(Server.team.set_limit(ann_id, Edit.of(none, 5)))
      admin.send(Server.patterns.add(calls_on([1, 3]).as_typed()))
      _ = start_new(ann, ["Ida"], Seen.of(ann.send(Server.patterns.list())[0]))
      admin.send(Server.days_off.add_holiday(days(2, 3)))
      admin.post_call(Server.time_zone.set(Seen.of("UTC"), "Pacific/Honolulu"))
    })

    for outsider in [newcomer, anonymous()] {
      try_guesses(outsider)
      _ = outsider.post_call(Server.today.tasks_on(ann_id, march(1)))
    }
  })
}

// These are the calls that two_worlds can't make up by itself, or is told to leave out.
fn try_guesses(outsider: TestClient) {
  _ = outsider.post_call(Server.account.sign_in("ann@example.com", "a-wrong-one"))
  _ = outsider.post_call(Server.reset.set_password("a-wrong-code", "a-password"))
  _ = outsider.post_call(Server.patterns.update("1", pattern_edit(calls_on([1, 3]), calls_on([1]))))
}

// Patterns and holidays belong to the whole team, so these aren't part of either rep's set-up.
fn play_with_a_pattern(scene: fn()) {
  play(() => {
    _ = add_pattern([1, 3])
    _ = add_pattern([1])
    signed_in("admin").send(Server.days_off.add_holiday(days(80, 80)))
    scene()
  })
}

// List what a lower role may use after `except`, so that a route that's added later is refused too.
const only_for_admins = """
  /_calls/people/* except /_calls/people/list /_calls/people/invite /_calls/people/withdraw
  /_calls/people/set_disabled
  """

// Someone with no limit can only see to their account, and be told that they have no plan.
const only_for_the_team = """
  /_calls/* except /_calls/account/* /_calls/reset/* /_calls/session /_calls/sign_out
  /_calls/today/of
  """

const days_of_deleted_pattern: List<StepDay> = [1, 2]

// This is called for each of two users, on one server. If the test can't make an export work, it
// prints a line to add here, and a release waits for that.
fn set_up_users(name: Str) -> Customer {
  (user, signed_out, admin) = (joined(name), joined("old-{name}"), signed_in("admin"))
  newcomer = joined("new-{name}")
  signed_out_id = signed_out.send(Server.account.me()).id
  expect signed_out.post("/_calls/sign_out", "").status() == 204
  ((clerk, _), (leaver, leaver_id)) =
    (invited("clerk-{name}", :lead), invited("left-{name}", :lead))

  // The test copies the first request that sets a limit, so that one is undone, and can work again.
  give_limit(clerk, 1)
  give_limit(clerk, none)
  give_limit(user, 7)
  work_on_prospects(user, name)
  user.send(Server.days_off.add_time_off(days(60, 61)))
  user.send(Server.days_off.add_time_off(days(50, 50)))
  user.send(Server.days_off.cancel_time_off(user.send(Server.days_off.upcoming()).time_off[0].id))
  third = Details { name: "{name}'s third" }
  gone = user.send(Server.prospects.add([third])).ids
  _ = user.send(Server.prospects.update(gone[0], Edit.of(third, Details { ..third, phone: "1" })))
  user.send(Server.prospects.delete(Seen.of(profile_of(user, gone[0]).dossier)))

  // The search can't read a mailed code, but it can copy this first half of joining.
  user.send(Server.account.join("late-{name}", "late-{name}@example.com", "a-password", none))

  // These come after the user's last request, so that the user can try those that only work once.
  for is_disabled in [true, false] {
    admin.send(Server.people.set_disabled(signed_out_id, is_disabled))
  }

  holiday = if name == access_test.names[0] { 70 } else { 71 }
  admin.send(Server.days_off.add_holiday(days(holiday, holiday)))

  // If it stayed, the other user would get one more count of callbacks, which looks like a leak.
  admin.send(Server.days_off.cancel_holiday(admin.send(Server.days_off.upcoming()).holidays[0].id))
  listed = copy admin.send(Server.patterns.list())[0]
  _ = admin.send(Server.patterns.update(listed.id, pattern_edit(listed.pattern, calls_on([1]))))
  _ = admin.send(Server.patterns.update(listed.id, pattern_edit(calls_on([1]), listed.pattern)))
  admin.send(Server.patterns.delete(add_pattern(days_of_deleted_pattern)))
  admin.send(Server.time_zone.set(Seen.of("UTC"), "Pacific/Honolulu"))
  admin.send(Server.time_zone.set(Seen.of("Pacific/Honolulu"), "UTC"))
  Customer {
    people: [user],
    staff: [copy admin, copy clerk],  // They may see every user's data.
    staff_only: [
      "/_calls/people/*",
      "/_calls/team/*",
      "/_calls/time_zone/* except /_calls/time_zone/current",
      "/_calls/days_off/add_holiday",
      "/_calls/days_off/cancel_holiday",
      "/_calls/patterns/* except /_calls/patterns/list",
    ],
    refused: [
      (signed_out, "/_calls/account/me"),
      (clerk, only_for_admins),
      (newcomer, only_for_the_team),
    ],
    leavers: [(leaver, admin.new_call(Server.people.set_disabled(leaver_id, true)))],
  }
}

// ## A rep's work
// These calls only work in order, so the tests couldn't find them by themselves. The searches
// replay each request of the set-up, and slow down with each, so a try is read once and reused.

fn work_on_prospects(rep: TestClient, name: Str) {
  listed = rep.send(Server.patterns.list())
  (two_calls, one_call) = (Seen.of(listed[0]), Seen.of(listed[1]))
  ids = start_new(rep, ["{name}'s first", "{name}'s second"], two_calls)

  // Everyone who's started on this pattern below is on the same day of their first try.
  first_try = seen_try(rep, ids[0])
  undo_each_step(rep, name, ids[0], first_try, two_calls)
  leave_a_callback_open(rep, name, ids[1], first_try)
  leave_ready_for_a_callback(rep, start_new(rep, ["{name}'s next"], two_calls)[0], first_try)
  leave_ready_to_try_again(rep, name, one_call)
  leave_a_callback_ticked(rep, start_new(rep, ["{name}'s last"], two_calls)[0], first_try)
}

// This leaves the prospect just started.
fn undo_each_step(
  rep: TestClient,
  name: Str,
  id: Text,
  seen: Seen<CurrentTry>,
  pattern: Seen<ListedPattern>,
) {
  rep.send(Server.outreach.tick(id, seen, 0))
  rep.send(Server.outreach.untick(id, seen, 0))
  reply_and_take_it_back(rep, name, id, seen, :meeting)
  rep.send(Server.outreach.unstart(id, seen))
  rep.send(Server.outreach.start([id], pattern))
}

fn reply_and_take_it_back(
  rep: TestClient,
  name: Str,
  id: Text,
  seen: Seen<CurrentTry>,
  outcome: Outcome,
) {
  reply = ShownReply { outcome, date: march(1), note: "{name}'s note" }
  rep.send(Server.outreach.record_reply(id, seen, outcome, reply.note))
  rep.send(Server.outreach.take_back_reply(id, seen, Seen.of(reply)))
}

// On the way, this does each thing that can be done to a callback.
fn leave_a_callback_open(rep: TestClient, name: Str, id: Text, seen: Seen<CurrentTry>) {
  rep.send(Server.outreach.tick(id, seen, 0))
  rep.send(Server.outreach.record_reply(id, seen, :meeting, "{name}'s note"))
  rep.send(Server.callbacks.book(id, Booking { date: march(1), note: "{name}'s promise" }))
  moved = Booking { date: march(2), note: "{name}'s new promise" }
  rep.send(Server.callbacks.change(id, seen_callback(rep, id), moved))
  rep.send(Server.callbacks.cancel(id, seen_callback(rep, id)))

  rep.send(Server.callbacks.book(id, Booking { ..moved, date: march(1) }))
  rep.send(Server.callbacks.tick(id, seen_callback(rep, id)))
  rep.send(Server.callbacks.untick(id, seen_callback(rep, id)))
  reopened = seen_callback(rep, id)
  rep.send(Server.callbacks.answer(id, reopened, :not_now, "{name}'s answer", callback: moved))
}

fn leave_ready_for_a_callback(rep: TestClient, id: Text, seen: Seen<CurrentTry>) {
  rep.send(Server.outreach.record_reply(id, seen, :not_interested, ""))
}

// On the way, the prospect gets an earlier try and a late reply.
fn leave_ready_to_try_again(rep: TestClient, name: Str, one_call: Seen<ListedPattern>) {
  id = copy start_new(rep, ["{name}'s silent one"], one_call)[0]
  unanswered = seen_try(rep, id)
  rep.send(Server.outreach.tick(id, unanswered, 0))
  rep.send(Server.outreach.try_again(id, unanswered))
  reply_and_take_it_back(rep, name, id, seen_try(rep, id), :interested)
  rep.send(Server.outreach.start([id], one_call))
  tick_step(rep, id, 0)
}

fn leave_a_callback_ticked(rep: TestClient, id: Text, seen: Seen<CurrentTry>) {
  today = Booking { date: march(1) }
  rep.send(Server.outreach.record_reply(id, seen, :not_now, "", during: 0, callback: today))
  rep.send(Server.callbacks.answer(id, seen_callback(rep, id), :meeting, ""))
  rep.send(Server.callbacks.untick(id, seen_callback(rep, id)))
  rep.send(Server.callbacks.tick(id, seen_callback(rep, id)))
}

// ## The request search

// An add doesn't return the pattern's id, so the search can replay the set-up's delete only if it
// finds a pattern just like that one, in its place in the list. The first test can't have that,
// since it would take a pattern that one user's set-up leaves behind for a leak to the other.
fn set_up_for_search(name: Str) -> Customer {
  customer = set_up_users(name)
  _ = add_pattern(days_of_deleted_pattern)
  customer
}

// A seed takes several minutes, so this searches with eight, where --thorough would use 128.
test "no request breaks a rule" with scenarios {
  set_time_limit(20m)
  request_search.run(play_with_a_pattern, request_search.Seed(each(0..8)), set_up_for_search)
}

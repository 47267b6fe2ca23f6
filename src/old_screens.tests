// A screen that showed one start does nothing to a later one. Ann's limit is 2.
import calls { Seen }
import test_tabs { BrowserTab, css }
import server/scenarios { TestClient, day, wait }
import ../share/pattern { Pattern, Step, StepDay }
import ./main { play }
import ./outreach
import ./patterns { ListedPattern }
import ./test_helpers/requests {
  add_pattern, new_rep, profile_of, put_back_in_queue, queue, save_pattern, send_reply, start_new,
  take_back, tick_step, try_again, untick_step,
}
import ./test_helpers/screens { begin_reply, busy_days, says }

with scenarios, test_tabs

fn steps_done(rep: TestClient, id: Text) -> List<Bool> {
  (profile_of(rep, id).progress?.steps else []).map(step => step.is_done)
}

fn offline_screen(rep: TestClient, address: Str, browser: Str = "phone") -> BrowserTab {
  tab = rep.open_tab(address, browser: browser)
  tab.set_network(:offline)
  tab
}

fn reconnect(tab: BrowserTab) {
  tab.set_network(:ok)
  wait(30s)
}

test "an old tick, and a reply dialog left at “I did it”, don't tick a later try's first call" {
  (is_same_day, is_on_today) = (each(false, true), each(true, false))
  play(() => {
    (ann, once, calls) =
      (new_rep("ann", 2), add_pattern([1], name: "Once"), add_pattern([1, 3, 10]))
    kim = copy start_new(ann, ["Kim"], once)[0]
    address = if is_on_today { "/" } else { "/prospects/{kim}" }
    (phone, tab) = (offline_screen(ann, address), ann.open_tab(address))
    begin_reply(tab, "Kim", "Interested")
    tab.type("Note", "Send a quote")

    tick_step(ann, kim, 0)
    if not is_same_day { scenarios.move_clock(day) }
    try_again(ann, kim)
    wait(5s)
    ann.send(Server.outreach.start([kim], if is_same_day { once } else { calls }))
    wait(5s)
    none_done = List.filled(if is_same_day { 1 } else { 3 }, false)

    phone.click("Call Kim, step 1")
    reconnect(phone)
    expect steps_done(ann, kim) == none_done and says(phone, "Kim has been tried again")

    for _ in 0..2 {
      tab.click("Save reply")
      expect tab.has_text(css("dialog"), "Kim has been tried again")
      expect tab.value("Note") == "Send a quote"
    }

    expect steps_done(ann, kim) == none_done and profile_of(ann, kim).dossier.reply is none

    // Once it's opened again, it's about the new start.
    tab.click("Cancel")
    tab.click(css("button[aria-label='Record reply from Kim']"))
    tab.click("Interested")
    tab.click("Save reply")
    expect steps_done(ann, kim) == [true]
  })
}

test "an old untick doesn't erase a later try's tick" {
  play(() => {
    (ann, once, calls) =
      (new_rep("ann", 2), add_pattern([1], name: "Once"), add_pattern([1, 3, 10]))
    kim = copy start_new(ann, ["Kim"], once)[0]
    tick_step(ann, kim, 0)
    phone = offline_screen(ann, "/")
    scenarios.move_clock(day)
    try_again(ann, kim)
    ann.send(Server.outreach.start([kim], calls))
    tick_step(ann, kim, 0)

    phone.click("Call Kim, step 1")
    reconnect(phone)
    expect steps_done(ann, kim) == [true, false, false] and says(phone, "Kim has been tried again")
    ann.open_tab("/").click("Call Kim, step 1")
    expect steps_done(ann, kim) == [false, false, false]
  })
}

test "a later start on a pattern of the same name isn't undone, and stops a delete once" {
  play(() => {
    ann = new_rep("ann", 2)
    kim = copy start_new(ann, ["Kim"], add_pattern([1, 3, 10]))[0]
    first = offline_screen(ann, "/prospects/{kim}")
    second = offline_screen(ann, "/prospects/{kim}", browser: "tablet")
    put_back_in_queue(ann, kim)
    scenarios.move_clock(day)
    ann.send(Server.outreach.start([kim], add_pattern([1, 2, 3, 4])))

    first.click("Put back in the queue")
    reconnect(first)
    expect busy_days(ann.open_tab("/")) == ["Today 2: 1", "Wed 3: 1", "Thu 4: 1", "Fri 5: 1"]
    expect says(first, "Kim has been started on another pattern or day")

    second.click("Delete prospect")
    second.click("Delete")
    reconnect(second)
    expect steps_done(ann, kim).size == 4 and says(second, "has changed since")
    second.click("Delete prospect")
    second.click("Delete")
    expect profile_of(ann, kim) fails e and e.kind is :not_found
  })
}

// ## Every button, after every way of starting over

// How far Kim has got with a start.
type Stage = started | ticked | replied

// Each thing that a screen can do to a start. A slash comes between clicks.
table Press       | is_on_today: Bool | stage: Stage | clicks: Str {
  tick            | false             | :started     | "Call Kim, step 1"
  tick_on_today   | true              | :started     | "Call Kim, step 1"
  untick          | false             | :ticked      | "Call Kim, step 1"
  untick_on_today | true              | :ticked      | "Call Kim, step 1"
  reply           | false             | :started     | "Record reply from Kim / Not now / Save reply"
  reply_on_today  | true              | :ticked      | "Record reply from Kim / Not now / Save reply"
  take_back       | false             | :replied     | "Take back the reply"
  put_back        | false             | :started     | "Put back in the queue"
  try_again       | false             | :ticked      | "Try again / Add to the queue"
  delete          | false             | :started     | "Delete prospect / Delete"
}

// How the later start differs from the one that was shown. Each differs in just one way.
type Later = no_different | next_try | next_day | other_name | other_days | other_channel

fn bring_to(stage: Stage, rep: TestClient, id: Text, pattern: Seen<ListedPattern>) {
  rep.send(Server.outreach.start([id], pattern))
  match stage {
    :started => {}
    :ticked => tick_step(rep, id, 0)
    :replied => send_reply(rep, id, :not_now)
  }
}

fn undo(stage: Stage, rep: TestClient, id: Text) {
  match stage {
    :started => {}
    :ticked => untick_step(rep, id, 0)
    :replied => {
      reply = profile_of(rep, id).dossier.reply else panic("it was recorded")
      take_back(rep, id, reply)
    }
  }
}

// The later start is brought just as far as the one that was shown, so the press would fit it.
test "a press changes a prospect only if they're on the start that its screen showed" {
  set_time_limit(5m)
  (press, later) = (Press.all[each(0..Press.all.size)], Later.all[each(0..Later.all.size)])
  play(() => {
    (ann, once) = (new_rep("ann", 2), add_pattern([1], name: "Once"))
    kim = copy queue(ann, ["Kim"])[0]
    bring_to(press.stage, ann, kim, once)
    phone = offline_screen(ann, if press.is_on_today { "/" } else { "/prospects/{kim}" })

    undo(press.stage, ann, kim)
    if later is :next_try {
      tick_step(ann, kim, 0)
      try_again(ann, kim)
    } else {
      put_back_in_queue(ann, kim)
    }

    if later is :next_day { scenarios.move_clock(day) }
    bring_to(press.stage, ann, kim, match later {
      :other_name => add_pattern([1], name: "Just once")
      :other_days => add_pattern([1, 2], name: "Once")
      :other_channel =>
        save_pattern(Pattern { name: "Once", steps: [Step { day: 1, channel: :email }] })
      :no_different | :next_try | :next_day => once
    })

    before = profile_of(ann, kim)
    for target in press.clicks.split_text(" / ") { phone.click(target) }
    reconnect(phone)
    is_unchanged = (profile_of(ann, kim) == before) catch _ { false }
    expect is_unchanged == (later is not :no_different)
  })
}

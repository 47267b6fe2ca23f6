// Callbacks, from the rep's side. A scene starts on Monday, March 1.
import calls { Seen }
import tasks
import test_tabs { BrowserTab, css }
import server/scenarios { TestClient, day, kill, wait }
import ./account { signed_in }
import ./days_off
import ./main { play }
import ./outreach { ShownReply }
import ./prospects
import ./test_helpers/requests {
  add_pattern, give_limit, new_rep, profile_of, queue, seen_callback, send_reply, start_new,
  take_back, tick_each,
}
import ./test_helpers/samples { days, march }
import ./test_helpers/screens {
  begin_reply, busy_days, callback_lines, chart, listed_next_steps, room_shown, save_reply, says,
}
import ./today

with scenarios, test_tabs

// Ann's limit is 2, and she calls on days 1, 3 and 10. She has just started Ida and Joe, and made
// both first calls, so March 1, 3 and 12 are full. Kim is in her queue.
fn with_ann(scene: fn(TestClient, Text, Text, Text)) {
  play(() => {
    ann = new_rep("ann", 2)
    ids = start_new(ann, ["Ida", "Joe"], add_pattern([1, 3, 10]))
    tick_each(ann, ids, 0)
    scene(ann, ids[0], ids[1], queue(ann, ["Kim"])[0])
  })
}

fn on(date: Int, note: Str = "") -> Booking { Booking { date: march(date), note } }

fn reply(rep: TestClient, id: Text, callback: Booking? = none) {
  send_reply(rep, id, :not_now, callback: callback)
}

fn move(rep: TestClient, id: Text, wanted: Booking) {
  rep.send(Server.callbacks.change(id, seen_callback(rep, id), wanted))
}

test "a callback takes the place that the replier's step leaves, and is ticked as a step is" {
  with_ann((ann, _, joe, _) => {
    tab = ann.open_tab("/")
    save_reply(tab, "Joe", "Not now", "2027-03-03", "After 2 pm")
    expect busy_days(tab) == ["Today 1: 2", "Wed 3: 2", "Fri 12: 1"]
    expect listed_next_steps(ann)
      == ["Joe|Callback|Wed, Mar 3", "Ida|In progress|Wed, Mar 3", "Kim|Waiting|"]

    wait(day)
    tab.visit("/prospects/{joe}")
    expect tab.is_disabled("Call Joe, callback 1")

    wait(day)
    tab.visit("/")
    expect tab.texts(css(".tasks :is(.name, small)"))
      == ["Joe", "Callback · After 2 pm", "Ida", "Call, step 2 of 3"]
    tab.click("Call Joe, callback 1")
    expect tab.is_visible("1 of 2 done") and room_shown(tab) == "0"
    expect busy_days(tab) == ["Today 3: 2", "Fri 12: 1"]
      and listed_next_steps(ann).has("Joe|Not now|")

    wait(1s)
    tab.click("Call Joe, callback 1")
    expect tab.is_visible("0 of 2 done") and listed_next_steps(ann)[0] == "Joe|Callback|Wed, Mar 3"
  })
}

test "a refused callback saves no reply, and the dialog keeps what was typed" {
  with_ann((ann, ida, _, _) => {
    tab = ann.open_tab("/")
    begin_reply(tab, "Ida", "Interested")
    tab.type("Note", "Wants a demo")
    tab.type("Note for the callback", "After 2 pm")
    next = "The next working day with room is"
    for (date, refusal) in [
      ("2027-03-01", "There's no room on Monday, March 1. {next} Tuesday, March 2."),
      ("2027-03-06", "Saturday, March 6 isn't one of your working days. {next} Monday, March 8."),
      ("2027-02-26", "Choose a day from today to 366 days ahead."),
      ("2028-03-02", "Choose a day from today to 366 days ahead."),
      ("", "This is required."),
    ] {
      tab.type("Call back on (optional)", date)
      tab.click("Save reply")
      expect tab.texts(css(".field-error")) == [refusal]
      expect profile_of(ann, ida).dossier.reply is none
      expect tab.is_checked("Interested") and tab.value("Note") == "Wants a demo"
      expect tab.value("Call back on (optional)") == date
      expect tab.value("Note for the callback") == "After 2 pm"
    }

    tab.type("Call back on (optional)", "2028-03-01")
    tab.click("Save reply")
    expect busy_days(tab) == ["Today 1: 2", "Wed 3: 1", "Fri 12: 1"]
    expect tab.count(css(".day")) == 15
  })
}

test "a refusal skips full days and days off, and names no day that's out of range" {
  with_ann((ann, ida, joe, _) => {
    give_limit(ann, 1)
    ann.send(Server.days_off.add_time_off(days(4, 5)))
    expect reply(ann, ida, on(3)) fails e and e.message.ends_with("room is Monday, March 8.")
    reply(ann, ida, on(367))
    expect reply(ann, joe, on(367)) fails e
      and e.message.ends_with("March 1. No later day has room, up to 366 days ahead.")
  })
}

test "a step that's ticked along with the reply keeps its place from the callback" {
  with_ann((ann, ida, _, _) => {
    wait(day * 2)
    expect send_reply(ann, ida, :not_now, during: 1, callback: on(3)) fails e
      and e.message.starts_with("There's no room on Wednesday, March 3.")
    reply(ann, ida, on(3))
  })
}

test "only someone who has replied can have a callback, and only one that's open" {
  with_ann((ann, ida, joe, kim) => {
    expect ann.send(Server.callbacks.book(joe, on(4))) fails e
      and e.message == "A callback can only follow a reply."
    expect ann.send(Server.callbacks.book(kim, on(4))) fails e
      and e.message == "Kim hasn't been started."
    reply(ann, ida)
    ann.send(Server.callbacks.book(ida, on(4)))
    expect ann.send(Server.callbacks.book(ida, on(5))) fails e
      and e.message == "They already have a callback."
  })
}

test "a reply can't be taken back while there's a callback" {
  with_ann((ann, ida, _, _) => {
    reply(ann, ida, on(4))
    shown = ShownReply { outcome: :not_now, date: march(1), note: "" }
    expect take_back(ann, ida, shown) fails e
      and e.message == "Their reply can't be taken back while they have a callback."
  })
}

test "two tabs race to book a day's last place, and exactly one gets it" {
  with_ann((ann, ida, joe, _) => {
    for id in [ida, joe] { reply(ann, id) }
    give_limit(ann, 1)
    simulate(only: [], () => {
      replies = tasks.map_index(2, i => ann.post_call(Server.callbacks.book([ida, joe][i], on(4))))
      expect replies.count(it => it.status() == 200) == 1
      expect replies.count(it => it.contains("There's no room on Thursday, March 4.")) == 1
    })

    expect chart(ann) == ["Today 1: 2", "Thu 4: 1"]
  })
}

test "someone who replied earlier is booked on their screen, and that outlasts a crash" {
  with_ann((ann, ida, joe, kim) => {
    reply(ann, ida)
    wait(day)
    for id in [joe, kim] {
      expect not ann.open_tab("/prospects/{id}").is_visible("Book a callback")
    }

    tab = ann.open_tab("/prospects/{ida}")
    tab.click("Book a callback")
    tab.type("Call back on", "2027-03-04")
    tab.type("Note for the callback", "é".repeat(201))
    tab.click("Save callback")
    expect tab.is_visible("Keep this to 200 characters.")
    tab.type("Note for the callback", "é".repeat(200))
    tab.click("Save callback")

    kill()
    scenarios.start([])
    tab.reload()
    expect callback_lines(tab) == ["Callback promised for Thu, Mar 4, 2027", "é".repeat(200)]
    expect not tab.is_visible("Book a callback") and not tab.is_visible("Take back the reply")
  })
}

test "a delete from before a booking is stopped once, and then frees the callback's day" {
  with_ann((ann, ida, _, _) => {
    reply(ann, ida)
    old_screen = Seen.of(profile_of(ann, ida).dossier)
    tab = ann.open_tab("/prospects/{ida}")
    tab.click("Delete prospect")
    ann.send(Server.callbacks.book(ida, on(4)))
    expect ann.send(Server.prospects.delete(old_screen)) fails e and e.code == "changed_elsewhere"
    wait(5s)
    tab.click("Delete")
    expect says(tab, "has changed since") and chart(ann).has("Thu 4: 1")

    tab.click("Delete prospect")
    expect tab.is_visible("Their details, steps and callbacks will be gone for good.")
    tab.click("Delete")
    expect busy_days(tab) == ["Today 1: 1", "Wed 3: 1", "Fri 12: 1"]
  })
}

test "the offer follows callbacks as they're booked, moved and canceled" {
  with_ann((ann, ida, joe, _) => {
    wait(day)
    tab = ann.open_tab("/")
    expect room_shown(tab) == "2"
    tab.set_network(:late_request(2s), only: "/_calls/outreach/start")
    tab.click("Start Kim")
    for id in [ida, joe] { reply(ann, id, on(4)) }
    wait(5s)
    expect says(tab, "There's no room on Thursday, March 4.")
    expect room_shown(tab) == "0"
      and tab.has_text(css(".reason"), "Thursday, March 4 sets the limit.")

    other = ann.open_tab("/prospects/{joe}")
    other.click("Change callback")
    other.type("Call back on", "2027-03-05")
    other.click("Save callback")
    wait(5s)
    expect room_shown(tab) == "1"

    other.visit("/prospects/{ida}")
    expect not other.is_visible("Take back the reply")
    other.click("Cancel callback")
    wait(5s)
    expect room_shown(tab) == "2" and callback_lines(other).is_empty()
    other.click("Take back the reply")
    expect other.is_visible("Record reply from Ida")
  })
}

test "an overdue callback is late until its date is changed, and needs no room on its own day" {
  with_ann((ann, ida, _, _) => {
    reply(ann, ida, on(2, "After 2 pm"))
    wait(day * 2)
    expect chart(ann) == ["Today 3: 2", "Fri 12: 1"]
    expect ann.open_tab("/").texts(css(".tasks li .badge")) == ["1 day late", "Not now"]
    lead = signed_in("admin").open_tab("/team")
    expect lead.texts(css(".in-progress, .overdue")) == ["2", "1"]

    give_limit(ann, 1)
    tab = ann.open_tab("/prospects/{ida}")
    tab.click("Change callback")
    expect tab.value("Call back on") == "2027-03-02"
    expect tab.value("Note for the callback") == "After 2 pm"
    tab.type("Call back on", "2027-03-12")
    tab.click("Save callback")
    expect tab.has_text(css(".field-error"), "with room is Monday, March 15.")

    tab.type("Call back on", "2027-03-02")
    tab.type("Note for the callback", "Before noon")
    tab.click("Save callback")
    expect callback_lines(tab) == [
      "Callback promised for Tue, Mar 2, 2027",
      "Before noon",
      "Falls on Wed, Mar 3, 2027",
      "1 day late",
    ]

    tab.click("Change callback")
    tab.type("Call back on", "2027-03-03")
    tab.click("Save callback")
    expect callback_lines(tab) == ["Callback promised for Wed, Mar 3, 2027", "Before noon"]
  })
}

test "a callback can't be moved to a day off that leads to its own day, or to the past" {
  with_ann((ann, ida, _, _) => {
    give_limit(ann, 1)
    reply(ann, ida, on(8))
    expect move(ann, ida, on(6)) fails e and e.message.ends_with("room is Monday, March 8.")
    wait(day * 8)
    expect move(ann, ida, on(5)) fails e and e.message.starts_with("Choose a day from today")
  })
}

test "a dialog doesn't save over a change that it hasn't shown, even one that was undone" {
  with_ann((ann, ida, _, _) => {
    reply(ann, ida, on(4))
    (tab, old_screen) = (ann.open_tab("/prospects/{ida}"), seen_callback(ann, ida))
    tab.click("Change callback")
    tab.type("Call back on", "2027-03-09")
    for date in [5, 4] { move(ann, ida, on(date)) }
    wait(5s)
    tab.click("Save callback")
    expect tab.is_visible("That callback has changed since it was shown.")
    expect ann.send(Server.callbacks.cancel(ida, old_screen)) fails e
      and e.code == "changed_elsewhere"
    expect callback_lines(tab) == ["Callback promised for Thu, Mar 4, 2027"]
  })
}

test "each callback's answer can book the next, and their screen has them all in order" {
  with_ann((ann, ida, _, _) => {
    reply(ann, ida, on(2))
    wait(day)
    (tab, old_screen) = (ann.open_tab("/prospects/{ida}"), seen_callback(ann, ida))
    save_reply(tab, "Ida", "Interested", "2027-03-09")
    expect chart(ann) == ["Today 2: 1", "Wed 3: 1", "Tue 9: 1", "Fri 12: 1"]
    expect ann.send(Server.today.of(none))?.days[0].done == 1

    second = profile_of(ann, ida)
    for call in [
      Server.callbacks.tick(ida, old_screen),
      Server.callbacks.change(ida, old_screen, on(10)),
      Server.callbacks.cancel(ida, old_screen),
      Server.callbacks.untick(ida, old_screen),
      Server.callbacks.answer(ida, old_screen, :meeting, ""),
      Server.callbacks.untick(ida, Seen.of(second.progress?.callbacks[0].revision else "")),
    ] {
      expect ann.send(call) fails e and e.code == "changed_elsewhere"
    }

    expect ann.send(Server.callbacks.book(ida, on(10))) fails e and e.kind is :invalid
    expect profile_of(ann, ida) == second
    expect tab.is_disabled("Call Ida, callback 1") and not tab.is_visible("Book a callback")

    scenarios.move_clock(day * 7)
    tab.reload()
    save_reply(tab, "Ida", "Meeting booked")
    expect listed_next_steps(ann).has("Ida|Meeting booked|")
    expect tab.texts(css("main .badge")) == ["Not now", "Interested", "Meeting booked"]
    expect callback_lines(tab) == [
      "Callback promised for Tue, Mar 2, 2027",
      "Done on Tue, Mar 2, 2027",
      "Interested",
      "Callback promised for Tue, Mar 9, 2027",
      "Done on Tue, Mar 9, 2027",
      "Meeting booked",
    ]
  })
}

test "a callback isn't ticked or answered before it's due, or moved or canceled once it's done" {
  with_ann((ann, ida, _, _) => {
    reply(ann, ida, on(8))
    open = seen_callback(ann, ida)
    wait(day * 4)
    for call in [
      Server.callbacks.tick(ida, open),
      Server.callbacks.answer(ida, open, :meeting, ""),
    ] {
      expect ann.send(call) fails e and e.message == "That callback isn't due yet."
    }

    // On Saturday, Monday's callback counts as due.
    wait(day)
    ann.send(Server.callbacks.tick(ida, open))
    done = seen_callback(ann, ida)
    for call in [
      Server.callbacks.tick(ida, done),
      Server.callbacks.change(ida, done, on(9)),
      Server.callbacks.cancel(ida, done),
    ] {
      expect ann.send(call) fails e and e.message == "That callback has already been ticked off."
    }

    wait(day * 3)
    expect ann.send(Server.callbacks.untick(ida, done)) fails e and e.message.contains("on the day")
  })
}

test "an answer is saved only with its next callback, and can be corrected on a later day" {
  with_ann((ann, ida, _, _) => {
    give_limit(ann, 1)
    reply(ann, ida, on(2))
    wait(day)
    tab = ann.open_tab("/prospects/{ida}")
    save_reply(tab, "Ida", "Interested", "2027-03-02")
    expect tab.has_text(css(".field-error"), "There's no room on Tuesday, March 2.")
    expect callback_lines(tab) == ["Callback promised for Tue, Mar 2, 2027"]
    tab.type("Call back on (optional)", "")
    tab.type("Note", "Wants a demo")
    tab.click("Save reply")

    wait(day)
    tab.click("Correct reply from Ida")
    expect tab.is_checked("Interested") and tab.value("Note") == "Wants a demo"
    tab.click("Not interested")
    tab.click("Save reply")
    expect callback_lines(tab)[1..]
      == ["Done on Tue, Mar 2, 2027", "Wants a demo", "Not interested"]
  })
}

test "undoing a tick erases its answer, so the rep is asked first" {
  with_ann((ann, ida, _, _) => {
    reply(ann, ida, on(2, "After 2 pm"))
    wait(day)
    ann.send(Server.callbacks.answer(ida, seen_callback(ann, ida), :interested, "Wants a demo"))
    tab = ann.open_tab("/prospects/{ida}")
    tab.click("Call Ida, callback 1")
    tab.click("Cancel")
    expect tab.is_checked("Call Ida, callback 1") and tab.is_visible("Wants a demo")

    // An answer that comes in while they're being asked isn't erased unseen.
    tab.click("Call Ida, callback 1")
    ann.send(Server.callbacks.answer(ida, seen_callback(ann, ida), :meeting, "Friday at 3"))
    wait(5s)
    tab.click("Undo it")
    expect tab.is_checked("Call Ida, callback 1") and tab.is_visible("Friday at 3")

    tab.click("Call Ida, callback 1")
    tab.click("Undo it")
    expect callback_lines(tab) == ["Callback promised for Tue, Mar 2, 2027", "After 2 pm"]
  })
}

test "undoing a tick from a break that was cut short doesn't overfill the promised day" {
  with_ann((ann, ida, joe, _) => {
    give_limit(ann, 1)
    reply(ann, joe)
    reply(ann, ida, on(5))
    ann.send(Server.days_off.add_time_off(days(2, 4)))
    wait(day)
    ann.send(Server.callbacks.tick(ida, seen_callback(ann, ida)))
    ann.send(Server.days_off.cancel_time_off(ann.send(Server.days_off.upcoming()).time_off[0].id))
    ann.send(Server.callbacks.book(joe, on(5)))

    undoing = Server.callbacks.untick(ida, seen_callback(ann, ida))
    expect ann.send(undoing) fails e and e.message.ends_with("Friday, March 5, which has no room.")
    move(ann, joe, on(4))
    ann.send(undoing)
    expect chart(ann) == ["Thu 4: 1", "Fri 5: 1"]
  })
}

test "a lead sees a callback but can't change it, and another rep can't see it" {
  with_ann((ann, ida, _, _) => {
    (bo, lead) = (new_rep("bo", 2), signed_in("admin"))
    reply(ann, ida, on(2, "After 2 pm"))
    wait(day)
    (tab, seen) = (lead.open_tab("/prospects/{ida}"), seen_callback(lead, ida))
    expect callback_lines(tab) == ["Callback promised for Tue, Mar 2, 2027", "After 2 pm"]
    expect tab.is_disabled("Call Ida, callback 1") and tab.count(css("main button")) == 0
    tab.click("ann's plan")
    expect tab.is_disabled("Call Ida, callback 1") and tab.count(css(".tasks button")) == 0
    expect bo.open_tab("/prospects/{ida}").has_text(css("h1"), "There's no such prospect.")
    for call in [
      Server.callbacks.book(ida, on(4)),
      Server.callbacks.change(ida, seen, on(4)),
      Server.callbacks.cancel(ida, seen),
      Server.callbacks.tick(ida, seen),
      Server.callbacks.untick(ida, seen),
      Server.callbacks.answer(ida, seen, :meeting, ""),
    ] {
      expect bo.send(call) fails e and e.kind is :not_found
      expect lead.send(call) fails e and e.message == "Only ann can change this prospect."
    }
  })
}

test "a day lists its callbacks first, by their promise and then by the prospect's age" {
  with_ann((ann, ida, joe, kim) => {
    give_limit(ann, 4)
    pattern = add_pattern([1, 4])
    ann.send(Server.outreach.start([kim], pattern))
    tick_each(ann, start_new(ann, ["Lou"], pattern), 0)
    reply(ann, kim, on(2, "Ask for Mo"))
    for id in [joe, ida] { reply(ann, id, on(4)) }
    tab = ann.open_tab("/")
    tab.click("Thursday, March 4: 3 of 4 steps")
    expect tab.texts(css("dialog .name")) == ["Ida", "Joe", "Lou"]

    wait(day * 3)
    tab.reload()
    expect tab.texts(css(".tasks .name")) == ["Kim", "Ida", "Joe", "Lou"]
    expect tab.texts(css(".tasks small"))[0] == "Callback, promised for Tue, Mar 2 · Ask for Mo"
    save_reply(tab, "Joe", "Meeting booked")
    expect tab.texts(css(".tasks .ticked :is(.name, .badge)")) == ["Joe", "Meeting booked"]
    expect listed_next_steps(ann, "?filter=status:callback")
      == ["Ida|Callback|Thu, Mar 4", "Kim|Callback|Thu, Mar 4"]
    expect listed_next_steps(ann, "?filter=status:replied") == ["Joe|Meeting booked|"]
  })
}

test "a prospect's outcome is their last answer, even if a later callback has none" {
  with_ann((ann, ida, _, _) => {
    give_limit(ann, 4)
    reply(ann, ida, on(1))
    ann.send(
      Server.callbacks.answer(ida, seen_callback(ann, ida), :interested, "", callback: on(1))
    )
    ann.send(Server.callbacks.tick(ida, seen_callback(ann, ida)))
    expect listed_next_steps(ann).has("Ida|Interested|")
    expect ann.open_tab("/").texts(css(".tasks li .badge")) == List.filled(3, "Interested")
  })
}

test "a callback keeps its date while days off move the steps, even if that overfills its day" {
  with_ann((ann, ida, _, _) => {
    reply(ann, ida, on(4))
    give_limit(ann, 1)
    ann.send(Server.days_off.add_time_off(days(2, 2)))
    tab = ann.open_tab("/")
    expect busy_days(tab) == ["Today 1: 2", "Thu 4: 2", "Mon 15: 1"]
    expect tab.texts(css(".day.over .date")) == ["Today 1", "Thu 4"]

    tab.click("Days off")
    tab.click("Cancel Tue, Mar 2, 2027")
    tab.type("First day", "2027-03-04")
    tab.type("Last day, if it's longer", "2027-03-05")
    tab.click("Add time off")
    expect tab.is_visible("1 callback was promised in it.")
    tab.click("Today")
    expect busy_days(tab) == ["Today 1: 2", "Wed 3: 1", "Mon 8: 1", "Tue 16: 1"]
    tab.click("Monday, March 8: 1 of 1 steps")
    expect tab.texts(css("dialog small")) == ["Callback, promised for Thu, Mar 4"]
    expect listed_next_steps(ann)[0] == "Ida|Callback|Mon, Mar 8"

    tab.visit("/calendar")
    tab.click("Cancel Thu, Mar 4 to Fri, Mar 5, 2027")
    expect chart(ann) == ["Today 1: 2", "Wed 3: 1", "Thu 4: 1", "Fri 12: 1"]
  })
}

test "a holiday counts only the viewer's callbacks, and only those that are open" {
  with_ann((ann, ida, joe, _) => {
    (bo, lead) = (new_rep("bo", 2), signed_in("admin"))
    for id in [ida, joe] { reply(ann, id, on(8)) }
    wait(day * 5)
    ann.send(Server.callbacks.tick(joe, seen_callback(ann, joe)))
    for date in [7, 8, 9] { lead.send(Server.days_off.add_holiday(days(date, date))) }
    for (viewer, count) in [(ann, 1), (bo, 0), (lead, 0)] {
      expect viewer.send(Server.days_off.upcoming()).holidays.map(it => it.callbacks)
        == [0, count, 0]
    }
  })
}

test "what a rep has just saved on a screen doesn't stop their next press there" {
  with_ann((ann, ida, _, _) => {
    reply(ann, ida, on(2))
    wait(day)
    tab = ann.open_tab("/prospects/{ida}")
    save_reply(tab, "Ida", "Interested", "2027-03-09")
    tab.click("Change callback")
    tab.type("Call back on", "2027-03-10")
    tab.click("Save callback")
    tab.click("Cancel callback")
    tab.click("Call Ida, callback 1")
    tab.click("Undo it")
    expect callback_lines(tab) == ["Callback promised for Tue, Mar 2, 2027"]

    tab.click("Today")
    save_reply(tab, "Ida", "Interested")
    tab.click("Call Ida, callback 1")
    tab.click("Undo it")
    expect tab.is_visible("0 of 1 done")
  })
}

test "a callback that another tab has just ticked isn't unticked by a press that meant to tick it" {
  with_ann((ann, ida, _, _) => {
    reply(ann, ida, on(2))
    wait(day)
    tab = ann.open_tab("/")
    ann.send(Server.callbacks.tick(ida, seen_callback(ann, ida)))
    wait(5s)
    tab.click("Call Ida, callback 1")
    expect tab.is_checked("Call Ida, callback 1") and says(tab, "has changed since")
  })
}

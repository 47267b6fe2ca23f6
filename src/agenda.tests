// The lists of steps on a rep's main screen.
import test_tabs { css }
import server/scenarios { day, wait }
import ./account { signed_in }
import ./main { play }
import ./test_helpers/requests {
  add_pattern, ann_before_a_busy_friday, new_rep, profile_of, queue, start_new, tick_each,
}
import ./test_helpers/screens { begin_reply, busy_days, room_shown, save_reply }

with scenarios, test_tabs

test "a rep ticks off a step and undoes it, and neither makes room" {
  play(() => {
    ann = ann_before_a_busy_friday()
    wait(day * 2)
    tab = ann.open_tab("/")
    expect tab.texts(css(".tasks .name")) == ["Ida", "Joe", "Kim"]
    expect tab.is_visible("0 of 3 done") and room_shown(tab) == "1"

    tab.click("Call Joe, step 3")
    expect tab.is_visible("1 of 3 done") and room_shown(tab) == "1"
    expect tab.texts(css(".tasks .name")) == ["Ida", "Joe", "Kim"]
    expect tab.attribute(css(".day .done"), "style") == "height: 25%;"
    expect tab.attribute(css(".day .planned"), "style") == "height: 50%;"

    wait(1s)
    tab.click("Call Joe, step 3")
    expect tab.is_visible("0 of 3 done") and not tab.is_checked("Call Joe, step 3")
  })
}

test "Friday's steps are two working days late on Tuesday" {
  play(() => {
    ann = ann_before_a_busy_friday()
    wait(day * 6)
    expect ann.open_tab("/").texts(css(".tasks .warning")) == List.filled(3, "2 days late")
  })
}

test "a reply takes the prospect's steps off the list and the chart" {
  play(() => {
    ann = ann_before_a_busy_friday()
    _ = queue(ann, ["Lou"])
    tab = ann.open_tab("/")
    expect tab.is_visible("Nothing is due today.")
    tab.click("Start Lou")

    // The call counts whether it's ticked first, or along with the reply.
    if each(true, false) { tab.click("Call Lou, step 1") }
    save_reply(tab, "Lou", "Meeting booked")
    expect busy_days(tab) == ["Today 10: 1", "Fri 12: 3"] and room_shown(tab) == "1"
    expect tab.texts(css(".tasks li .badge")) == ["Meeting booked"]
  })
}

test "a reply during a call doesn't tick the next step, if the call is ticked elsewhere first" {
  play(() => {
    ann = new_rep("ann", 4)
    ida = start_new(ann, ["Ida"], add_pattern([1, 1]))
    tab = ann.open_tab("/prospects/{ida[0]}")
    begin_reply(tab, "Ida", "Meeting booked")
    tick_each(ann, ida, 0)
    wait(5s)
    tab.click("Save reply")
    expect busy_days(ann.open_tab("/")) == ["Today 1: 1"]
  })
}

type Meanwhile = nothing | tick | night

test "a reply ticks just the step that the rep was asked about, whatever happens meanwhile" {
  (done_before, meanwhile) = (each(0..3), Meanwhile.all[each(0..Meanwhile.all.size)])
  is_on_today = each(true, false)
  play(() => {
    ann = new_rep("ann", 4)
    ida = start_new(ann, ["Ida"], add_pattern([1, 1, 2]))
    for step in 0..done_before { tick_each(ann, ida, step) }
    tab = ann.open_tab("/")
    if is_on_today {
      tab.click(css(".tasks li:first-child button"))
    } else {
      tab.visit("/prospects/{ida[0]}")
      tab.click("Record reply from Ida")
    }

    was_asked = done_before < 2
    expect tab.is_visible("Today's call") == was_asked
    tab.click("Not now")
    match meanwhile {
      :nothing => {}
      :tick => if was_asked { tick_each(ann, ida, done_before) }
      :night => scenarios.move_clock(day)
    }

    wait(5s)
    tab.click("Save reply")
    saved = profile_of(ann, ida[0]).dossier
    expect saved.reply?.outcome == :not_now
    expect saved.steps_done == if was_asked { done_before + 1 } else { done_before }
  })
}

test "a day's bar opens the list of who is on it" {
  play(() => {
    tab = ann_before_a_busy_friday().open_tab("/")
    tab.click("Friday, March 12: 3 of 4 steps")
    expect tab.texts(css("dialog .name")) == ["Ida", "Joe", "Kim"]
    expect tab.texts(css("dialog small")) == List.filled(3, "Call, step 3 of 3")
    tab.click("Close")
    tab.click("Thursday, March 11: 0 of 4 steps")
    expect tab.is_visible("Nothing is planned for this day.")
  })
}

test "a tick that can't be saved goes back" {
  play(() => {
    ann = ann_before_a_busy_friday()
    wait(day * 2)
    tab = ann.open_tab("/")
    tab.set_network(:offline)
    tab.click("Call Ida, step 3")
    wait(1m)
    expect not tab.is_checked("Call Ida, step 3")
  })
}

test "a lead sees a rep's steps and queue, with nothing to press" {
  play(() => {
    ann = ann_before_a_busy_friday()
    _ = queue(ann, ["Lou"])
    wait(day * 2)
    tab = signed_in("admin").open_tab("/team/{ann.send(Server.account.me()).id}")
    expect tab.texts(css(".name")) == ["Ida", "Joe", "Kim", "Lou"]
    expect tab.is_disabled("Call Ida, step 3")
      and tab.count(css(".tasks button, .queue button")) == 0
  })
}

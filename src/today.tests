// The figures on a rep's main screen, against answers that were worked out by hand.
import calls { Edit }
import test_tabs { BrowserTab, css }
import server/scenarios { TestClient, becomes_true, day, wait }
import ./account { signed_in }
import ./main { play }
import ./test_helpers/requests {
  add_pattern, ann_before_a_busy_friday, give_limit, new_rep, queue, start_new, tick_each,
}
import ./test_helpers/samples { calls_on, pattern_edit }
import ./test_helpers/screens { busy_days, room_shown, says }

with scenarios, test_tabs

test "the screen says how many fit, and names the future day that sets the limit" {
  play(() => {
    tab = ann_before_a_busy_friday().open_tab("/")
    expect tab.texts(css(".room h2")) == ["1 more prospect can be started today"]
    expect tab.texts(css(".reason, .room .muted span"))
      == ["Friday, March 12 sets the limit. It has 3 of 4 steps planned, and each start adds 1."]
    expect busy_days(tab) == ["Fri 12: 3"] and tab.count(css(".day")) == 15
    expect tab.texts(css(".limiting .date")) == ["Fri 12"]
    expect tab.count(css(".alert")) == 0

    expect tab.texts(css(".day:has(.added) .date")) == ["Today 10", "Fri 12", "Tue 23"]
    expect tab.attribute(css(".limiting .planned"), "style") == "height: 75%;"
    expect tab.attribute(css(".limiting .added"), "style") == "height: 25%;"
  })
}

test "each pattern has its own room, and the chart reaches its last day" {
  play(() => {
    ann = ann_before_a_busy_friday()
    doubled = add_pattern([1, 1, 20])
    tab = ann.open_tab("/")
    tab.type("On the pattern", doubled.value.id)
    expect room_shown(tab) == "2"
    expect tab.texts(css(".reason, .room .muted span"))
      == ["Today sets the limit. It has 0 of 4 steps planned, and each start adds 2."]
    expect tab.texts(css(".day:has(.added) .date")) == ["Today 10", "Tue 6"]
    expect tab.attribute(css(".limiting .added"), "style") == "height: 100%;"
  })
}

test "late steps shift as the days pass, and a day that they overfill is marked" {
  play(() => {
    (ann, pattern) = (new_rep("ann", 3), add_pattern([1, 3, 10]))
    tick_each(ann, start_new(ann, ["Ida", "Joe"], pattern), 0)
    wait(day)
    _ = start_new(ann, ["Kim", "Lou"], pattern)
    tab = ann.open_tab("/")
    expect busy_days(tab) == ["Today 2: 2", "Wed 3: 2", "Thu 4: 2", "Fri 12: 2", "Mon 15: 2"]
    expect room_shown(tab) == "1" and tab.is_visible("2 other days are just as tight.")

    // The tab stays open overnight, and Kim and Lou haven't been called.
    scenarios.move_clock(day)
    expect becomes_true(
      1m,
      () => busy_days(tab) == ["Today 3: 4", "Fri 5: 2", "Fri 12: 2", "Tue 16: 2"],
    )
    expect room_shown(tab) == "0" and tab.texts(css(".over .date")) == ["Today 3"]
    expect tab.has_text(css(".alert"), "Wednesday, March 3 is 1 step over the limit.")
    expect tab.attribute(css(".over .late"), "style") == "height: 50%;"
    expect tab.attribute(css(".over .planned"), "style") == "height: 50%;"
    expect tab.texts(css(".day:has(.late) .date")) == ["Today 3", "Fri 5", "Tue 16"]
    expect tab.attribute(css(".over .limit-line"), "style") == "bottom: 75%;"
  })
}

test "with no room today, the screen says when there will be some" {
  play(() => {
    ann = new_rep("ann", 1)
    _ = start_new(ann, ["Ida"], add_pattern([1, 2, 4]))
    tab = ann.open_tab("/")
    expect tab.is_visible("If nothing slips, there's room again on Friday, March 5.")
    give_limit(ann, 0)
    expect becomes_true(5s, () => tab.is_visible("The daily limit is too low for this pattern."))
  })
}

test "on a Saturday, a start counts toward Monday" {
  play(() => {
    (ann, pattern) = (new_rep("ann", 3), add_pattern([1, 3]))
    wait(day * 5)
    _ = start_new(ann, ["Ida"], pattern)
    tab = ann.open_tab("/")
    expect tab.has_text(css(".alert"), "counts toward Monday, March 8.")
    expect busy_days(tab) == ["Mon 8: 1", "Wed 10: 1"]
  })
}

test "a lead can see a rep's plan, and another rep can't" {
  play(() => {
    ann_id = ann_before_a_busy_friday().send(Server.account.me()).id
    tab = signed_in("admin").open_tab("/team/{ann_id}")
    expect tab.is_visible("ann's plan") and busy_days(tab) == ["Fri 12: 3"]
    expect new_rep("bo", 4).send(Server.today.of(ann_id)) fails e and e.kind is :forbidden
  })
}

// ## Starting

test "a rep adds a prospect, and starts them" {
  play(() => {
    tab = ann_before_a_busy_friday().open_tab("/")
    for name in ["Lou", "Max", "Lou"] {
      tab.click("Add a prospect")
      tab.type("Name", name)
      tab.click("Add to the queue")
    }

    expect tab.is_visible("Lou is already one of your prospects.")
    tab.click("Cancel")
    expect tab.texts(css(".queue .name")) == ["Lou", "Max"]

    tab.click("Start Max")
    expect busy_days(tab) == ["Today 10: 1", "Fri 12: 4", "Tue 23: 1"]
    expect room_shown(tab) == "0" and tab.is_disabled("Start Lou")

    // Friday is full, which isn't the same as over the limit.
    expect tab.count(css(".alert, .over")) == 0
  })
}

test "one press starts everyone who fits, oldest first, whatever the network does" {
  play(() => {
    (ann, _) = (new_rep("ann", 7), add_pattern([1, 3]))
    _ = queue(ann, ["i", "h", "g", "f", "e", "d", "c", "b", "a"])
    tab = ann.open_tab("/")
    expect tab.texts(css(".queue .badge")) == ["9"] and tab.is_visible("2 more in the queue")

    tab.set_network(
      each(:lost_request(1), :lost_reply(1), :repeat(5s)),
      only: "/_calls/outreach/start",
    )
    tab.click("Start the next 7")
    wait(45s)
    expect busy_days(tab) == ["Today 1: 7", "Wed 3: 7"]
    expect tab.texts(css(".queue .name")) == ["b", "a"]
    expect not says(tab, "already been started")
  })
}

test "a start from an old screen is refused, with the day that has filled up" {
  play(() => {
    ann = ann_before_a_busy_friday()
    _ = queue(ann, ["Lou", "Max"])
    (laptop, phone) = (ann.open_tab("/"), ann.open_tab("/", browser: "phone"))
    phone.set_network(:late_request(2s))
    phone.click("Start Lou")
    laptop.click("Start Max")

    refusal = "There's no room on Friday, March 12. It has 4 of 4 steps planned."
    expect becomes_true(10s, () => phone.is_visible(refusal) and room_shown(phone) == "0")
    expect phone.texts(css(".queue .name")) == ["Lou"]
  })
}

test "a start is stopped once if a lead has changed the pattern, but not if the rep chose another" {
  play(() => {
    (ann, _, second) = (new_rep("ann", 5), add_pattern([1, 3]), add_pattern([1, 4]).value)
    _ = queue(ann, ["Ida", "Joe"])
    tab = ann.open_tab("/")
    tab.type("On the pattern", second.id)
    tab.click("Start Ida")
    expect busy_days(tab) == ["Today 1: 1", "Thu 4: 1"]

    _ = signed_in("admin")
      .send(Server.patterns.update(second.id, pattern_edit(second.pattern, calls_on([1, 5]))))
    wait(5s)
    tab.click("Start Joe")
    expect says(tab, "has changed since")
    wait(1s)
    tab.click("Start Joe")
    expect busy_days(tab) == ["Today 1: 2", "Thu 4: 1", "Fri 5: 1"]
  })
}

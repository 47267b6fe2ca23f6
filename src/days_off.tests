import test_tabs { css }
import server/scenarios { TestClient, day, wait }
import ./account { joined, signed_in }
import ./main { play }
import ./test_helpers/requests { add_pattern, give_limit, new_rep, start_new, tick_each }
import ./test_helpers/samples { days }
import ./test_helpers/screens { busy_days, chart }

with scenarios, test_tabs

// They've made the first call, and the others are on Wednesday the 3rd and Friday the 12th.
fn rep_with_a_prospect(name: Str) -> TestClient {
  rep = new_rep(name, 1)
  tick_each(rep, start_new(rep, ["Ida"], add_pattern([1, 3, 10])), 0)
  rep
}

test "time off moves only that rep's steps, and canceling it moves them back" {
  play(() => {
    (ann, bo) = (rep_with_a_prospect("ann"), rep_with_a_prospect("bo"))
    tab = ann.open_tab("/calendar")
    tab.type("First day", "2027-03-03")
    tab.type("Last day, if it's longer", "2027-03-07")
    tab.click("Add time off")
    expect chart(ann) == ["Today 1: 1", "Mon 8: 1", "Wed 17: 1"]
    expect chart(bo) == ["Today 1: 1", "Wed 3: 1", "Fri 12: 1"]

    tab.click("Cancel Wed, Mar 3 to Sun, Mar 7, 2027")
    expect chart(ann) == chart(bo)
  })
}

test "a holiday moves everyone's steps, and counts once if a rep is off anyway" {
  play(() => {
    (ann, bo) = (rep_with_a_prospect("ann"), rep_with_a_prospect("bo"))
    bo.send(Server.days_off.add_time_off(days(12, 12)))
    lead = signed_in("admin").open_tab("/calendar")
    lead.type(css("#holidays [name=first]"), "2027-03-12")
    lead.click("Add a holiday")
    for rep in [ann, bo] { expect chart(rep) == ["Today 1: 1", "Wed 3: 1", "Mon 15: 1"] }
  })
}

test "a break that has begun is cut short, and nothing is late on the day back" {
  play(() => {
    ann = rep_with_a_prospect("ann")
    ann.send(Server.days_off.add_time_off(days(3, 19)))
    wait(day * 3)
    tab = ann.open_tab("/calendar")
    tab.click("Cut short Wed, Mar 3 to Fri, Mar 19, 2027")
    expect tab.texts(css("#time-off li"))
      == ["Wed, Mar 3 to Thu, Mar 4, 2027 0 callbacks were promised in it."]
    tab.click("Today")
    expect busy_days(tab) == ["Fri 5: 1", "Tue 16: 1"] and tab.count(css(".day .late")) == 0
  })
}

test "time off isn't refused for moving a day that's already over the limit" {
  play(() => {
    ann = new_rep("ann", 2)
    _ = start_new(ann, ["Ida", "Joe"], add_pattern([1, 3]))
    give_limit(ann, 1)
    ann.send(Server.days_off.add_time_off(days(2, 2)))
    expect chart(ann) == ["Today 1: 2", "Thu 4: 2"]
  })
}

test "dates that make no sense are explained" {
  play(() => {
    ann = new_rep("ann", 1)
    ann.send(Server.days_off.add_time_off(days(8, 9)))
    for (wanted, reason) in [
      (days(1, 2), "Choose a day after today."),
      (days(3, 2), "That's before the first day."),
      (days(10, 368), "Days off can be at most a year ahead."),
      (days(9, 10), "Some of those days are already on this list."),
    ] {
      expect ann.send(Server.days_off.add_time_off(wanted)) fails e and e.message == reason
    }
  })
}

test "a rep can't add or cancel a holiday" {
  play(() => {
    ann = new_rep("ann", 1)
    signed_in("admin").send(Server.days_off.add_holiday(days(8, 8)))
    expect ann.open_tab("/calendar").count(css("#holidays button")) == 0

    id = copy ann.send(Server.days_off.upcoming()).holidays[0].id
    expect ann.send(Server.days_off.add_holiday(days(9, 9))) fails e and e.kind is :forbidden
    expect ann.send(Server.days_off.cancel_holiday(id)) fails e and e.kind is :forbidden
    expect ann.send(Server.days_off.cancel_time_off(id)) fails e and e.kind is :not_found
  })
}

test "someone who isn't on the team can't see its holidays or add time off" {
  play(() => {
    stranger = joined("mal")
    expect stranger.send(Server.days_off.upcoming()) fails e and e.kind is :forbidden
    expect stranger.send(Server.days_off.add_time_off(days(8, 8))) fails e and e.kind is :forbidden
  })
}

test "a rep who has been taken off the team can't cancel their time off" {
  play(() => {
    ann = rep_with_a_prospect("ann")
    ann.send(Server.days_off.add_time_off(days(3, 7)))
    id = copy ann.send(Server.days_off.upcoming()).time_off[0].id
    give_limit(ann, none)
    expect ann.send(Server.days_off.cancel_time_off(id)) fails e and e.kind is :forbidden
    give_limit(ann, 1)
    expect chart(ann) == ["Today 1: 1", "Mon 8: 1", "Wed 17: 1"]
  })
}

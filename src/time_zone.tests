import test_tabs { css }
import server/scenarios { wait }
import ./account { signed_in }
import ./main { play }
import ./test_helpers/requests { add_pattern, new_rep, start_new }
import ./test_helpers/screens { busy_days }
import ./today

with scenarios, test_tabs

test "a step isn't late until midnight in the team's own zone" {
  play(() => {
    (ann, lead) = (new_rep("ann", 1), signed_in("admin").open_tab("/calendar"))
    lead.type("Time zone", "los ang")
    lead.click("America/Los Angeles")
    lead.click("Change time zone")
    expect lead.has_text(css("main"), "A day ends at midnight in America/Los Angeles.")
    lead.close()

    // It's 1 in the morning there.
    _ = start_new(ann, ["Ida"], add_pattern([1, 3]))
    wait(22h)
    expect ann.send(Server.today.of(none))?.tasks[0].step.days_late == 0
    wait(1h)
    expect ann.send(Server.today.of(none))?.tasks[0].step.days_late == 1
  })
}

test "if a new zone takes the date back a day, steps keep their dates and still count" {
  play(() => {
    ann = new_rep("ann", 1)
    wait(24h)
    _ = start_new(ann, ["Ida"], add_pattern([1, 3]))
    signed_in("admin").send(Server.time_zone.set(Seen.of("UTC"), "Pacific/Honolulu"))
    expect busy_days(ann.open_tab("/")) == ["Tue 2: 1", "Thu 4: 1"]
    expect start_new(ann, ["Joe"], add_pattern([1, 2])) fails e
      and e.message.contains("Tuesday, March 2")
  })
}

test "only a lead sets the zone, and only to a real one" {
  play(() => {
    expect new_rep("ann", 1).send(Server.time_zone.set(Seen.of("UTC"), "Asia/Tokyo")) fails e
      and e.kind is :forbidden
    expect signed_in("admin").send(Server.time_zone.set(Seen.of("UTC"), "Mars")) fails e
      and e.kind is :invalid
  })
}

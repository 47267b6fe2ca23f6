import test_tabs { css, open_tab }
import server/scenarios { TestClient, becomes_true, day, wait }
import ./account { join_by_form, joined, signed_in }
import ./days_off
import ./main { play }
import ./patterns
import ./test_helpers/requests { add_pattern, give_limit, new_rep, start_new, tick_each }
import ./test_helpers/samples { days }

test "a newcomer is on the team once a lead gives them a limit" with scenarios, test_tabs {
  play(() => {
    ann = open_tab("/")
    join_by_form(ann, "ann")
    expect ann.has_text(css("main"), "once your team lead has given you a daily limit")
    expect signed_in("ann").send(Server.patterns.list()) fails e and e.kind is :forbidden

    lead = signed_in("admin").open_tab("/team")
    lead.click("Give ann a limit")
    lead.type("Steps a day", "501")
    lead.click("Save limit")
    expect lead.is_visible("Choose a limit from 0 to 500.")
    lead.type("Steps a day", "12")
    lead.click("Save limit")
    expect lead.texts(css("tbody button")) == ["12 a day"]
    expect becomes_true(5s, () => ann.is_visible("Patterns"))

    lead.click("Change ann's limit")
    lead.type("Steps a day", "")
    lead.click("Save limit")
    expect becomes_true(5s, () => not ann.is_visible("Patterns"))
  })
}

test "a rep can't see the team or raise their own limit" with scenarios {
  play(() => {
    ann = new_rep("ann", 2)
    raise = Server.team.set_limit(ann.send(Server.account.me()).id, Edit.of(2, 99))
    expect ann.send(raise) fails e and e.kind is :forbidden
    expect ann.send(Server.team.overview("")) fails e and e.kind is :forbidden
  })
}

test "a limit that another lead has just changed isn't overwritten" with scenarios {
  play(() => {
    ann = new_rep("ann", 2)
    late_edit = Server.team.set_limit(ann.send(Server.account.me()).id, Edit.of(2, 9))
    give_limit(ann, 5)
    expect signed_in("admin").send(late_edit) fails e and e.code == "changed_elsewhere"
  })
}

test "a lead sees each rep's coming days, overdue prospects and room" with scenarios, test_tabs {
  play(() => {
    (ann, bo) = (new_rep("ann", 3), new_rep("bo", 4))
    (pattern, single) = (add_pattern([1, 3, 10]), add_pattern([1]))
    _ = start_new(ann, ["Ida", "Joe"], pattern)
    tick_each(ann, start_new(ann, ["Kim"], pattern), 0)
    tick_each(bo, start_new(bo, ["Lou"], add_pattern([1, 5])), 0)
    bo.send(Server.days_off.add_time_off(days(4, 5)))
    give_limit(ann, 2)
    wait(day * 2)

    tab = signed_in("admin").open_tab("/team")
    expect tab.texts(css("tbody .heat")).chunks(10).map(cells => cells.join(" "))
      == ["3 0 2 0 0 0 0 1 0 2", "0 off off 0 1 0 0 0 0 0"]
    expect tab.texts(css(".heat.over")) == ["3"] and tab.texts(css(".heat.full")) == ["2", "2"]
    expect tab.texts(css(".in-progress")) == ["3", "1"] and tab.texts(css(".overdue")) == ["2", "0"]
    expect tab.texts(css(".can-start")) == ["0", "3"]
    tab.type("Show the room for starts on", single.value.id)
    expect becomes_true(5s, () => tab.texts(css(".can-start")) == ["0", "4"])

    // Max's only step is done, so he takes room today and isn't in progress.
    tick_each(bo, start_new(bo, ["Max"], single), 0)
    expect becomes_true(5s, () => tab.texts(css(".can-start")) == ["0", "3"])
    wait(3s)
    expect tab.texts(css(".in-progress")) == ["3", "1"]

    tab.click("bo")
    expect tab.is_visible("bo's plan")
  })
}

test "a lead's first screen shows the team once it's set up" with scenarios, test_tabs {
  play(() => {
    tab = signed_in("admin").open_tab("/")
    expect tab.is_visible("2. Define a pattern")
    _ = (new_rep("ann", 3), add_pattern([1]))
    expect becomes_true(5s, () => tab.texts(css(".can-start")) == ["3"])
  })
}

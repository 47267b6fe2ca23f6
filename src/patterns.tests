import test_tabs { BrowserTab, css }
import server/scenarios
import ./account { signed_in }
import ./main { play }
import ./test_helpers/requests { add_pattern, new_rep }
import ./test_helpers/samples { calls_on, pattern_edit }
import ./test_helpers/screens { says }

test "a lead adds, edits and deletes a pattern" with scenarios, test_tabs {
  play(() => {
    tab = signed_in("admin").open_tab("/patterns")
    tab.click("New pattern")
    tab.type("Name", "Cold")
    tab.click("Save pattern")
    expect tab.is_visible("3 steps over 10 working days")
    expect tab.texts(css("article li")) == ["Day 1: Call", "Day 3: Call", "Day 10: Call"]

    // The new step is typed last, and takes its place by its day.
    tab.click("Edit Cold")
    tab.click("Remove step 3")
    tab.click("Add a step")
    tab.type("Day of step 3", "2")
    tab.type("Kind of step 3", "Email")
    tab.click("Save pattern")
    expect tab.texts(css("article li")) == ["Day 1: Call", "Day 2: Email", "Day 3: Call"]

    tab.click("Delete Cold")
    tab.click("Delete")
    expect tab.is_visible("There are no patterns yet.")
  })
}

test "a mistake in a pattern is explained" with scenarios, test_tabs {
  play(() => {
    tab = signed_in("admin").open_tab("/patterns")
    tab.click("New pattern")
    tab.type("Name", "Cold")
    tab.type("Day of step 3", "61")
    tab.click("Save pattern")
    expect tab.is_visible("Choose a working day from 1 to 60.")
    tab.type("Day of step 3", "60")
    tab.type("Day of step 1", "2")
    tab.click("Save pattern")
    expect tab.has_text(css("dialog"), "begins on day 1") and tab.is_focused("Day of step 1")
    tab.type("Day of step 1", "1")
    expect not tab.has_text(css("dialog"), "begins on day 1")

    for step in reverse 1..=3 { tab.click("Remove step {step}") }
    tab.click("Save pattern")
    expect tab.has_text(css("dialog"), "A pattern has 1 to 20 steps")
  })
}

// The labels of the fields that are marked as wrong.
fn marked(tab: BrowserTab, labels: [Text]) -> List<Text> {
  labels.filter(label => tab.attribute(label, "aria-invalid") == "true")
}

const name_and_days: List<Text> = ["Name", "Day of step 1", "Day of step 2", "Day of step 3"]

test "only a blank day is marked, and it gets the cursor" with scenarios, test_tabs {
  play(() => {
    tab = signed_in("admin").open_tab("/patterns")
    tab.click("New pattern")
    tab.type("Name", "Cold")
    tab.type("Day of step 2", "")
    tab.click("Save pattern")
    expect name_and_days.map(label => tab.value(label)) == ["Cold", "1", "", "10"]
    expect marked(tab, name_and_days) == ["Day of step 2"] and tab.is_focused("Day of step 2")
    tab.press("4")
    tab.click("Save pattern")
    expect tab.texts(css("article li")) == ["Day 1: Call", "Day 4: Call", "Day 10: Call"]
  })
}

test "steps that are out of order aren't said to be unsaved" with scenarios, test_tabs {
  play(() => {
    tab = signed_in("admin").open_tab("/patterns")
    tab.click("New pattern")
    tab.type("Day of step 2", "12")
    tab.type("Hint for step 2", "last")
    tab.click("Save pattern")
    expect marked(tab, name_and_days) == ["Name"] and tab.is_focused("Name")
    tab.type("Name", "Cold")
    tab.click("Save pattern")
    expect tab.texts(css("article li")) == ["Day 1: Call", "Day 10: Call", "Day 12: Call last"]
    expect not says(tab, "may not have been saved")
  })
}

fn is_a_day(typed: Str) -> Bool { typed.to_int() is some(day) and 1 <= day <= 60 }

test "a refused form stays as it was typed, and marks just what's wrong" with scenarios, test_tabs {
  set_time_limit(5m)
  (button, name) = (each("New pattern", "Edit Calls"), each("Cold", ""))
  typed: List<Text> = [name, each("1", "12", ""), each("7", "61", ""), each("1", "7")]
  play(() => {
    (lead, _) = (signed_in("admin"), add_pattern([1, 3, 10]))
    tab = lead.open_tab("/patterns")
    tab.click(button)
    for i, label in name_and_days { tab.type(label, typed[i]) }
    for step in 1..=3 { tab.type("Hint for step {step}", "row {step}") }
    tab.click("Save pattern")

    var days = typed[1..].list(), wrong = List<Text>()
    if name.is_empty() { wrong.push("Name") }
    for i, day in days {
      if not is_a_day(day) { wrong.push("Day of step {i + 1}") }
    }

    if not wrong.is_empty() or not days.has("1") {
      expect name_and_days.map(label => tab.value(label)) == typed
      expect marked(tab, name_and_days) == wrong
      expect if wrong.first() is some(first) {
        tab.is_focused(first)
      } else {
        tab.has_text(css("dialog"), "begins on day 1")
      }

      tab.type("Name", "Cold")
      for i, day in copy days {
        if is_a_day(day) and (i < 2 or days.has("1")) { continue }
        days[i] = "1"
        tab.type("Day of step {i + 1}", "1")
      }

      tab.click("Save pattern")
    }

    // Steps that share a day stay in the order that they were typed.
    expected =
      [0, 1, 2].sorted_by(i => (days[i].to_int() else 0, i)).map(i => "{days[i]}: row {i + 1}")
    saved = lead.send(Server.patterns.list()).last()?.pattern.steps else []
    expect saved.map(step => "{step.day}: {step.hint}") == expected
    expect tab.count(css("dialog")) == 0 and not says(tab, "You had typed")
  })
}

test "a rep can't change the patterns" with scenarios, test_tabs {
  play(() => {
    (ann, _) = (new_rep("ann", 5), add_pattern([1, 3]))
    listed = copy ann.send(Server.patterns.list())[0]
    expect ann.open_tab("/patterns").count(css("main button")) == 0

    change = pattern_edit(listed.pattern, calls_on([1]))
    expect ann.send(Server.patterns.add(calls_on([1]).as_typed())) fails e and e.kind is :forbidden
    expect ann.send(Server.patterns.update(listed.id, change)) fails e and e.kind is :forbidden
    expect ann.send(Server.patterns.delete(Seen.of(listed))) fails e and e.kind is :forbidden
  })
}

test "a lead on an old screen can't overwrite or delete another's edit" with scenarios {
  play(() => {
    (lead, seen) = (signed_in("admin"), add_pattern([1, 3]).value)
    _ = lead.send(Server.patterns.update(seen.id, pattern_edit(seen.pattern, calls_on([1, 4]))))

    late_edit = Server.patterns.update(seen.id, pattern_edit(seen.pattern, calls_on([1, 5])))
    expect lead.send(late_edit) fails e and e.code == "changed_elsewhere"
    expect lead.send(Server.patterns.delete(Seen.of(seen))) fails e
      and e.code == "changed_elsewhere"
  })
}

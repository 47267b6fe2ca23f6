// What someone has typed isn't erased unless they say so.
import test_tabs { css }
import server/scenarios
import ./account { signed_in }
import ./main { play }
import ./test_helpers/requests { add_pattern, give_limit, new_rep, send_reply, start_new }
import ./test_helpers/screens { says }

with scenarios, test_tabs

// To a dialog, a click outside it is the same as Escape. The simulated browser has only the key.
test "a stray key or click doesn't erase the note on a reply" {
  play(() => {
    ann = new_rep("ann", 4)
    _ = start_new(ann, ["Ida"], add_pattern([1, 3]))
    tab = ann.open_tab("/")
    tab.click("Record reply from Ida")
    tab.type("Note", "Try in May")
    tab.press("escape")
    expect tab.value("Note") == "Try in May"
  })
}

// Each dialog that has a form: the link to its screen, the button that opens it, and a field.
const dialogs: List<(Text, Text, Text)> = [
  ("Today", "Add a prospect", "Notes"),
  ("Today", "Paste a list", "One prospect on each line"),
  ("Ida", "Edit details", "Notes"),
  ("Ida", "Record reply from Ida", "Note"),
  ("Patterns", "New pattern", "Hint for step 1"),
  ("Patterns", "Edit Calls", "Hint for step 1"),
  ("Team", "Change Admin's limit", "Steps a day"),
]

test "a dialog asks before it's dismissed if something has been typed in it, and only then" {
  (link, button, field) = dialogs[each(0..dialogs.size)]
  play(() => {
    lead = signed_in("admin")
    give_limit(lead, 4)
    _ = start_new(lead, ["Ida"], add_pattern([1, 3]))
    tab = lead.open_tab("/")
    tab.click(link)
    tab.click(button)
    tab.press("escape")
    expect tab.count(css("dialog")) == 0

    tab.click(button)
    tab.type(field, "12")
    tab.press("escape")
    tab.click("Keep editing")
    expect tab.value(field) == "12"

    tab.press("escape")
    tab.click("Discard")
    expect tab.count(css("dialog")) == 0 and not says(tab, "You had typed")
    tab.click(button)
    expect tab.value(field) != "12"
  })
}

test "taking back a reply asks before it erases the note" {
  play(() => {
    ann = new_rep("ann", 4)
    ida = copy start_new(ann, ["Ida"], add_pattern([1, 3]))[0]
    send_reply(ann, ida, :not_now, note: "Try in May")
    tab = ann.open_tab("/prospects/{ida}")
    tab.click("Take back the reply")
    tab.press("escape")
    tab.reload()
    expect tab.is_visible("Try in May")
  })
}

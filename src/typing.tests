// What someone has typed isn't erased unless they say so.
import test_tabs { css }
import server/scenarios
import ../share/booking { Booking }
import ./account { signed_in }
import ./main { play }
import ./test_helpers/requests {
  add_pattern, give_limit, new_rep, profile_of, send_reply, start_new,
}
import ./test_helpers/samples { march }
import ./test_helpers/screens { save_reply, says }

with scenarios, test_tabs

// To a dialog, a click outside it is the same as Escape. The simulated browser has only the key.
test "a stray key or click doesn't erase the note on a reply" {
  play(() => {
    ann = new_rep("ann", 4)
    _ = start_new(ann, ["Ida"], add_pattern([1, 3]))
    tab = ann.open_tab("/")
    tab.click("Record reply from Ida")
    tab.type("Note", "Try in May")
    tab.press("escape")
    expect tab.value("Note") == "Try in May"
  })
}

// Each dialog that has a form: the link to its screen, the button that opens it, and a field.
const dialogs: List<(Text, Text, Text)> = [
  ("Today", "Add a prospect", "Notes"),
  ("Today", "Paste a list", "One prospect on each line"),
  ("Ida", "Edit details", "Notes"),
  ("Ida", "Record reply from Ida", "Note"),
  ("Joe", "Book a callback", "Note for the callback"),
  ("Kim", "Change callback", "Note for the callback"),
  ("Kim", "Record reply from Kim", "Note"),
  ("Patterns", "New pattern", "Hint for step 1"),
  ("Patterns", "Edit Calls", "Hint for step 1"),
  ("Team", "Change Admin's limit", "Steps a day"),
]

test "a dialog asks before it's dismissed if something has been typed in it, and only then" {
  (link, button, field) = dialogs[each(0..dialogs.size)]
  play(() => {
    lead = signed_in("admin")
    give_limit(lead, 4)
    ids = start_new(lead, ["Ida", "Joe", "Kim"], add_pattern([1, 3]))
    send_reply(lead, ids[1], :not_now, during: 0)
    send_reply(lead, ids[2], :not_now, callback: Booking { date: march(1) })
    tab = lead.open_tab("/")
    tab.click(link)
    tab.click(button)
    tab.press("escape")
    expect tab.count(css("dialog")) == 0

    tab.click(button)
    tab.type(field, "12")
    tab.press("escape")
    tab.click("Keep editing")
    expect tab.value(field) == "12"

    tab.press("escape")
    tab.click("Discard")
    expect tab.count(css("dialog")) == 0 and not says(tab, "You had typed")
    tab.click(button)
    expect tab.value(field) != "12"
  })
}

test "a callback that's discarded isn't booked" {
  play(() => {
    ann = new_rep("ann", 2)
    ida = copy start_new(ann, ["Ida"], add_pattern([1, 3, 10]))[0]
    tab = ann.open_tab("/prospects/{ida}")
    save_reply(tab, "Ida", "Not now")
    tab.click("Book a callback")
    tab.press("escape")
    expect tab.count(css("dialog")) == 0

    tab.click("Book a callback")
    tab.type("Note for the callback", "After 2")
    tab.press("escape")
    expect tab.is_visible("Discard what you've entered?")
    tab.click("Keep editing")
    expect tab.value("Note for the callback") == "After 2"

    tab.press("escape")
    tab.click("Discard")
    expect tab.count(css("dialog")) == 0 and profile_of(ann, ida).progress?.callbacks.size == 0
  })
}

test "taking back a reply asks before it erases the note" {
  play(() => {
    ann = new_rep("ann", 4)
    ida = copy start_new(ann, ["Ida"], add_pattern([1, 3]))[0]
    send_reply(ann, ida, :not_now, note: "Try in May")
    tab = ann.open_tab("/prospects/{ida}")
    tab.click("Take back the reply")
    tab.press("escape")
    tab.reload()
    expect tab.is_visible("Try in May")
  })
}

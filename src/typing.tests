// What someone has typed isn't erased unless they say so.
import test_tabs
import server/scenarios
import ./main { play }
import ./outreach { add_pattern, start_new }
import ./team { new_rep }

with scenarios, test_tabs

// To a dialog, a click outside it is the same as Escape. The simulated browser has only the key.
test "a stray key or click doesn't erase the note on a reply" {
  play(() => {
    ann = new_rep("ann", 4)
    _ = start_new(ann, ["Ida"], add_pattern([1, 3]))
    tab = ann.open_tab("/")
    tab.click("Record reply from Ida")
    tab.type("Note", "Try in May")
    tab.press("escape")
    expect tab.value("Note") == "Try in May"
  })
}

test "taking back a reply asks before it erases the note" {
  play(() => {
    ann = new_rep("ann", 4)
    ida = copy start_new(ann, ["Ida"], add_pattern([1, 3]))[0]
    ann.send(Server.outreach.record_reply(ida, :not_now, "Try in May"))
    tab = ann.open_tab("/prospects/{ida}")
    tab.click("Take back the reply")
    tab.press("escape")
    tab.reload()
    expect tab.is_visible("Try in May")
  })
}

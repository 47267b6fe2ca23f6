// A screen that showed one start does nothing to a later one. Ann's limit is 2.
import calls { Seen }
import test_tabs { BrowserTab, css }
import server/scenarios { TestClient, day, wait }
import ../share/pattern { Pattern, StepDay, calls_on }
import ./account { signed_in }
import ./directory { Profile }
import ./main { play }
import ./outreach { add_pattern, start_new, tick_each }
import ./patterns { ListedPattern }
import ./team { new_rep }
import ./today { busy_days }

with scenarios, test_tabs

fn add_named(name: Str, days: [StepDay]) -> Seen<ListedPattern> {
  lead = signed_in("admin")
  lead.send(Server.patterns.add(Pattern { ..calls_on(days), name }))
  Seen.of(lead.send(Server.patterns.list()).last() else panic("it was just added"))
}

fn profile_of(rep: TestClient, id: Text) -> Profile { rep.send(Server.directory.profile(id)) }

fn steps_done(rep: TestClient, id: Text) -> List<Bool> {
  (profile_of(rep, id).progress?.steps else []).map(step => step.is_done)
}

fn offline_screen(rep: TestClient, address: Str, browser: Str = "phone") -> BrowserTab {
  tab = rep.open_tab(address, browser: browser)
  tab.set_network(:offline)
  tab
}

fn reconnect(tab: BrowserTab) {
  tab.set_network(:ok)
  wait(30s)
}

fn says(tab: BrowserTab, text: Str) -> Bool { tab.has_text(css("body"), text) }

test "an old tick, and a reply dialog left at “I did it”, don't tick a later try's first call" {
  (is_same_day, is_on_today) = (each(false, true), each(true, false))
  play(() => {
    (ann, once, calls) = (new_rep("ann", 2), add_named("Once", [1]), add_pattern([1, 3, 10]))
    kim = copy start_new(ann, ["Kim"], once)[0]
    address = if is_on_today { "/" } else { "/prospects/{kim}" }
    (phone, tab) = (offline_screen(ann, address), ann.open_tab(address))
    tab.click("Record reply from Kim")
    tab.click("Interested")
    tab.type("Note", "Send a quote")

    tick_each(ann, [kim], 0)
    if not is_same_day { scenarios.move_clock(day) }
    ann.send(Server.outreach.try_again(kim))
    wait(5s)
    ann.send(Server.outreach.start([kim], if is_same_day { once } else { calls }))
    wait(5s)
    none_done = List.filled(if is_same_day { 1 } else { 3 }, false)

    phone.click("Call Kim, step 1")
    reconnect(phone)
    expect steps_done(ann, kim) == none_done and says(phone, "Kim has been tried again")

    for _ in 0..2 {
      tab.click("Save reply")
      expect tab.has_text(css("dialog"), "Kim has been tried again")
      expect tab.value("Note") == "Send a quote"
    }

    expect steps_done(ann, kim) == none_done and profile_of(ann, kim).dossier.reply is none

    // Once it's opened again, it's about the new start.
    tab.click("Cancel")
    tab.click(css("button[aria-label='Record reply from Kim']"))
    tab.click("Interested")
    tab.click("Save reply")
    expect steps_done(ann, kim) == [true]
  })
}

test "an old untick doesn't erase a later try's tick" {
  play(() => {
    (ann, once, calls) = (new_rep("ann", 2), add_named("Once", [1]), add_pattern([1, 3, 10]))
    kim = copy start_new(ann, ["Kim"], once)[0]
    tick_each(ann, [kim], 0)
    phone = offline_screen(ann, "/")
    scenarios.move_clock(day)
    ann.send(Server.outreach.try_again(kim))
    ann.send(Server.outreach.start([kim], calls))
    tick_each(ann, [kim], 0)

    phone.click("Call Kim, step 1")
    reconnect(phone)
    expect steps_done(ann, kim) == [true, false, false] and says(phone, "Kim has been tried again")
    ann.open_tab("/").click("Call Kim, step 1")
    expect steps_done(ann, kim) == [false, false, false]
  })
}

test "a later start on a pattern of the same name isn't undone, and stops a delete once" {
  play(() => {
    ann = new_rep("ann", 2)
    kim = copy start_new(ann, ["Kim"], add_pattern([1, 3, 10]))[0]
    first = offline_screen(ann, "/prospects/{kim}")
    second = offline_screen(ann, "/prospects/{kim}", browser: "tablet")
    ann.send(Server.outreach.unstart(kim))
    scenarios.move_clock(day)
    ann.send(Server.outreach.start([kim], add_pattern([1, 2, 3, 4])))

    first.click("Put back in the queue")
    reconnect(first)
    expect busy_days(ann.open_tab("/")) == ["Today 2: 1", "Wed 3: 1", "Thu 4: 1", "Fri 5: 1"]
    expect says(first, "Kim has been started on another pattern or day")

    second.click("Delete prospect")
    second.click("Delete")
    reconnect(second)
    expect steps_done(ann, kim).size == 4 and says(second, "has changed since")
    second.click("Delete prospect")
    second.click("Delete")
    expect profile_of(ann, kim) fails e and e.kind is :not_found
  })
}

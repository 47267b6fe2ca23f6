import calls { Edit, Seen }
import test_tabs { css }
import server/scenarios { TestClient, day, wait }
import ../share/details { Details }
import ./account { signed_in }
import ./main { play }
import ./outreach
import ./prospects
import ./test_helpers/requests {
  add_pattern, new_rep, profile_of, put_back_in_queue, queue, send_reply, start_new, take_back,
  tick_each, tick_step, untick_step,
}
import ./test_helpers/samples { march }
import ./test_helpers/screens { begin_reply, busy_days, says }

with scenarios, test_tabs

test "a step that's two working days late moves the last one by two, over a weekend" {
  play(() => {
    ann = new_rep("ann", 4)
    ida = start_new(ann, ["Ida"], add_pattern([1, 3, 10]))
    tick_each(ann, ida, 0)
    wait(day * 4)

    tab = ann.open_tab("/")
    tab.click("Ida")
    shifted: List<Text> = ["Call on Mon, Mar 1", "Call on Fri, Mar 5", "Call on Tue, Mar 16"]
    expect tab.texts(css(".when")) == shifted
    expect tab.texts(css("li .badge")) == ["2 days late", "Moved by 2 days"]
    tab.click("Call Ida, step 2")
    expect tab.texts(css(".when")) == shifted and tab.texts(css("li .badge")) == ["2 days late"]
    expect tab.is_disabled("Call Ida, step 1") and tab.is_disabled("Call Ida, step 3")
  })
}

test "a rep starts a prospect from their screen, and undoes a reply and the start" {
  play(() => {
    (ann, _) = (new_rep("ann", 4), add_pattern([1, 3, 10]))
    tab = ann.open_tab("/prospects/{queue(ann, ["Ida"])[0]}")
    expect tab.is_visible("Room for 4 today. Wednesday, March 3 sets the limit.")
    tab.click("Start on Calls")

    begin_reply(tab, "Ida", "Not now")
    tab.type("Note", "Try in May")
    tab.type("Today's call", "It wasn't needed, since they replied first")
    tab.click("Save reply")
    expect tab.is_visible("Try in May") and tab.is_visible("That took 3 steps off the plan.")
    expect tab.count(css(".when")) == 0

    tab.click("Take back the reply")
    tab.click("Take it back")
    expect tab.texts(css(".when"))
      == ["Call on Mon, Mar 1", "Call on Wed, Mar 3", "Call on Fri, Mar 12"]
    tab.click("Put back in the queue")
    expect tab.is_visible("Waiting to start")
  })
}

test "a rep edits a prospect, and deleting them frees their days" {
  play(() => {
    ann = new_rep("ann", 4)
    tab = ann.open_tab("/prospects/{start_new(ann, ["Ida", "Joe"], add_pattern([1, 3]))[0]}")
    tab.click("Edit details")
    tab.type("Phone", "+15550100")
    tab.type("Email", "ida@example.com")
    tab.click("Save")
    expect tab.attribute("+15550100", "href") == "tel:+15550100"
    expect tab.attribute("ida@example.com", "href") == "mailto:ida@example.com"

    // What they've done on this screen doesn't stop the delete.
    tab.click("Call Ida, step 1")
    tab.click("Delete prospect")
    tab.click("Delete")
    expect busy_days(tab) == ["Today 1: 1", "Wed 3: 1"]
  })
}

test "a lead gets a prospect's screen with no buttons, and another rep doesn't get it" {
  play(() => {
    address = "/prospects/{start_new(new_rep("ann", 4), ["Ida"], add_pattern([1, 3]))[0]}"
    lead = signed_in("admin").open_tab(address)
    expect lead.count(css(".when")) == 2 and lead.count(css("main button")) == 0
    expect new_rep("bo", 4).open_tab(address).has_text(css("h1"), "There's no such prospect.")
  })
}

test "a prospect's screen says what's missing before they can be started" {
  play(() => {
    (ann, lead) = (new_rep("ann", 4), signed_in("admin"))
    expect ann.open_tab("/prospects/{queue(ann, ["Ida"])[0]}")
      .is_visible("There's no pattern to start them on yet.")
    expect lead.open_tab("/prospects/{queue(lead, ["Joe"])[0]}")
      .is_visible("To start them, you need a daily limit.")
    expect start_new(lead, ["Kim"], add_pattern([1])) fails e and e.message.contains("0 of 0")
  })
}

test "deleting a prospect who seemed to be waiting doesn't erase a meeting that's been booked" {
  play(() => {
    (ann, pattern) = (new_rep("ann", 4), add_pattern([1, 3]))
    ida = copy queue(ann, ["Ida"])[0]
    laptop = ann.open_tab("/prospects/{ida}")
    laptop.click("Delete prospect")

    ann.send(Server.outreach.start([ida], pattern))
    send_reply(ann, ida, :meeting, note: "Tuesday at 3", during: 0)
    wait(5s)
    laptop.click("Delete")
    expect laptop.is_visible("Tuesday at 3") and says(laptop, "has changed since")
  })
}

// Everything that can happen to a prospect, in an order in which each can follow the last.
type Event = edited | started | ticked | unticked | night | replied | taken_back | unstarted

fn make_happen(event: Event, rep: TestClient, id: Text) {
  reply = ShownReply { outcome: :meeting, date: march(2), note: "" }
  (typed, corrected) = (Details { name: "Ida" }, Details { name: "Ida", phone: "555" })
  match event {
    :edited => _ = rep.send(Server.prospects.update(id, Edit.of(typed, corrected)))
    :started => rep.send(Server.outreach.start([id], add_pattern([1, 3])))
    :ticked => tick_step(rep, id, 0)
    :unticked => untick_step(rep, id, 0)
    :night => scenarios.move_clock(day)
    :replied => send_reply(rep, id, reply.outcome, note: reply.note)
    :taken_back => take_back(rep, id, reply)
    :unstarted => put_back_in_queue(rep, id)
  }
}

test "a delete is stopped once by anything that was saved meanwhile, and not by time passing" {
  (latest, is_on_its_way) = (Event.all[each(0..Event.all.size)], each(false, true))
  play(() => {
    ann = new_rep("ann", 4)
    ida = copy queue(ann, ["Ida"])[0]
    for event in Event.all[..Int(latest)] { make_happen(event, ann, ida) }
    tab = ann.open_tab("/prospects/{ida}")
    tab.set_network(:late_request(2s), only: "/_calls/prospects/delete")
    tab.click("Delete prospect")

    if is_on_its_way { tab.click("Delete") }
    make_happen(latest, ann, ida)
    wait(5s)
    if not is_on_its_way { tab.click("Delete") }
    wait(5s)

    if latest is not :night {
      expect profile_of(ann, ida).dossier.contact.id == ida
      tab.click("Delete prospect")
      tab.click("Delete")
      wait(5s)
    }

    expect profile_of(ann, ida) fails e and e.kind is :not_found
  })
}

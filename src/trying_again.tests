// Trying again with someone who never replied, from the rep's side.
import calls { Edit, Seen }
import tasks
import test_tabs { BrowserTab, css }
import server/scenarios { TestClient, day, kill, wait }
import ../share/booking { Booking }
import ../share/details { Details }
import ../share/pattern { Pattern }
import ./account { signed_in }
import ./days_off
import ./main { play }
import ./outreach
import ./patterns { ListedPattern }
import ./prospects
import ./today
import ./callbacks
import ./test_helpers/requests {
  add_pattern, give_limit, new_rep, profile_of, put_back_in_queue, queue, seen_try, send_reply,
  start_new, tick_each, tick_step, try_again, untick_step,
}
import ./test_helpers/samples { days, march, pattern_edit }
import ./test_helpers/screens {
  busy_days, chart, listed_status, room_shown, says, try_lines, waiting,
}

with scenarios, test_tabs

data Scene {
  ann: TestClient,
  ida: Text,
  joe: Text,
  kim: Text,
  calls: Seen<ListedPattern>,
  short: Seen<ListedPattern>,
}

// Ann's limit is 2. She started Ida and Joe on Calls on March 1, and rang them on the 1st, the 3rd
// and the 12th. Kim is waiting. It's now Friday the 12th.
fn after_the_last_calls(scene: fn(Scene)) {
  play(() => {
    ann = new_rep("ann", 2)
    (calls, short) = (add_pattern([1, 3, 10]), add_pattern([1, 2], name: "Short"))
    ids = start_new(ann, ["Ida", "Joe"], calls)
    kim = copy queue(ann, ["Kim"])[0]
    for step, days_later in [0, 2, 9] {
      wait(day * days_later)
      tick_each(ann, ids, step)
    }

    scene(Scene { ann, ida: ids[0], joe: ids[1], kim, calls, short })
  })
}

fn on_march_15(scene: fn(Scene)) {
  after_the_last_calls(given => {
    wait(day * 3)
    scene(given)
  })
}

fn try_count(rep: TestClient, id: Text) -> Int {
  profile_of(rep, id).dossier.current_try.earlier_tries
}

const first_line = "Calls, March 1 to March 12, 2027"

test "the button asks first, and then a line takes the place of the steps" {
  on_march_15(given => {
    Scene { ann, ida, kim, .. } = given
    details = Details { name: "Ida", phone: "555 0100", notes: "Met in May" }
    _ = ann.send(Server.prospects.update(ida, Edit.of(Details { name: "Ida" }, details)))
    tab = ann.open_tab("/prospects/{ida}")
    tab.click("Try again")
    tab.click("Cancel")
    expect listed_status(ann, "Ida") == "No reply|3 of 3" and try_lines(tab).is_empty()

    tab.click("Try again")
    tab.click("Add to the queue")
    expect listed_status(ann, "Ida") == "Waiting|" and try_lines(tab) == [first_line]
    expect tab.texts(css("dd")) == ["555 0100", "None", "Met in May"]
    expect tab.count(css(".when")) == 0 and not tab.is_visible("Try again")

    tab.click("Start on Calls")
    expect try_lines(tab) == [first_line] and not tab.is_visible("Try again")
    tab.click("Put back in the queue")
    expect try_lines(tab) == [first_line]
      and not ann.open_tab("/prospects/{kim}").is_visible("Try again")
  })
}

test "each try gets its line, which keeps the pattern's name as it was" {
  on_march_15(given => {
    Scene { ann, ida, calls, .. } = given
    try_again(ann, ida)
    first_tab = ann.open_tab("/prospects/{ida}")
    first_tab.click("Start on Short")
    first_tab.click("Call Ida, step 1")
    first_tab.close()
    wait(day)
    tick_step(ann, ida, 1)
    wait(day * 2)
    expect listed_status(ann, "Ida") == "No reply|2 of 2"
    tab = ann.open_tab("/prospects/{ida}")
    tab.click("Try again")
    tab.click("Add to the queue")
    both: List<Text> = [first_line, "Short, March 15 to March 16, 2027"]
    expect try_lines(tab) == both

    ListedPattern { id, pattern } = calls.value
    renaming = pattern_edit(pattern, Pattern { ..pattern, name: "Rings" })
    _ = signed_in("admin").send(Server.patterns.update(id, renaming))
    tab.reload()
    expect tab.is_visible("Start on Rings") and try_lines(tab) == both
  })
}

test "a line has the day on which a late step was ticked, and both years if they differ" {
  on_march_15(given => {
    Scene { ann, kim, .. } = given
    ann.send(Server.outreach.start([kim], add_pattern([1])))
    scenarios.move_clock(day * 292)
    later = signed_in("ann")
    tick_step(later, kim, 0)
    try_again(later, kim)
    expect try_lines(later.open_tab("/prospects/{kim}"))
      == ["Calls, March 15, 2027 to January 1, 2028"]
  })
}

test "an old screen can't try again with someone who has replied" {
  is_on_its_way = each(false, true)
  on_march_15(given => {
    Scene { ann, joe, .. } = given
    tab = ann.open_tab("/prospects/{joe}")
    tab.click("Try again")
    if is_on_its_way {
      tab.set_network(:late_request(2s), only: "/_calls/outreach/try_again")
      tab.click("Add to the queue")
    }

    send_reply(ann, joe, :not_interested)
    wait(3s)

    // A question that's still open is withdrawn, along with its button.
    reason = if is_on_its_way { "Joe has replied" } else { "This page changed before you could" }
    expect says(tab, reason) and not tab.is_visible("Add to the queue")
    expect listed_status(ann, "Joe") == "Not interested|3 of 3" and try_lines(tab).is_empty()
  })
}

test "a lead sees the lines but no button, and another rep sees neither" {
  on_march_15(given => {
    Scene { ann, ida, joe, .. } = given
    try_again(ann, ida)
    lead = signed_in("admin").open_tab("/prospects/{ida}")
    expect try_lines(lead) == [first_line] and lead.count(css("main button")) == 0
    lead.visit("/prospects/{joe}")
    expect lead.count(css(".when")) == 3 and lead.count(css("main button")) == 0
    expect profile_of(new_rep("bo", 2), ida) fails e and e.kind is :not_found
  })
}

test "a delete from before they were tried again is stopped once" {
  on_march_15(given => {
    Scene { ann, ida, .. } = given
    tab = ann.open_tab("/prospects/{ida}")
    tab.click("Delete prospect")
    try_again(ann, ida)
    wait(5s)
    tab.click("Delete")
    expect says(tab, "has changed since") and waiting(ann) == ["Kim", "Ida"]

    tab.click("Delete prospect")
    expect tab.is_visible("Their details, steps and earlier tries will be gone for good.")
    tab.click("Delete")
    expect waiting(ann) == ["Kim"]
  })
}

test "they go to the back of the queue, and an undone start returns them to that place" {
  on_march_15(given => {
    Scene { ann, ida, joe, .. } = given
    try_again(ann, ida)
    _ = queue(ann, ["Lee"])
    try_again(ann, joe)
    expect waiting(ann) == ["Kim", "Ida", "Lee", "Joe"]

    tab = ann.open_tab("/")
    tab.click("Start the next 2")
    expect busy_days(tab) == ["Today 15: 2", "Wed 17: 2", "Fri 26: 2"]
    expect waiting(ann) == ["Lee", "Joe"]
    put_back_in_queue(ann, ida)
    expect waiting(ann) == ["Ida", "Lee", "Joe"] and try_count(ann, ida) == 1

    kill()
    scenarios.start([])
    _ = queue(ann, ["Mo"])
    expect waiting(ann) == ["Ida", "Lee", "Joe", "Mo"]
    expect try_lines(ann.open_tab("/prospects/{ida}")) == [first_line]
  })
}

test "trying again needs no room, but the next start does" {
  on_march_15(given => {
    Scene { ann, ida, kim, calls, .. } = given
    others = queue(ann, ["Lee"]) + [kim]
    ann.send(Server.outreach.start(others, calls))
    tick_each(ann, others, 0)
    try_again(ann, ida)
    starting = Server.outreach.start([ida], calls)
    expect ann.send(starting) fails e and e.message.starts_with("There's no room")

    wait(day)
    ann.send(starting)
    expect chart(ann) == ["Today 16: 1", "Wed 17: 2", "Thu 18: 1", "Fri 26: 2", "Mon 29: 1"]
  })
}

test "trying again on the day of the last step makes no room, and deleting them does" {
  after_the_last_calls(given => {
    Scene { ann, ida, joe, short, .. } = given
    for id in [ida, joe] { try_again(ann, id) }
    expect chart(ann) == ["Today 12: 2"] and ann.send(Server.today.of(none))?.days[0].done == 2
    starting = Server.outreach.start([ida], short)
    expect ann.send(starting) fails e
      and e.message == "There's no room on Friday, March 12. It has 2 of 2 steps planned."
    expect untick_step(ann, ida, 2) fails e and e.kind is :invalid

    ann.send(Server.prospects.delete(Seen.of(profile_of(ann, joe).dossier)))
    ann.send(starting)
    expect chart(ann) == ["Today 12: 2", "Mon 15: 1"]
  })
}

test "an earlier try's step stays in its day's list, where it can't be undone" {
  after_the_last_calls(given => {
    Scene { ann, ida, .. } = given
    give_limit(ann, 4)
    single = add_pattern([1])
    try_again(ann, ida)
    ann.send(Server.outreach.start([ida], single))
    tick_step(ann, ida, 0)
    try_again(ann, ida)
    ann.send(Server.outreach.start([ida], single))

    tab = ann.open_tab("/")
    expect tab.texts(css(".tasks li :is(.name, small, .badge, button)"))
        .chunks(3)
        .map(it => it.join("|"))
      == [
        "Ida|Call, step 3 of 3|Earlier try",
        "Ida|Call, step 1 of 1|Earlier try",
        "Ida|Call, step 1 of 1|Record reply",
        "Joe|Call, step 3 of 3|Record reply",
      ]
    expect tab.is_visible("3 of 4 done") and tab.count(css(".tasks input[disabled]")) == 2

    wait(day * 3)
    tab.reload()
    expect tab.texts(css(".tasks .name")) == ["Ida"] and busy_days(tab) == ["Today 15: 1"]
  })
}

test "it's refused for any other status" {
  on_march_15(given => {
    Scene { ann, joe, kim, calls, .. } = given
    expect try_again(ann, kim) fails e and e.message == "Kim is already in the queue."
    ann.send(Server.outreach.start([kim], calls))
    expect try_again(ann, kim) fails e and e.message == "Kim still has steps to do."
    send_reply(ann, joe, :not_now)
    expect try_again(ann, joe) fails e and e.message == "Joe has replied, so can't be tried again."
    ann.send(Server.callbacks.book(joe, Booking { date: march(16) }))
    expect try_again(ann, joe) fails e and e.message == "Joe has replied, so can't be tried again."
  })
}

test "two tabs try someone again at the same moment, and they're in the queue once" {
  on_march_15(given => {
    Scene { ann, ida, .. } = given
    trying = Server.outreach.try_again(ida, seen_try(ann, ida))
    replies = simulate(only: [], () => tasks.map_index(2, _ => ann.post_call(trying)))
    expect replies.count(reply => reply.status() == 200) == 1
    expect replies.count(reply => reply.contains("Ida is already in the queue.")) == 1
    expect waiting(ann) == ["Kim", "Ida"] and try_count(ann, ida) == 1
  })
}

test "only their own rep can try them again, and they're still a repeat" {
  on_march_15(given => {
    Scene { ann, ida, joe, .. } = given
    trying = Server.outreach.try_again(joe, seen_try(ann, joe))
    expect signed_in("admin").send(trying) fails e
      and e.message == "Only ann can change this prospect."
    expect new_rep("bo", 2).send(trying) fails e and e.kind is :not_found
    try_again(ann, ida)
    expect queue(ann, ["Ida"]).is_empty() and waiting(ann) == ["Kim", "Ida"]
  })
}

test "a delete is stopped by a whole try that has come and gone since the rep looked" {
  on_march_15(given => {
    Scene { ann, kim, .. } = given
    deleting = Server.prospects.delete(Seen.of(profile_of(ann, kim).dossier))
    ann.send(Server.outreach.start([kim], add_pattern([1])))
    tick_step(ann, kim, 0)
    try_again(ann, kim)
    expect ann.send(deleting) fails e and e.code == "changed_elsewhere"
  })
}

test "an earlier try's tick from a Saturday keeps its place when time off moves its day" {
  play(() => {
    (ann, once) = (new_rep("ann", 1), add_pattern([1], name: "Once"))
    wait(day * 4)
    ida = copy start_new(ann, ["Ida"], once)[0]
    wait(day)
    tick_step(ann, ida, 0)
    try_again(ann, ida)
    expect chart(ann) == ["Mon 8: 1"]

    ann.send(Server.days_off.add_time_off(days(8, 8)))
    tab = ann.open_tab("/")
    expect busy_days(tab) == ["Tue 9: 1"] and room_shown(tab) == "0"
    tab.visit("/prospects/{ida}")
    expect try_lines(tab) == ["Once, March 5 to March 6, 2027"]
  })
}

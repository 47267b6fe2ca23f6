// A late reply, which comes from someone who has been tried again and is waiting in the queue.
import calls { Seen }
import tasks
import test_tabs { BrowserTab, css }
import server/scenarios { TestClient, day, kill, wait }
import ./account { signed_in }
import ./main { play }
import ./outreach
import ./patterns { ListedPattern }
import ./test_helpers/requests {
  add_pattern, give_limit, new_rep, put_back_in_queue, queue, seen_try, send_reply, start_new,
  tick_step, try_again,
}
import ./test_helpers/screens {
  begin_reply, busy_days, chart, listed_status, room_shown, save_reply, try_lines, waiting,
}

with scenarios, test_tabs

data Scene { ann: TestClient, ida: Text, kim: Text, calls: Seen<ListedPattern>, tab: BrowserTab }

// Ann's limit is 2, and today is full with Ida's only call and Joe's first. The queue is Kim, Ida
// and Lee, and the tab is on Ida's screen.
fn on_a_full_day(scene: fn(Scene)) {
  play(() => {
    (ann, once, calls) = (new_rep("ann", 2), add_pattern([1]), add_pattern([1, 3, 10]))
    ida = copy start_new(ann, ["Ida"], once)[0]
    tick_step(ann, ida, 0)
    others = queue(ann, ["Joe", "Kim"])
    try_again(ann, ida)
    _ = queue(ann, ["Lee"])
    ann.send(Server.outreach.start(others[..1], calls))
    scene(Scene { ann, ida, kim: others[1], calls, tab: ann.open_tab("/prospects/{ida}") })
  })
}

const idas_line = "Calls, March 1 to March 1, 2027"
const joes_days: List<Text> = ["Today 1: 2", "Wed 3: 1", "Fri 12: 1"]

test "a reply takes them out of the queue, and taking it back returns them to their place" {
  on_a_full_day(given => {
    Scene { ann, ida, calls, tab, .. } = given
    begin_reply(tab, "Ida", "Not interested")
    expect tab.count(css("dialog select")) == 0
    tab.click("Save reply")
    expect waiting(ann) == ["Kim", "Lee"]
      and chart(ann) == joes_days
      and try_lines(tab) == [idas_line]
    expect listed_status(ann, "Ida") == "Not interested|"
      and tab.is_visible("Replied on Mon, Mar 1")
    expect tab.texts(css(".card button")) == ["Take back the reply", "Book a callback"]

    tab.click("Take back the reply")
    expect waiting(ann) == ["Kim", "Ida", "Lee"] and chart(ann) == joes_days
    expect listed_status(ann, "Ida") == "Waiting|" and try_lines(tab) == [idas_line]

    save_reply(tab, "Ida", "Not interested")
    scenarios.move_clock(day)
    expect ann.send(Server.outreach.start([ida], calls)) fails e and e.message == "Ida has replied."
    expect try_again(ann, ida) fails e and e.message == "Ida has replied, so can't be tried again."
    expect put_back_in_queue(ann, ida) fails e and e.kind is :invalid
    expect waiting(ann) == ["Kim", "Lee"]
  })
}

test "it can't be recorded for someone who was never started, or by anyone but their rep" {
  on_a_full_day(given => {
    Scene { ann, ida, kim, .. } = given
    expect send_reply(ann, kim, :not_now) fails e and e.message == "Kim hasn't been started."
    expect not ann.open_tab("/prospects/{kim}").is_visible("Record reply from Kim")

    replying = Server.outreach.record_reply(ida, seen_try(ann, ida), :not_now, "")
    expect signed_in("admin").send(replying) fails e and e.kind is :forbidden
    expect new_rep("bo", 2).send(replying) fails e and e.kind is :not_found
    expect waiting(ann) == ["Kim", "Ida", "Lee"]
    ann.send(replying)
  })
}

test "its callback follows the usual rules, and outlasts a restart" {
  on_a_full_day(given => {
    Scene { ann, tab, .. } = given
    begin_reply(tab, "Ida", "Interested")
    tab.type("Call back on (optional)", "2027-03-01")
    tab.click("Save reply")
    expect tab.has_text(css("dialog"), "There's no room on Monday, March 1.")
    expect waiting(ann) == ["Kim", "Ida", "Lee"]

    tab.type("Call back on (optional)", "2027-03-03")
    tab.click("Save reply")
    expect not tab.is_visible("Take back the reply")
    tab.close()
    for _ in 0..2 {
      expect listed_status(ann, "Ida") == "Callback|" and waiting(ann) == ["Kim", "Lee"]
      expect chart(ann) == ["Today 1: 2", "Wed 3: 2", "Fri 12: 1"]
      kill()
      scenarios.start([])
    }
  })
}

test "a dialog that was opened while they waited can't end a start that's made since" {
  on_a_full_day(given => {
    Scene { ann, ida, calls, tab, .. } = given
    begin_reply(tab, "Ida", "Not now")
    tab.type("Note", "Try in May")
    give_limit(ann, 3)
    ann.send(Server.outreach.start([ida], calls))
    wait(5s)
    tab.click("Save reply")
    expect tab.has_text(css("dialog"), "Ida has been started since")
    expect tab.value("Note") == "Try in May" and listed_status(ann, "Ida") == "In progress|0 of 3"
  })
}

test "a reply and a start race for someone who's waiting, and only one is saved" {
  on_a_full_day(given => {
    Scene { ann, ida, calls, tab, .. } = given
    tab.close()
    give_limit(ann, 3)
    racing = [
      Server.outreach.record_reply(ida, seen_try(ann, ida), :not_now, ""),
      Server.outreach.start([ida], calls),
    ]

    replies = simulate(only: [], () => tasks.map_index(2, i => ann.post_call(racing[i])))
    has_replied = replies[0].status() == 200
    expect has_replied != (replies[1].status() == 200)
    expect listed_status(ann, "Ida") == if has_replied { "Not now|" } else { "In progress|0 of 3" }
  })
}

// ## With room to spare

// Ann's limit is 2. She has started Ida on Once, ticked the call and tried her again.
fn after_one_call(scene: fn(TestClient, Text, Seen<ListedPattern>)) {
  play(() => {
    (ann, once) = (new_rep("ann", 2), add_pattern([1], name: "Once"))
    ida = copy start_new(ann, ["Ida"], once)[0]
    tick_step(ann, ida, 0)
    try_again(ann, ida)
    scene(ann, ida, add_pattern([1, 3, 10]))
  })
}

fn under_the_heading(tab: BrowserTab) -> List<Text> { tab.texts(css("dialog hgroup p")) }

test "once its callback is canceled, it can be taken back and leaves no work behind" {
  after_one_call((ann, ida, _) => {
    _ = queue(ann, ["Joe"])
    tab = ann.open_tab("/prospects/{ida}")
    begin_reply(tab, "Ida", "Interested")
    expect under_the_heading(tab) == ["They'll leave your queue."]
    tab.type("Call back on (optional)", "2027-03-03")
    tab.click("Save reply")
    expect tab.texts(css(".card h2"))[0] == "Replied to an earlier try"
    expect signed_in("admin").open_tab("/team").texts(css(".in-progress")) == ["1"]

    tab.click("Cancel callback")
    expect listed_status(ann, "Ida") == "Interested|"
    tab.click("Take back the reply")
    expect waiting(ann) == ["Ida", "Joe"] and chart(ann) == ["Today 1: 1"]
  })
}

test "its callback can be answered, and a delete gives back both of the day's places" {
  after_one_call((ann, ida, _) => {
    tab = ann.open_tab("/prospects/{ida}")
    save_reply(tab, "Ida", "Interested", date: "2027-03-01")
    expect chart(ann) == ["Today 1: 2"]
    begin_reply(tab, "Ida", "Meeting booked")
    expect under_the_heading(tab) == ["This ticks off their callback too."]
    tab.click("Save reply")
    expect not tab.is_visible("Take back the reply")

    tab.click("Correct reply from Ida")
    expect tab.is_visible("What did Ida say?") and under_the_heading(tab).is_empty()
    tab.click("Cancel")
    tab.click("Delete prospect")
    expect tab.is_visible(
      "Their details, steps, callbacks and earlier tries will be gone for good."
    )
    tab.click("Delete")
    expect busy_days(tab).is_empty() and room_shown(tab) == "2"
  })
}

test "once they've been started again, a reply belongs to the new try" {
  after_one_call((ann, ida, calls) => {
    ann.send(Server.outreach.start([ida], calls))
    tab = ann.open_tab("/")
    begin_reply(tab, "Ida", "Not now")
    expect under_the_heading(tab) == ["Any steps that are left will leave your plan."]
    expect tab.is_visible("Today's call")
    tab.click("Save reply")
    expect tab.texts(css(".tasks li :is(small, .badge)"))
      == ["Call, step 1 of 1", "Earlier try", "Call, step 1 of 3", "Not now"]
    expect listed_status(ann, "Ida") == "Not now|1 of 3" and busy_days(tab) == ["Today 1: 2"]
  })
}

test "a dialog about a start that's been undone is refused, and saves once it's opened again" {
  after_one_call((ann, ida, calls) => {
    ann.send(Server.outreach.start([ida], calls))
    tab = ann.open_tab("/prospects/{ida}")
    begin_reply(tab, "Ida", "Not now")
    put_back_in_queue(ann, ida)
    wait(5s)
    tab.click("Save reply")
    expect tab.is_visible(
      "Ida has been put back in the queue since this was shown, so nothing was saved."
    )

    tab.click("Cancel")
    save_reply(tab, "Ida", "Not now")
    expect listed_status(ann, "Ida") == "Not now|" and chart(ann) == ["Today 1: 1"]
  })
}

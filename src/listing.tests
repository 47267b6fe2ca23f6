import calls { Seen }
import test_tabs { BrowserTab, css }
import server/scenarios { TestClient, day, wait }
import ../share/booking { Booking }
import ./account { signed_in }
import ./main { play }
import ./outreach
import ./prospects
import ./test_helpers/requests { add_pattern, new_rep, queue, send_reply, start_new, tick_each }
import ./test_helpers/samples { march }
import ./test_helpers/screens { paste_list, says }
import ./time_zone

with scenarios, test_tabs

// It's Thursday the 4th, and Ann has a prospect in each status. Kim's call was due yesterday.
fn ann_with_each_status() -> TestClient {
  (ann, pattern) = (new_rep("ann", 4), add_pattern([1, 3, 10]))
  _ = queue(ann, ["Lou"])
  tick_each(ann, start_new(ann, ["Ida"], add_pattern([1])), 0)
  ids = start_new(ann, ["Joe", "Kim"], pattern)
  tick_each(ann, ids, 0)
  send_reply(ann, ids[0], :not_now)
  wait(day * 3)
  ann
}

test "each prospect is listed with their status, their progress and their next step" {
  play(() => {
    tab = ann_with_each_status().open_tab("/prospects")
    expect tab.texts(css("tbody td")).chunks(6).map(cells => cells.join("|")) == [
      "Kim||In progress|Calls|1 of 3|Thu, Mar 4",
      "Lou||Waiting|||",
      "Joe||Not now|Calls|1 of 3|",
      "Ida||No reply|Calls|1 of 1|",
    ]
  })
}

test "a next step has its year if that isn't this year in the team's time zone" {
  play(() => {
    ann = new_rep("ann", 2)
    ids = start_new(ann, ["Ida", "Joe"], add_pattern([1, 3, 10]))
    wait(day * 14)
    for (id, date) in [(ids[0], march(367)), (ids[1], march(17))] {
      send_reply(ann, id, :not_now, callback: Booking { date })
    }

    next_steps = css("tbody td:last-child")
    expect ann.open_tab("/prospects").texts(next_steps) == ["Wed, Mar 17", "Wed, Mar 1, 2028"]

    // It's 11:00 on December 31 in UTC, and already 2028 in Kiritimati. Joe's call is overdue.
    scenarios.move_clock(day * 291 + 2h)
    tab = signed_in("ann").open_tab("/prospects")
    expect tab.texts(next_steps) == ["Fri, Dec 31", "Wed, Mar 1, 2028"]
    signed_in("admin").send(Server.time_zone.set(Seen.of("UTC"), "Pacific/Kiritimati"))
    tab.reload()
    expect tab.texts(next_steps) == ["Mon, Jan 3", "Wed, Mar 1"]
  })
}

test "the list can be sorted, filtered and searched" {
  play(() => {
    tab = ann_with_each_status().open_tab("/prospects")
    tab.click("Name")
    expect tab.texts(css(".name")) == ["Ida", "Joe", "Kim", "Lou"]
    tab.visit("/prospects?filter=status:replied")
    expect tab.texts(css(".name")) == ["Joe"]
    tab.visit("/prospects?search=KI")
    expect tab.texts(css(".name")) == ["Kim"]
  })
}

test "a search needs each of its words, in any column, and ignores case and accents" {
  play(() => {
    ann = new_rep("ann", 4)
    _ = ann.send(Server.prospects.add([
      Details { name: "Émile", company: "Acme" },
      Details { name: "Emile", company: "Beta" },
    ]))
    for (search, total) in [("emile", 2), ("ÉMI", 2), ("acme emi", 1), ("acme beta", 0)] {
      expect ann.send(Server.listing.page(none, Query { search })).total == total
    }
  })
}

test "a lead can list a rep's prospects, and another rep can't" {
  play(() => {
    ann_id = ann_with_each_status().send(Server.account.me()).id
    lead = signed_in("admin").open_tab("/team/{ann_id}")
    lead.click("All their prospects")
    expect lead.is_visible("ann's prospects") and lead.count(css(".name")) == 4

    bo = new_rep("bo", 4)
    expect bo.open_tab("/prospects").is_visible("There are no prospects yet.")
    expect bo.send(Server.listing.page(ann_id, Query {})) fails e and e.kind is :forbidden
  })
}

test "a pasted list joins the queue in order, without those whom the rep already has" {
  play(() => {
    tab = ann_with_each_status().open_tab("/prospects?filter=status:queued")
    paste_list(tab, "Zoe\n,Acme")
    expect tab.is_visible("Line 2 has no name.")
    tab.type("One prospect on each line", "Zoe\nida\nMax,Acme")
    tab.click("Add to the queue")
    expect tab.is_visible(
      "Added 2 prospects to the queue. Skipped 1 that you already have, on line 2."
    )
    expect tab.texts(css(".name")) == ["Lou", "Zoe", "Max"]
  })
}

test "a pasted list's heading is followed, as the dialog says" {
  play(() => {
    tab = new_rep("ann", 4).open_tab("/prospects")
    tab.click("Paste a list")
    expect tab.has_text(css("dialog"), "If the first row is a heading")
    tab.type("One prospect on each line", "Contact, Company, Phone\nJoe Kim, Acme, 555 0100")
    tab.click("Add to the queue")
    expect tab.is_visible("The heading needs a Name column.")
    tab.type("One prospect on each line", "Email, Title, Name\nida@example.com, CFO, Ida Lee")
    tab.click("Add to the queue")
    expect tab.texts(css(".name")) == ["Ida Lee"]
    tab.click("Ida Lee")
    expect tab.attribute("ida@example.com", "href") == "mailto:ida@example.com"
    expect tab.is_visible("Title: CFO")
  })
}

const two_johns = "John,Smith,Acme,555 0100\nJohn,Park,Acme,555 0101"

test "a list isn't added if only an extra column tells two people apart" {
  play(() => {
    tab = new_rep("ann", 2).open_tab("/prospects")
    paste_list(tab, "First name,Surname,Company,Mobile\n{two_johns}")
    expect tab.texts(css(".name")).is_empty()
    expect tab.has_text(css(".field-error"), "Lines 2 and 3 differ in “Surname”")
  })
}

test "the lines that were skipped are named" {
  play(() => {
    tab = new_rep("ann", 2).open_tab("/prospects")
    for _ in 0..2 {
      paste_list(tab, "First name,Last name,Company,Mobile\n{two_johns}")
    }

    expect tab.is_visible("Added 2 prospects to the queue.")
    expect tab.is_visible(
      "Added 0 prospects to the queue. Skipped 2 that you already have, on lines 2 and 3."
    )

    paste_list(tab, "Name,Title\nIda,CFO\nIda,CFO")
    expect tab.is_visible(
      "Added 1 prospect to the queue. Skipped 1 that you already have, on line 3."
    )
    expect tab.texts(css(".name")) == ["John Smith", "John Park", "Ida"]

    // Blank lines and each line of a quoted cell count, and only the first ten are named.
    for count in [10, 11] {
      paste_list(tab, "\nNew {count},,,,\"one\ntwo\"\n\n" + "Ida\n".repeat(count))
      which = if count > 10 { ". The first ten are" } else { "," }
      lines = "lines 5, 6, 7, 8, 9, 10, 11, 12, 13 and 14"
      expect says(tab, "Skipped {count} that you already have{which} on {lines}.")
    }
  })
}

test "the longest list can be added, started in one go, and paged through" {
  set_time_limit(2m)
  play(() => {
    ann = new_rep("ann", 500)
    batch = List.filled_by(500, i => Details { name: "Prospect {i}", notes: "n".repeat(2_000) })
    ann.send(Server.outreach.start(ann.send(Server.prospects.add(batch)).ids, add_pattern([
      1, 3, 60,
    ])))
    last_page = ann.send(Server.listing.page(none, Query { page: 20 }))
    expect last_page.total == 500 and last_page.rows.last()?.name == "Prospect 499"
  })
}

test "a full list with long notes in Russian can be pasted" {
  set_time_limit(2m)
  play(() => {
    tab = new_rep("ann", 4).open_tab("/")
    lines = List.filled_by(500, i => "Prospect {i},,,,{"я".repeat(2_000)}")
    paste_list(tab, lines.join("\n"))
    expect tab.is_visible("Added 500 prospects to the queue.")
  })
}

test "a full list with hundreds of columns can be pasted" {
  set_time_limit(2m)
  play(() => {
    tab = new_rep("ann", 4).open_tab("/")
    lines = List.filled_by(500, i => "{"x\t".repeat(400)}Prospect {i}")
    paste_list(tab, "{"T\t".repeat(400)}Name\n{lines.join("\n")}")
    expect tab.is_visible("Added 500 prospects to the queue.")
  })
}

test "a lead can still find the prospects of a rep who has left" {
  play(() => {
    _ = queue(new_rep("ann", 4), ["Ida"])
    lead = signed_in("admin").open_tab("/people")
    lead.click("Disable ann@example.com")
    lead.click("See ann's prospects")
    expect lead.texts(css(".name")) == ["Ida"]
    lead.click("Team")
    expect lead.is_visible("Nobody has a daily limit yet.")
  })
}

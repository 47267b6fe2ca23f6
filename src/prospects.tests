import tasks
import test_tabs
import extra/data_table { Query }
import server/backend { fake_user }
import server/saved_state { fake_tx }
import server/scenarios { TestClient, anonymous, wait }
import ./account { joined, signed_in }
import ./main { play }
import ./listing
import ./test_helpers/requests { add_pattern, new_rep, profile_of, queue, send_reply, start_new }
import ./test_helpers/samples { march }
import ./test_helpers/screens { paste_list }

test "nobody is added twice, but a namesake can be" with scenarios {
  play(() => {
    ann = new_rep("ann", 2)
    expect queue(ann, ["Ida", "Joe", " ida "]).size == 2
    expect queue(ann, ["JOE"]).is_empty()
    expect ann.send(Server.prospects.add([Details { name: "Joe", company: "Acme" }])).ids.size == 1
    expect queue(new_rep("bo", 2), ["Joe"]).size == 1
  })
}

test "an edit can't make the same person twice" with scenarios, test_tabs {
  play(() => {
    (ann, bo) = (new_rep("ann", 2), new_rep("bo", 2))
    lee = Details { name: "Ida Lee", company: "Acme", email: "ida@example.com" }
    lea = Details { ..lee, name: "Ida Lea" }
    ids = ann.send(Server.prospects.add([lee, lea])).ids

    tab = ann.open_tab("/prospects/{ids[1]}")
    tab.click("Edit details")
    tab.type("Name", "IDA LEE")
    tab.click("Save")
    expect tab.is_visible("IDA LEE is already one of your prospects.")
    expect tab.value("Name") == "IDA LEE" and saved_details(ann, ids[1]) == lea

    _ = ann.send(Server.prospects.update(ids[0], Edit.of(lee, Details { ..lee, name: "IDA LEE" })))
    expect saved_details(ann, ids[0]).name == "IDA LEE"
    joe = copy queue(bo, ["Joe"])[0]
    expect bo.send(Server.prospects.update(joe, Edit.of(Details { name: "Joe" }, lee))) == lee
  })
}

test "an edit from an old screen can't repeat someone who was added since"
    with scenarios, test_tabs {
  play(() => {
    ann = new_rep("ann", 2)
    tab = ann.open_tab("/prospects/{queue(ann, ["Ada"])[0]}")
    tab.set_network(:late_request(2s), only: "/_calls/prospects/update")
    tab.click("Edit details")
    tab.type("Name", "Ida")
    tab.click("Save")
    expect queue(ann, ["Ida"]).size == 1
    wait(5s)
    expect tab.is_visible("Ida is already one of your prospects.") and tab.value("Name") == "Ida"
  })
}

test "two edits and an add race to make the same person, and only one does" with scenarios {
  play(() => {
    simulate(only: [], () => {
      (ann, ida) = (new_rep("ann", 2), Details { name: "Ida" })
      ids = queue(ann, ["0", "1"])
      replies = tasks.map_index(3, i => if i == 2 {
        ann.post_call(Server.prospects.add([ida]))
      } else {
        ann.post_call(Server.prospects.update(ids[i], Edit.of(Details { name: "{i}" }, ida)))
      })

      edits = replies[..2].count(reply => reply.status() == 200)
      expect replies.count(reply => reply.contains("Ida is already one")) == 2 - edits
      expect replies[2].status() == 200 and replies[2].contains(`"ids":[]`) == (edits == 1)
      expect ann.send(Server.listing.page(none, Query { search: "Ida" })).total == 1
    })
  })
}

// Ida, as she might be typed again, and with each of her details changed.
const near_misses: List<Details> = [
  Details { name: "Ida" },
  Details { name: " IDA", notes: "Met in May" },
  Details { name: "Ada" },
  Details { name: "Ida", company: "x" },
  Details { name: "Ida", phone: "x" },
  Details { name: "Ida", email: "x" },
]

test "an edit is refused exactly when it makes a new match" {
  (other, was, now) = (each(0..6), each(0..6), each(0..6))
  var db = where_ann_has([near_misses[other], near_misses[was]])
  change = Edit.of(near_misses[was], near_misses[now])

  // Only the first two are the same person.
  if max(now, 1) == max(other, 1) and max(was, 1) != max(other, 1) {
    expect update(fake_user("ann"), edit db, "1", change) fails calls.CallError(e)
      and e.kind is :invalid
  } else {
    expect update(fake_user("ann"), edit db, "1", change) == near_misses[now]
  }
}

test "a repeat that's already saved can be edited, but not made again" {
  ida = Details { name: "Ida Lee", company: "Acme" }
  noted = Details { ..ida, notes: "Met in May" }
  moved = Details { ..noted, company: "Beta" }
  var db = where_ann_has([ida, ida])
  expect update(fake_user("ann"), edit db, "1", Edit.of(ida, noted)) == noted
  expect update(fake_user("ann"), edit db, "1", Edit.of(noted, moved)) == moved
  expect update(fake_user("ann"), edit db, "1", Edit.of(moved, noted)) fails calls.CallError(e)
    and e.message == "Ida Lee is already one of your prospects."
}

// Data as an earlier release may have saved it. Each prospect's id is their position.
fn where_ann_has(saved: [Details]) -> State {
  var db = State {}
  db.limits.put("ann", 2)
  for i, details in saved {
    db.prospects.put("{i}", Private("ann", Prospect { details }))
  }

  db
}

fn saved_details(rep: TestClient, id: Str) -> Details {
  profile_of(rep, id).dossier.contact.details
}

test "a prospect is changed only by their rep, and seen only by them and a lead" with scenarios {
  play(() => {
    (ann, bo, lead) = (new_rep("ann", 2), new_rep("bo", 2), signed_in("admin"))
    ida = Contact { id: queue(ann, ["Ida"])[0], details: Details { name: "Ida" } }
    renaming = Server.prospects.update(ida.id, Edit.of(ida.details, Details { name: "Ada" }))
    deleting = Server.prospects.delete(Seen.of(Dossier { contact: ida }))

    expect profile_of(bo, ida.id) fails e and e.kind is :not_found
    expect bo.send(renaming) fails e and e.kind is :not_found
    expect bo.send(deleting) fails e and e.kind is :not_found
    expect anonymous().send(deleting) fails e and e.kind is :signed_out

    expect profile_of(lead, ida.id).dossier.contact == ida
    expect lead.send(renaming) fails e and e.message == "Only ann can change this prospect."
    expect lead.send(deleting) fails e and e.kind is :forbidden

    _ = ann.send(renaming)
    expect ann.send(deleting) fails e and e.code == "changed_elsewhere"
  })
}

test "someone who isn't on the team can't add prospects" with scenarios {
  play(() => {
    expect queue(joined("mal"), ["Ida"]) fails e and e.kind is :forbidden
  })
}

// In JSON these take 2, 3, 4 and 6 bytes, which is the most that any character does.
test "the longest list is accepted, whatever it's written in" with scenarios {
  set_time_limit(3m)
  letter = each("я", "日", "😀", "\u{1}")
  play(() => {
    short = letter.repeat(200)
    batch = List.filled_by(500, i => Details {
      name: i.zero_pad(3) + letter.repeat(97),
      company: short,
      phone: short,
      email: short,
      notes: letter.repeat(2_000),
    })

    expect new_rep("ann", 2).send(Server.prospects.add(batch)).ids.size == 500
  })
}

fn numbered(from: Int, to: Int) -> List<Details> {
  List.filled_by(to - from, i => Details { name: "{from + i}" })
}

test "a rep can have 20,000 prospects, and is told how many more there's room for"
    with scenarios, test_tabs {
  set_time_limit(5m)
  play(() => {
    (ann, bo) = (new_rep("ann", 2), new_rep("bo", 2))
    started = start_new(ann, ["Active", "Finished"], add_pattern([1, 3]))
    send_reply(ann, started[1], :meeting)
    for first in 2..19_998 by 500 {
      _ = ann.send(Server.prospects.add(numbered(first, min(first + 500, 19_998))))
    }

    tab = ann.open_tab("/prospects")
    paste_list(tab, "Ida\nJoe\nKim")
    expect tab.is_visible(
      "A rep can have up to 20,000 prospects. You have room for 2 more, so nobody was added."
    )
    expect queue(bo, ["Ida", "Joe", "Kim"]).size == 3

    tab.type("One prospect on each line", "Ida\nJoe\nActive")
    tab.click("Add to the queue")
    expect tab.is_visible(
      "Added 2 prospects to the queue. Skipped 1 that you already have, on line 3."
    )
    expect queue(ann, ["Kim"]) fails e and e.message.contains("room for 0 more")
    expect queue(ann, ["Ida"]).is_empty() and queue(bo, ["Lou"]).size == 1

    active = profile_of(ann, started[0]).dossier
    ann.send(Server.prospects.delete(Seen.of(active)))
    expect queue(ann, ["Kim", "KIM"]).size == 1
  })
}

test "a rep who already has more has no room, but can still edit and delete" {
  var db = where_ann_has(numbered(0, 20_002)), tx = fake_tx("ann", march(1).start_of_day())
  (ann, first, ida) = (fake_user("ann"), Details { name: "0" }, Details { name: "Ida" })
  expect add(ann, edit db, edit tx, [ida]) fails calls.CallError(e)
    and e.message.contains("room for 0 more")
  expect add(ann, edit db, edit tx, [first]).ids.is_empty()
  expect update(ann, edit db, "0", Edit.of(first, ida)) == ida
  delete(ann, edit db, Seen.of(Dossier { contact: Contact { id: "0", details: ida } }))
  expect db.prospects.size() == 20_001
}

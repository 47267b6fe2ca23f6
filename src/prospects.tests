import test_tabs
import server/scenarios { TestClient, anonymous }
import ./account { joined, signed_in }
import ./main { play }
import ./team { new_rep }
import ./directory

// Adds prospects with these names to a rep's queue, and returns their ids.
pub fn queue(rep: TestClient, names: [Str]) -> List<Text> {
  rep.send(Server.prospects.add(names.map(name => Details { name })))
}

test "nobody is added twice, but a namesake can be" with scenarios {
  play(() => {
    ann = new_rep("ann", 2)
    expect queue(ann, ["Ida", "Joe", " ida "]).size == 2
    expect queue(ann, ["JOE"]).is_empty()
    expect ann.send(Server.prospects.add([Details { name: "Joe", company: "Acme" }])).size == 1
    expect queue(new_rep("bo", 2), ["Joe"]).size == 1
  })
}

test "an edit can't make the same person twice" with scenarios, test_tabs {
  play(() => {
    (ann, bo) = (new_rep("ann", 2), new_rep("bo", 2))
    lee = Details { name: "Ida Lee", company: "Acme", email: "ida@example.com" }
    lea = Details { ..lee, name: "Ida Lea" }
    ids = ann.send(Server.prospects.add([lee, lea]))

    tab = ann.open_tab("/prospects/{ids[1]}")
    tab.click("Edit details")
    tab.type("Name", "IDA LEE")
    tab.click("Save")
    expect tab.is_visible("IDA LEE is already one of your prospects.")
    expect tab.value("Name") == "IDA LEE" and saved_details(ann, ids[1]) == lea

    _ = ann.send(Server.prospects.update(ids[0], Edit.of(lee, Details { ..lee, name: "IDA LEE" })))
    expect saved_details(ann, ids[0]).name == "IDA LEE"
    joe = copy queue(bo, ["Joe"])[0]
    expect bo.send(Server.prospects.update(joe, Edit.of(Details { name: "Joe" }, lee))) == lee
  })
}

fn saved_details(rep: TestClient, id: Str) -> Details {
  rep.send(Server.directory.profile(id)).dossier.contact.details
}

test "a prospect is changed only by their rep, and seen only by them and a lead" with scenarios {
  play(() => {
    (ann, bo, lead) = (new_rep("ann", 2), new_rep("bo", 2), signed_in("admin"))
    ida = Contact { id: queue(ann, ["Ida"])[0], details: Details { name: "Ida" } }
    renaming = Server.prospects.update(ida.id, Edit.of(ida.details, Details { name: "Ada" }))
    deleting = Server.prospects.delete(Seen.of(Dossier { contact: ida }))

    expect bo.send(Server.directory.profile(ida.id)) fails e and e.kind is :not_found
    expect bo.send(renaming) fails e and e.kind is :not_found
    expect bo.send(deleting) fails e and e.kind is :not_found
    expect anonymous().send(deleting) fails e and e.kind is :signed_out

    expect lead.send(Server.directory.profile(ida.id)).dossier.contact == ida
    expect lead.send(renaming) fails e and e.message == "Only ann can change this prospect."
    expect lead.send(deleting) fails e and e.kind is :forbidden

    _ = ann.send(renaming)
    expect ann.send(deleting) fails e and e.code == "changed_elsewhere"
  })
}

test "someone who isn't on the team can't add prospects" with scenarios {
  play(() => {
    expect queue(joined("mal"), ["Ida"]) fails e and e.kind is :forbidden
  })
}

// In JSON these take 2, 3, 4 and 6 bytes, which is the most that any character does.
test "the longest list is accepted, whatever it's written in" with scenarios {
  set_time_limit(3m)
  letter = each("я", "日", "😀", "\u{1}")
  play(() => {
    short = letter.repeat(200)
    batch = List.filled_by(500, i => Details {
      name: i.zero_pad(3) + letter.repeat(97),
      company: short,
      phone: short,
      email: short,
      notes: letter.repeat(2_000),
    })

    expect new_rep("ann", 2).send(Server.prospects.add(batch)).size == 500
  })
}

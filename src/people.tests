import calls { Edit }
import tasks
import test_tabs { open_tab }
import server/scenarios { TestClient, anonymous, checkpoint }
import ./account { mailed_code, signed_in }
import ./main { play }
import ./people
import ./reset
import ./roles { Role }
import ./listing
import ./team
import ./test_helpers/requests { give_limit }
import ./today

// Returns someone whom the admin has invited, and their account's id.
pub fn invited(name: Str, role: Role = :rep) -> (TestClient, Text) {
  (admin, since) = (signed_in("admin"), checkpoint())
  admin.send(Server.people.invite(name, "{name}@example.com", role))
  anonymous().send(Server.reset.set_password(mailed_code(name, since), "a-password"))
  (signed_in(name), id_of(admin, name))
}

fn id_of(staff: TestClient, name: Str) -> Text {
  everyone = staff.send(Server.people.list())
  copy (everyone.first_where(it => it.email == "{name}@example.com") else panic("not listed")).id
}

test "an admin invites someone as a lead, demotes them, and disables them"
    with scenarios, test_tabs {
  play(() => {
    (office, since) = (signed_in("admin").open_tab("/team"), checkpoint())
    office.click("Invitations and roles")
    office.type("Their name", "ann")
    office.type("Their email", "ann@example.com")
    office.type("Their role", "lead")
    office.click("Invite")
    anonymous().send(Server.reset.set_password(mailed_code("ann", since), "a-password"))

    ann = signed_in("ann")
    expect ann.send(Server.people.list()).size == 2
    office.click("Make ann@example.com rep")
    expect ann.send(Server.people.list()) fails e and e.kind is :forbidden
    office.click("Disable ann@example.com")
    expect ann.send(Server.people.list()) fails e and e.kind is :signed_out
  })
}

test "a lead can't give a role, or change their equals or an admin" with scenarios {
  play(() => {
    ((ann, _), _) = (invited("ann", :lead), invited("bo", :lead))
    inviting = Server.people.invite("cy", "cy@example.com", :lead)
    expect ann.send(inviting) fails e and e.kind is :forbidden
    for person in ann.send(Server.people.list()) {
      expect ann.send(Server.people.set_disabled(person.id, true)) fails e and e.kind is :forbidden
    }
  })
}

test "an admin can disable another, even the first, but not themselves" with scenarios {
  play(() => {
    ((ann, ann_id), first) = (invited("ann", :admin), signed_in("admin"))
    ann.send(Server.people.set_disabled(id_of(ann, "admin"), true))
    expect first.send(Server.people.list()) fails e and e.kind is :signed_out
    expect ann.send(Server.people.set_disabled(ann_id, true)) fails e and e.kind is :forbidden
  })
}

// Returns their account's id, and the code in the link that they haven't used yet.
fn open_invitation(name: Str, role: Role = :rep) -> (Text, Text) {
  (admin, since) = (signed_in("admin"), checkpoint())
  admin.send(Server.people.invite(name, "{name}@example.com", role))
  (id_of(admin, name), mailed_code(name, since))
}

test "withdrawing an invitation ends its link, drops its name and limit, and frees the address"
    with scenarios, test_tabs {
  play(() => {
    (admin, (id, code)) = (signed_in("admin"), open_invitation("ann"))
    give_limit(invited("bo").0, 3)
    giving_limit = Server.team.set_limit(id, Edit.of(none, 5))
    _ = admin.send(giving_limit)
    expect admin.send(Server.today.of(id))?.limit == 5

    admin.open_tab("/people").click("Delete ann@example.com")
    expect anonymous().send(Server.reset.set_password(code, "a-password")) fails _
    expect admin.send(Server.people.list()).map(it => it.name) == ["Admin", "bo"]
    expect admin.send(Server.team.overview("")).reps.map(it => it.person.limit) == [3]
    expect admin.send(Server.today.of(id)) is none and admin.send(Server.listing.rep_name(id)) == ""
    expect admin.send(giving_limit) fails e and e.kind is :not_found

    // Whoever has the address next isn't on the team.
    expect not invited("ann").0.send(Server.account.me()).is_on_team
  })
}

test "an old screen can't withdraw an invitation that has been accepted" with scenarios {
  play(() => {
    (ann, id) = invited("ann")
    give_limit(ann, 5)
    expect signed_in("admin").send(Server.people.withdraw(id)) fails e and e.code == "in_use"
    me = ann.send(Server.account.me())
    expect me.name == "ann" and me.limit == 5
  })
}

test "a lead can withdraw a rep's invitation but not a lead's, and a rep neither" with scenarios {
  play(() => {
    ((lead, _), (rep, _)) = (invited("lee", :lead), invited("bo"))
    ((rep_id, _), (lead_id, _)) = (open_invitation("ann"), open_invitation("cy", :lead))
    expect rep.send(Server.people.withdraw(rep_id)) fails e and e.kind is :forbidden
    expect lead.send(Server.people.withdraw(lead_id)) fails e and e.kind is :forbidden
    lead.send(Server.people.withdraw(rep_id))
    expect lead.send(Server.people.list()).filter(it => it.is_invited).map(it => it.name) == ["cy"]
  })
}

test "if an invitation is accepted while it's being withdrawn, just one of those happens"
    with scenarios {
  play(() => {
    simulate(only: [], () => {
      (admin, (id, code)) = (signed_in("admin"), open_invitation("ann"))
      _ = admin.send(Server.team.set_limit(id, Edit.of(none, 5)))
      saved = tasks.map_index(2, i => {
        reply = if i == 0 {
          anonymous().post_call(Server.reset.set_password(code, "a-password"))
        } else {
          admin.post_call(Server.people.withdraw(id))
        }

        reply.status() == 200
      })

      expect saved[0] != saved[1]
      expect (admin.send(Server.today.of(id))?.limit == 5) == saved[0]
    })
  })
}

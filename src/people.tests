import test_tabs { open_tab }
import server/scenarios { TestClient, anonymous, checkpoint }
import ./account { mailed_code, signed_in }
import ./main { play }
import ./people
import ./reset
import ./roles { Role }

// Returns someone whom the admin has invited, and their account's id.
pub fn invited(name: Str, role: Role = :operator) -> (TestClient, Text) {
  (admin, since) = (signed_in("admin"), checkpoint())
  admin.send(Server.people.invite(name, "{name}@example.com", role))
  anonymous().send(Server.reset.set_password(mailed_code(name, since), "a-password"))
  (signed_in(name), id_of(admin, name))
}

fn id_of(staff: TestClient, name: Str) -> Text {
  everyone = staff.send(Server.people.list())
  copy (everyone.first_where(it => it.email == "{name}@example.com") else panic("not listed")).id
}

test "the manager invites a chemist, demotes them, and disables them" with scenarios, test_tabs {
  play(() => {
    (office, since) = (signed_in("admin").open_tab("/account"), checkpoint())
    office.click("People")
    office.click("Invite someone")
    office.type("Their name", "ann")
    office.type("Their email", "ann@example.com")
    office.type("Their role", "chemist")
    office.click("Send invitation")
    anonymous().send(Server.reset.set_password(mailed_code("ann", since), "a-password"))

    ann = signed_in("ann")
    expect ann.send(Server.people.list()).size == 2
    office.click("Change ann@example.com")
    office.click("Make operator")
    expect ann.send(Server.people.list()) fails e and e.kind is :forbidden
    office.click("Change ann@example.com")
    office.click("Disable")
    expect ann.send(Server.people.list()) fails e and e.kind is :signed_out
  })
}

test "a chemist can't give a role, or change their equals or a manager" with scenarios {
  play(() => {
    ((ann, _), _) = (invited("ann", :chemist), invited("bo", :chemist))
    inviting = Server.people.invite("cy", "cy@example.com", :chemist)
    expect ann.send(inviting) fails e and e.kind is :forbidden
    for person in ann.send(Server.people.list()) {
      expect ann.send(Server.people.set_disabled(person.id, true)) fails e and e.kind is :forbidden
    }
  })
}

test "a manager can disable another, even the first, but not themselves" with scenarios {
  play(() => {
    ((ann, ann_id), first) = (invited("ann", :manager), signed_in("admin"))
    ann.send(Server.people.set_disabled(id_of(ann, "admin"), true))
    expect first.send(Server.people.list()) fails e and e.kind is :signed_out
    expect ann.send(Server.people.set_disabled(ann_id, true)) fails e and e.kind is :forbidden
  })
}

test "a chemist invites an operator, disables them and lets them back in" with scenarios {
  play(() => {
    (mei, since) = (invited("mei", :chemist).0, checkpoint())
    mei.send(Server.people.invite("raj", "raj@example.com", :operator))
    anonymous().send(Server.reset.set_password(mailed_code("raj", since), "a-password"))
    (raj, id) = (signed_in("raj"), id_of(mei, "raj"))
    expect raj.send(Server.account.me()).role is :operator
    expect mei.send(Server.people.set_role(id, :chemist)) fails e and e.kind is :forbidden

    mei.send(Server.people.set_disabled(id, true))
    expect raj.send(Server.account.me()) fails e and e.kind is :signed_out
    expect anonymous().send(Server.account.sign_in("raj@example.com", "a-password")) fails _
    mei.send(Server.people.set_disabled(id, false))
    expect signed_in("raj").send(Server.account.me()).name == "raj"
  })
}

test "an invitation can be withdrawn, but a chemist can't take over or withdraw a manager's"
    with scenarios {
  play(() => {
    (mei, admin, since) = (invited("mei", :chemist).0, signed_in("admin"), checkpoint())
    admin.send(Server.people.invite("ann", "ann@example.com", :manager))
    (code, id) = (mailed_code("ann", since), id_of(admin, "ann"))
    expect mei.send(Server.people.invite("ann", "ann@example.com", :operator)) fails e
      and e.kind is :forbidden
    expect mei.send(Server.people.withdraw(id)) fails e and e.kind is :forbidden

    admin.send(Server.people.withdraw(id))
    expect anonymous().send(Server.reset.set_password(code, "a-password")) fails e
      and e.code == "bad-link"
  })
}

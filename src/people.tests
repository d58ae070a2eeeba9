import test_tabs { open_tab }
import server/scenarios { TestClient, anonymous, checkpoint, stored_rows }
import ./account { mailed_code, signed_in }
import ./main { play }
import ./people
import ./reset
import ./roles { Role }

// Returns someone whom the admin has invited, and their account's id.
pub fn invited(name: Str, role: Role = :speaker) -> (TestClient, Text) {
  (admin, since) = (signed_in("admin"), checkpoint())
  admin.send(Server.people.invite(name, "{name}@example.com", role))
  anonymous().send(Server.reset.set_password(mailed_code(name, since), "a-password"))
  (signed_in(name), id_of(admin, name))
}

pub fn id_of(staff: TestClient, name: Str) -> Text {
  everyone = staff.send(Server.people.list())
  copy (everyone.first_where(it => it.email == "{name}@example.com") else panic("not listed")).id
}

pub fn disable(staff: TestClient, name: Str) {
  staff.send(Server.people.set_disabled(id_of(staff, name), true))
}

pub fn enable(staff: TestClient, name: Str) {
  staff.send(Server.people.set_disabled(id_of(staff, name), false))
}

test "an admin invites someone as a chair, demotes them, and disables them"
    with scenarios, test_tabs {
  play(() => {
    (office, since) = (signed_in("admin").open_tab("/account"), checkpoint())
    office.click("People")
    office.click("Invite someone")
    office.type("Their name", "ann")
    office.type("Their email", "ann@example.com")
    office.type("Their role", "chair")
    office.click("Invite")
    anonymous().send(Server.reset.set_password(mailed_code("ann", since), "a-password"))

    ann = signed_in("ann")
    expect ann.send(Server.people.list()).size == 2
    office.click("Change ann@example.com")
    office.click("Make speaker")
    office.click("Change it")
    expect ann.send(Server.people.list()) fails e and e.kind is :forbidden
    office.click("Change ann@example.com")
    office.click("Disable")
    expect ann.send(Server.people.list()) fails e and e.kind is :signed_out
  })
}

test "a chair can't give a role, or change their equals or an admin" with scenarios {
  play(() => {
    ((ann, _), _) = (invited("ann", :chair), invited("bo", :chair))
    inviting = Server.people.invite("cy", "cy@example.com", :chair)
    expect ann.send(inviting) fails e and e.kind is :forbidden
    for person in ann.send(Server.people.list()) {
      expect ann.send(Server.people.set_disabled(person.id, true)) fails e and e.kind is :forbidden
    }
  })
}

test "an admin can disable another, even the first, but not themselves" with scenarios {
  play(() => {
    ((ann, ann_id), first) = (invited("ann", :admin), signed_in("admin"))
    ann.send(Server.people.set_disabled(id_of(ann, "admin"), true))
    expect first.send(Server.people.list()) fails e and e.kind is :signed_out
    expect ann.send(Server.people.set_disabled(ann_id, true)) fails e and e.kind is :forbidden
  })
}

test "a chair can withdraw an invitation, but can't remove someone who has joined" with scenarios {
  play(() => {
    (admin, (ann, ann_id)) = (signed_in("admin"), invited("ann"))
    admin.send(Server.people.invite("bo", "bo@example.com", :speaker))
    admin.send(Server.people.withdraw(id_of(admin, "bo")))
    expect admin.post_call(Server.people.withdraw(ann_id)).status() == 409
    expect admin.send(Server.people.list()).map(it => it.name).sorted() == ["Admin", "ann"]
    expect ann.send(Server.account.me())?.name == "ann"
  })
}

test "withdrawing a disabled invitation leaves no mark behind" with scenarios {
  play(() => {
    admin = signed_in("admin")
    admin.send(Server.people.invite("bo", "bo@example.com", :speaker))
    disable(admin, "bo")
    expect stored_rows("disabled").size == 1
    admin.send(Server.people.withdraw(id_of(admin, "bo")))
    expect stored_rows("disabled").is_empty()
  })
}

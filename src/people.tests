import test_tabs { open_tab }
import server/scenarios { TestClient, anonymous, checkpoint }
import ./account { mailed_code, signed_in }
import ./main { play }
import ./people
import ./reset
import ./roles { Role }

// Returns someone whom the admin has invited, and their account's id.
pub fn invited(name: Str, role: Role = :counter) -> (TestClient, Text) {
  admin = signed_in("admin")
  anonymous().send(Server.reset.set_password(invite_by(admin, name, role), "a-password"))
  (signed_in(name), id_of(admin, name))
}

// Returns the code in the link that they're mailed.
fn invite_by(staff: TestClient, name: Str, role: Role) -> Text {
  since = checkpoint()
  staff.send(Server.people.invite(name, "{name}@example.com", role))
  mailed_code(name, since)
}

pub fn id_of(staff: TestClient, name: Str) -> Text {
  everyone = staff.send(Server.people.list())
  copy (everyone.first_where(it => it.email == "{name}@example.com") else panic("not listed")).id
}

test "an admin invites someone as a planner, demotes them, and disables them"
    with scenarios, test_tabs {
  play(() => {
    (office, since) = (signed_in("admin").open_tab("/account"), checkpoint())
    office.click("People")
    office.type("Their name", "ann")
    office.type("Their email", "ann@example.com")
    office.type("Their role", "planner")
    office.click("Invite")
    anonymous().send(Server.reset.set_password(mailed_code("ann", since), "a-password"))

    ann = signed_in("ann")
    expect ann.send(Server.people.list()).size == 2
    office.click("Make ann@example.com counter")
    expect ann.send(Server.people.list()) fails e and e.kind is :forbidden
    office.click("Disable ann@example.com")
    expect ann.send(Server.people.list()) fails e and e.kind is :signed_out
  })
}

test "a planner can't give a role, or change their equals or an admin" with scenarios {
  play(() => {
    ((ann, _), _) = (invited("ann", :planner), invited("bo", :planner))
    inviting = Server.people.invite("cy", "cy@example.com", :planner)
    expect ann.send(inviting) fails e and e.kind is :forbidden
    for person in ann.send(Server.people.list()) {
      expect ann.send(Server.people.set_disabled(person.id, true)) fails e and e.kind is :forbidden
    }
  })
}

test "an admin can disable another, even the first, but not themselves" with scenarios {
  play(() => {
    ((ann, ann_id), first) = (invited("ann", :admin), signed_in("admin"))
    ann.send(Server.people.set_disabled(id_of(ann, "admin"), true))
    expect first.send(Server.people.list()) fails e and e.kind is :signed_out
    expect ann.send(Server.people.set_disabled(ann_id, true)) fails e and e.kind is :forbidden
  })
}

fn role_of(name: Str) -> Role? {
  signed_in("admin").send(Server.people.list()).first_where(it => it.name == name)?.role
}

test "an invitation still works after its sender is disabled" with scenarios {
  play(() => {
    (pat, pat_id) = invited("pat", :planner)
    code = invite_by(pat, "di", :counter)
    signed_in("admin").send(Server.people.set_disabled(pat_id, true))
    anonymous().send(Server.reset.set_password(code, "a-password"))
    expect signed_in("di").send(Server.account.my_name()) == "di" and role_of("di") == :counter
  })
}

test "inviting someone again ends their first link, and sets their role" with scenarios {
  play(() => {
    admin = signed_in("admin")
    (first, second) = (invite_by(admin, "eve", :planner), invite_by(admin, "eve", :counter))
    expect anonymous().send(Server.reset.set_password(first, "a-password")) fails _
    anonymous().send(Server.reset.set_password(second, "a-password"))
    expect not signed_in("eve").send(Server.account.is_planner()) and role_of("eve") == :counter
  })
}

import test_tabs { css, in_row }
import server/scenarios { TestClient, anonymous, checkpoint }
import ./account { mailed_code, signed_in }
import ./main { play }
import ./people
import ./reset
import ./roles { Role }
import ./roll

// Returns someone whom the admin has invited, and their account's id.
pub fn invited(name: Str, role: Role = :member) -> (TestClient, Text) {
  (admin, since) = (signed_in("admin"), checkpoint())
  person_id = admin.send(Server.roll.add(roll.Details { name, home: :in_town }))
  admin.send(Server.people.invite(person_id, "{name.lower_ascii()}@example.com"))
  anonymous().send(Server.reset.set_password(mailed_code(name, since), "a-password"))
  id = id_of(admin, name)
  admin.send(Server.people.set_role(id, role))
  (signed_in(name), id)
}

pub fn id_of(staff: TestClient, name: Str) -> Text {
  everyone = staff.send(Server.people.list())
  copy (everyone.first_where(it => it.email.lower_ascii() == "{name.lower_ascii()}@example.com")
    else panic("not listed")).id
}

test "an admin makes someone secretary, demotes them, and disables them" with scenarios, test_tabs {
  play(() => {
    (_, office) = (invited("ann"), signed_in("admin").open_tab("/people"))
    office.click(in_row("ann@example.com", "Make Secretary"))
    office.click("OK")
    ann = signed_in("ann")
    expect ann.send(Server.people.list()).size == 2
    office.click(in_row("ann@example.com", "Make Member"))
    office.click("OK")
    expect ann.send(Server.people.list()) fails e and e.kind is :forbidden
    office.click(in_row("ann@example.com", "Disable"))
    office.click(css("dialog button", text: "Disable"))
    expect ann.send(Server.people.list()) fails e and e.kind is :signed_out
  })
}

test "a secretary can't give a role, or change their equals or an admin" with scenarios {
  play(() => {
    ((ann, _), _) = (invited("ann", :secretary), invited("bo", :secretary))
    for person in ann.send(Server.people.list()) {
      expect ann.send(Server.people.set_disabled(person.id, true)) fails e and e.kind is :forbidden
    }

    promoting = Server.people.set_role(invited("cy").1, :secretary)
    expect ann.send(promoting) fails e and e.kind is :forbidden
  })
}

test "an admin can disable another, even the first, but not themselves" with scenarios {
  play(() => {
    ((ann, ann_id), first) = (invited("ann", :admin), signed_in("admin"))
    ann.send(Server.people.set_disabled(id_of(ann, "admin"), true))
    expect first.send(Server.people.list()) fails e and e.kind is :signed_out
    expect ann.send(Server.people.set_disabled(ann_id, true)) fails e and e.kind is :forbidden
  })
}

import test_tabs { becomes_true, css, in_row, open_tab, role }
import server/scenarios { anonymous, checkpoint }
import ./account { join_by_form, joined, mailed_code, signed_in }
import ./main { play }
import ./people { invited }
import ./reset

with scenarios, test_tabs

test "the secretary adds someone, moves them abroad, and invites them" {
  play(() => {
    (office, since) = (signed_in("admin").open_tab("/roll"), checkpoint())
    expect office.is_visible("Nobody is on the roll yet.")
    office.click("Add a person")
    office.type("Full name", "Ana Cruz")
    office.click(role(:radio, "Lives in town"))
    office.click("Add")
    office.click("Ana Cruz")
    office.click("Edit")
    office.click(role(:radio, "Lives abroad"))
    office.click("Save")
    expect office.texts(css("hgroup")) == ["Ana Cruz Lives abroad"]

    office.click("Invite by email")
    office.type("Their email", "ana@example.com")
    office.click("Send the invitation")
    anonymous().send(Server.reset.set_password(mailed_code("ana", since), "a-password"))
    expect signed_in("ana").send(Server.account.me()).name == "Ana Cruz"
  })
}

test "a newcomer waits until the secretary finds them on the roll" {
  set_time_limit(2m)  // This runs in Chromium.
  play(() => {
    admin = signed_in("admin")
    _ = admin.send(Server.roll.add(Details { name: "Ana Cruz", home: :abroad }))
    ana = open_tab("/")
    join_by_form(ana, "ana")
    expect ana.is_visible("You've joined")

    office = admin.open_tab("/roll")
    office.click("Find on the roll")
    office.type("Person on the roll", "Ana Cruz")
    office.click("Let them in")
    expect not office.is_visible("Waiting to be let in")
    expect becomes_true(15s, () => ana.is_visible("Hello, Ana Cruz"))
  })
}

test "a newcomer who isn't on the roll is added to it as they're let in" {
  play(() => {
    (beto, office) = (joined("Beto"), signed_in("admin").open_tab("/roll"))
    office.click("Find on the roll")
    office.click("New to the roll")
    office.click(role(:radio, "Lives in town"))
    office.click("Let them in")
    expect beto.send(Server.roll.list()).map(entry => entry.name) == ["Beto"]
  })
}

test "someone who was added by mistake is removed, though not by a member" {
  play(() => {
    (admin, (beto, _)) = (signed_in("admin"), invited("beto"))
    id = admin.send(Server.roll.add(Details { name: "Typo", home: :abroad }))
    expect not beto.open_tab("/roll/{id}").is_visible("Remove")
    office = admin.open_tab("/roll/{id}")
    office.click("Remove")
    office.click(css("dialog button", text: "Remove"))
    expect office.address() == "/roll" and office.count(css("tbody tr")) == 1
  })
}

test "a name is on the roll once, however it's typed" {
  play(() => {
    admin = signed_in("admin")
    _ = admin.send(Server.roll.add(Details { name: "José Luna", home: :abroad }))
    expect admin.send(Server.roll.add(Details { name: " JOSÉ  luna", home: :in_town })) fails e
      and e.field == "name"
  })
}

// Text that's pasted from a chat or a spreadsheet often has these.
test "a character that can't be seen doesn't make a name another one" {
  play(() => {
    admin = signed_in("admin")
    _ = admin.send(Server.roll.add(Details { name: "José Luna", home: :abroad }))
    unseen = each("\u{200b}", "\u{feff}", "\u{200e}", "\u{2060}", "\u{fe0f}")
    name = each("{unseen}José Luna", "José {unseen} Luna", "José Lu{unseen}na")
    expect admin.send(Server.roll.add(Details { name, home: :in_town })) fails e
      and e.field == "name"
  })
}

import calls { Seen }
import test_tabs { becomes_true, css, in_row }
import server/scenarios { checkpoint, kill, start, wait }
import ../share/calendar { whole_year }
import ./account { joined, mailed_code, signed_in }
import ./cast {
  Cast, both_agree, copy_from_book, mailed, move_home, name_for, replace_account, the_admin,
}
import ./corrections
import ./history
import ./main { play }
import ./people { id_of, invited }
import ./roll { Details }

with scenarios

test "a newcomer sees the roll only while their account is linked to it" {
  play(() => {
    (admin, ana) = (signed_in("admin"), joined("ana"))
    person_id = admin.send(Server.roll.add(Details { name: "Ana Cruz", home: :abroad }))
    expect ana.send(Server.roll.list()) fails e and e.code == "waiting"
    admin.send(Server.links.let_in(id_of(admin, "ana"), person_id))
    expect ana.send(Server.account.me()).name == "Ana Cruz"
    expect ana.send(Server.roll.list()).size == 1
    admin.send(Server.links.unlink(id_of(admin, "ana")))
    expect ana.send(Server.roll.list()) fails e and e.code == "waiting"
  })
}

test "a person has one account, and an account is one person's" {
  play(() => {
    (admin, (ana, ana_account), _) = (signed_in("admin"), invited("ana"), joined("mal"))
    ana_id = ana.send(Server.account.me()).person_id else panic("she's on the roll")
    expect admin.send(Server.links.let_in(id_of(admin, "mal"), ana_id)) fails e
      and e.message == "That person already has an account."
    twin = Details { name: "Another Ana", home: :abroad }
    expect admin.send(Server.links.enroll(ana_account, twin)) fails e
      and e.message == "That account is already someone else's."
    expect admin.send(Server.roll.list()).size == 1
    expect admin.send(
      Server.roll.remove(Seen.of(admin.send(Server.history.of_person(ana_id)).member.entry))
    ) fails e and e.message == "Unlink their account first."
  })
}

test "a secretary can't unlink their own account or an equal's, or link a disabled one" {
  play(() => {
    (rosa, account_id) = invited("rosa", :secretary)
    expect rosa.send(Server.links.unlink(account_id)) fails e and e.kind is :forbidden
    expect rosa.send(Server.links.unlink(invited("eva", :secretary).1)) fails e
      and e.kind is :forbidden
    (_, leaver_id) = invited("leaver")
    rosa.send(Server.people.set_disabled(leaver_id, true))
    expect rosa.send(Server.links.enroll(leaver_id, Details {
      name: "Back",
      home: :abroad,
    })) fails e and e.message == "That account has been disabled."
  })
}

test "a request whose account was unlinked or disabled keeps nobody else from the term" {
  play(() => {
    Cast { rosa, ana, beto, cira, topil } = Cast()
    term = name_for(rosa, ana, topil, 2028)
    id = both_agree(ana, beto, term)
    rosa.client.send(
      each(Server.links.unlink(beto.account_id), Server.people.set_disabled(beto.account_id, true))
    )
    rosa.approves(both_agree(ana, cira, term))
    expect ana.servers_of(term) == ["Cira"]
    expect ana.status_of(term, id) == :ended(:unlinked)
  })
}

test "someone who is given a new account can ask again for what the old one had" {
  play(() => {
    Cast { rosa, ana, beto, topil, .. } = Cast()
    term = name_for(rosa, ana, topil, 2028)
    _ = beto.offers(term)
    rosa.approves(both_agree(ana, replace_account(rosa, beto, "second"), term))
    expect ana.servers_of(term) == ["Beto"]
  })
}

// As when a thief has agreed in Beto's name, and he then gets his account back.
test "linking an account again doesn't bring back what it had agreed to" {
  play(() => {
    Cast { rosa, ana, beto, topil, .. } = Cast()
    id = both_agree(ana, beto, name_for(rosa, ana, topil, 2028))
    for is_disabled in [true, false] {
      rosa.client.send(Server.people.set_disabled(beto.account_id, is_disabled))
    }

    rosa.client.send(Server.links.let_in(beto.account_id, beto.id))
    expect rosa.approves(id) fails e and e.message.contains("no longer that person's")
  })
}

test "an account that's unlinked or disabled is mailed, and every member can see who did it"
    with test_tabs {
  play(() => {
    Cast { rosa, ana, beto, cira, .. } = Cast()
    since = checkpoint()
    for _ in 0..2 {
      rosa.client.send(Server.links.unlink(ana.account_id))
      rosa.client.send(Server.people.set_disabled(beto.account_id, true))
    }

    expect mailed(since) == ["ana", "beto"]
    tab = cira.client.open_tab("/history")
    expect tab.texts(css(".corrections li")) == [
      "The account of Beto was unlinked. Rosa, Mar 1, 2027",
      "The account of Ana was unlinked. Rosa, Mar 1, 2027",
    ]
    expect not cira.client.post_call(Server.corrections.list()).contains("@")
  })
}

test "withdrawing an unused invitation is neither mailed nor listed, nor is disabling a newcomer" {
  play(() => {
    (Cast { rosa, cira, .. }, _) = (Cast(), joined("mal"))
    delia = rosa.client.send(Server.roll.add(Details { name: "Delia", home: :abroad }))
    invitation = checkpoint()
    rosa.client.send(Server.people.invite(delia, "delia@example.com"))
    _ = mailed_code("delia", invitation)

    since = checkpoint()
    rosa.client.send(Server.people.withdraw(id_of(rosa.client, "delia")))
    rosa.client.send(Server.people.set_disabled(id_of(rosa.client, "mal"), true))
    expect rosa.client.send(Server.people.withdraw(cira.account_id)) fails _
    wait(30s)
    expect since.outgoing_calls("MAIL {each("delia", "mal")}@example.com").is_empty()
    expect cira.client.send(Server.corrections.list()).is_empty()
  })
}

// ## Roles

test "a secretary's old account can't approve what she agreed to from her new one" with test_tabs {
  play(() => {
    (Cast { rosa, beto, topil, .. }, admin) = (Cast(), the_admin())
    move_home(rosa, :abroad)
    term = name_for(admin, rosa, topil, 2028)
    (tab, old_account) = (rosa.client.open_tab("/roll"), copy rosa)
    id = both_agree(replace_account(admin, rosa, "second"), beto, term)

    expect old_account.approves(id) fails e and e.kind is :forbidden
    expect copy_from_book(old_account, rosa, rosa, topil, whole_year(2020)) fails e
      and e.kind is :forbidden
    expect old_account.client.send(Server.roll.list()) fails e and e.code == "waiting"
    expect becomes_true(30s, () => tab.is_visible("You've joined"))
    expect admin.client.open_tab("/").texts(css(".newcomers small")) == ["rosa@example.com"]
    admin.approves(id)
    expect beto.servers_of(term) == ["Beto"]
  })
}

test "enabling or linking an account again doesn't bring its role back, and an admin can" {
  play(() => {
    (Cast { rosa, .. }, admin) = (Cast(), signed_in("admin"))
    for is_disabled in [true, false] {
      admin.send(Server.people.set_disabled(rosa.account_id, is_disabled))
    }

    back = signed_in("Rosa")
    expect back.send(Server.roll.list()) fails e and e.code == "waiting"
    admin.send(Server.links.let_in(rosa.account_id, rosa.id))
    expect not back.send(Server.account.me()).is_secretary
    admin.send(Server.people.set_role(rosa.account_id, :secretary))
    expect back.send(Server.account.me()).is_secretary
  })
}

test "an account that wasn't linked keeps its role" {
  play(() => {
    (admin, _) = (signed_in("admin"), joined("eva"))
    id = id_of(admin, "eva")
    admin.send(Server.people.set_role(id, :secretary))
    admin.send(Server.links.unlink(id))
    for is_disabled in [true, false] { admin.send(Server.people.set_disabled(id, is_disabled)) }
    expect signed_in("eva").send(Server.account.me()).is_secretary
  })
}

test "the first admin doesn't get the role back when the server restarts" {
  play(() => {
    ((ann, _), first) = (invited("ann", :admin), signed_in("admin"))
    id = id_of(ann, "admin")
    ann.send(Server.links.enroll(id, Details { name: "Eva", home: :in_town }))
    ann.send(Server.links.unlink(id))
    kill()
    start([])
    expect first.send(Server.roll.list()) fails e and e.code == "waiting"
  })
}

test "the dialogs for unlinking and disabling say that the role goes" with test_tabs {
  play(() => {
    _ = invited("rosa", :secretary)
    (language, button, words) = each(
      ("en", "Unlink", "loses any role of secretary or admin"),
      ("en", "Disable", "loses any role of secretary or admin"),
      ("es", "Desvincular", "pierde cualquier función de secretaría o de administración"),
    )
    office = signed_in("admin").open_tab("/people?lang={language}")
    office.click(in_row("rosa@example.com", button))
    expect office.has_text(css("dialog"), words)
  })
}

// As in permission_rules.tests, these break each rule on purpose.
import server/saved_state
import ./records { Amendment }
import ./sample_town { refusal, refusal_from, sample }
import ./state { database }

fn saying(what: AmendmentKind) -> Amendment {
  Amendment { what, signature: Signature { account_id: "sec", at: Moment.epoch(), name: "sec" } }
}

test "an account that still exists isn't unlinked or handed on without a new record that says whose" {
  var tx = saved_state.fake_tx("sec", Moment.epoch())
  id = members.add_account(edit tx, "dani", members.no_password(), database).to_member().id
  var before = sample()
  before.roll.put("dani", records.Person { name: "dani", home: :abroad })
  before.links.put(id, "dani")
  before.amendments.put((id, "1"), saying(:unlinked("dani")))

  var after = copy before
  if each(true, false) { after.links.remove(id) } else { after.links.put(id, "eva") }
  after.amendments.put((id, "2"), saying(:unlinked("cira")))
  after.amendments.put(("cira", "3"), saying(:unlinked("dani")))
  expect not unlinkings_are_recorded(before, after, tx.members)
  after.amendments.put((id, "4"), saying(:unlinked("dani")))
  expect unlinkings_are_recorded(before, after, tx.members)
}

fn refusal_of_unlinking(amendment: Amendment) -> Text {
  refusal("sec", db => {
    db.links.remove("ana")
    db.amendments.put(("ana", "1"), amendment)
  })
}

test "an amendment has to name the right person, whoever made it, and when" {
  right = saying(:unlinked("ana"))
  expect refusal_of_unlinking(right) == ""
  wrong = each(
    saying(:unlinked("beto")),
    Amendment { ..right, signature: Signature { ..right.signature, account_id: "cira" } },
    Amendment { ..right, signature: Signature { ..right.signature, name: "cira" } },
    Amendment { ..right, signature: Signature { ..right.signature, at: Moment.epoch() - 24h } },
  )
  expect refusal_of_unlinking(wrong).contains("an amendment")
}

test "there's no amendment of something that didn't happen, and none is removed" {
  made = saying(:unlinked("ana"))
  expect refusal("sec", db => db.amendments.put(("ana", "1"), made)).contains("an amendment")
  var amended = sample()
  amended.amendments.put(("ana", "1"), made)
  expect refusal_from(amended, "sec", db => db.amendments.remove(("ana", "1")))
    .contains("an amendment")
}

fn rename(edit db: State, id: Str) {
  _ = db.roll.update(id, person => { person.name = "new" })
  _ = db.posts.update(id, post => { post.name = "new" })
}

test "a name in the history changes only with a record of both names, and isn't removed" {
  var before = sample()
  _ = before.services.update("1", service => { service.server_id = "cira" })
  (id, right, wrong): (Text, AmendmentKind, AmendmentKind) = each(
    ("ana", :person_renamed("ana", "new"), :person_renamed("beto", "new")),
    ("cira", :person_renamed("cira", "new"), :person_renamed("cira", "newer")),
    ("topil", :post_renamed("Topil", "new"), :person_renamed("Topil", "new")),
  )
  for said in [copy right, copy wrong] {
    expect (refusal_from(before, "sec", db => {
      rename(edit db, id)
      db.amendments.put((id, "1"), saying(said))
    }) == "") == (said == right)
  }

  expect refusal_from(before, "sec", db => rename(edit db, id)).contains("no name in the history")
  expect refusal_from(before, "sec", db => db.amendments.put((id, "1"), saying(right)))
    .contains("an amendment")
  expect refusal_from(before, "sec", db => {
    db.roll.remove(id)
    db.posts.remove(id)
  }).contains("no name in the history")

  expect refusal_from(before, "sec", db => rename(edit db, "sec")) == ""
}

import ../share/calendar { whole_year }
import ./records { Arrangement, Correction, Signature }
import ./sample_town { refusal_from, sample }

const by_sec = Signature { account_id: "sec", at: Moment.epoch() }
const by_cira = Signature { account_id: "cira", at: Moment.epoch() }

fn from_an_older_release() -> State {
  var db = sample()
  span = whole_year(2028)
  db.corrections.put(("gone", "1"), Correction {
    post: "Topil",
    holder: "ana",
    span,
    change: :term_struck,
    reason: "A slip",
    signature: by_sec,
  })

  db.arrangements.put("deal", Arrangement {
    term_id: "anas",
    stand_in_id: "beto",
    span,
    approval: by_cira,
  })

  db
}

test "an old signature keeps its name when its signer is renamed or the account is handed on" {
  var db = from_an_older_release()
  expect refusal_from(db, "", after => save_names(edit after)) == ""
  save_names(edit db)
  _ = db.roll.update("sec", person => { person.name = "Eva" })
  db.links.put("cira", "dani")
  expect unsaved(db).is_empty()
  expect db.signer_name(by_sec) == "sec" and db.signer_name(by_cira) == "cira"
}

test "the name that's saved is the one that it showed, and is never changed" {
  var db = from_an_older_release()
  expect refusal_from(db, "sec", after => after.old_signers.put("sec", "Eva"))
    .contains("old signature")
  save_names(edit db)
  expect refusal_from(db, "sec", after => after.old_signers.remove("sec")).contains("old signature")
}

test "a signature that was saved without a name goes by whose its account is" {
  expect sample().signer_name(Signature { account_id: "cira", at: Moment.epoch() }) == "cira"
}

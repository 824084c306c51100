// The rows that the tests of the store's rules begin with, and how those tests try an edit on them.
import server/saved_state
import ../share/calendar { day, span, whole_year }
import ./records { Correction, CorrectionKind, Person, Post, Service, Signature, Term, Town }
import ./roles { Role }
import ./state { State }

// Ana lives abroad. Beto, Cira and the secretary live in town. Each has the same id on the roll as
// their account has, and that is their name too. Ana and Beto hold terms in 2028, when he serves
// his own, and he also holds one in 2029. The rules run on the last day of 1969.
pub fn sample() -> State {
  var db = State { town: yalina() }
  for id in ["ana", "beto", "cira", "sec"] {
    db.roll.put(id, Person { name: id, home: if id == "ana" { :abroad } else { :in_town } })
    db.links.put(id, id)
  }

  db.posts.put("topil", Post { name: "Topil", duties: "", months: 12 })
  db.willing.put(("topil", "beto"), Moment.epoch())
  for (id, holder_id, year) in [
    ("anas", "ana", 2028), ("betos", "beto", 2028), ("later", "beto", 2029),
  ] {
    db.terms.put(id, Term { post_id: "topil", holder_id, span: whole_year(year) })
  }

  db.services.put("1", Service {
    term_id: "betos",
    server_id: "beto",
    span: whole_year(2028),
    basis: :in_person,
  })

  db
}

pub fn yalina() -> Town {
  Town { name: "Yalina", rest_months: 12, start_day: day("1969-01-01") }
}

// Returns the name of the rule that refuses this edit, or "" if it's allowed. The account "sec" is
// the secretary's.
pub fn refusal(account_id: Str, make_edit: fn(edit State)) -> Text {
  refusal_from(sample(), account_id, make_edit)
}

pub fn refusal_from(before: State, account_id: Str, make_edit: fn(edit State)) -> Text {
  role = if account_id == "sec" { Role.secretary } else { Role.member }
  var after = copy before, tx = saved_state.fake_tx(account_id, Moment.epoch(), role.rank())
  make_edit(edit after)
  saved_state.run_rules(before, after, edit tx)
  if tx.broken_rule is some(rule) { "{rule.text()}" } else { "" }
}

// ## Corrections of Beto's term, which he serves as service "1"

pub fn saying(change: CorrectionKind) -> Correction {
  Correction {
    post: "Topil",
    holder: "beto",
    span: whole_year(2028),
    change,
    reason: "A slip",
    signature: Signature { account_id: "sec", at: Moment.epoch(), name: "sec" },
  }
}

pub type Loss = whole_term | whole_service | second_half

pub fn lose(edit db: State, loss: Loss) {
  if loss is :second_half {
    _ = db.services.update("1", service => { service.span = span("2028-01-01", "2028-06-30") })
  } else {
    db.services.remove("1")
  }

  if loss is :whole_term { db.terms.remove("betos") }
}

pub fn truth_about(loss: Loss) -> CorrectionKind {
  match loss {
    :whole_term => :term_struck
    :whole_service => :service_struck("beto")
    :second_half => :cut_short("beto", day("2028-06-30"))
  }
}

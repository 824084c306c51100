// Clears a term out of the tables. It refuses nothing, and mails nobody.
import ./state { State }

// Its corrections stay.
pub fn remove_term(edit db: State, term_id: Str) {
  remove_arrangements(edit db, term_id)
  remove_services(edit db, term_id)
  db.homecomings.remove(term_id)
  db.terms.remove(term_id)
}

fn remove_arrangements(edit db: State, term_id: Str) {
  claim every key: Text { db.arrangements.row(key)?.term_id != term_id }
  claim every key: Text {
    db.arrangements.row(key)
      == if (old db).arrangements.row(key)?.term_id == term_id {
        none
      } else {
        (old db).arrangements.row(key)
      }
  }

  arrangements = db.arrangements_for(term_id)
  for done, (id, _) in arrangements {
    invariant every (removed, _) in arrangements[..done] { db.arrangements.row(removed) is none }
    invariant every key: Text {
      db.arrangements.row(key) == (old db).arrangements.row(key)
        or (db.arrangements.row(key) is none and (old db).arrangements.row(key)?.term_id == term_id)
    }

    db.arrangements.remove(id)
    db.notes.remove(id)
  }
}

fn remove_services(edit db: State, term_id: Str) {
  claim every key: Text { db.services.row(key)?.term_id != term_id }
  claim every key: Text {
    db.services.row(key)
      == if (old db).services.row(key)?.term_id == term_id {
        none
      } else {
        (old db).services.row(key)
      }
  }

  services = db.services_in(term_id)
  for done, (id, _) in services {
    invariant every (removed, _) in services[..done] { db.services.row(removed) is none }
    invariant every key: Text {
      db.services.row(key) == (old db).services.row(key)
        or (db.services.row(key) is none and (old db).services.row(key)?.term_id == term_id)
    }

    db.services.remove(id)
  }
}

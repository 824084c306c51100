// The secretary corrects the records. Each correction is kept, with its reason, for all to see.
part correction_list

import calls { Seen }
import time { Date }
import server/backend { Staff, Tx, User }
import ../share/calendar { Span }
import ./access { Viewer }
import ./arranging
import ./notices
import ./public_record
import ./records { Arrangement, Correction, Service, Signature, Term }
import ./schedule
import ./state { State }
import ./terms { Stint }
import ./warnings

pub type Reason = records.Reason

// For someone who has to stop early. Their rest starts sooner, and the term needs someone again.
export mutation cut_short(
  staff: Staff,
  edit db: State,
  edit tx: Tx,
  seen: Seen<Stint>,
  last: Date,
  reason: Reason,
  warned_of: Int = 0,
) {
  claim if succeeds {
    (old db).services.row(seen.value.id) is some(was)
      and warnings.was_warned(old db, db, was.term_id, calendar.today(tx.now), warned_of)
  }

  service = service_to_correct(db, access.secretary(db, staff, tx), seen)
  if last < service.span.first or service.span.last <= last {
    fail calls.invalid("Choose a day of their service, before its last.", field: "last")
  }

  (term_id, term) = (service.term_id, access.term(db, service.term_id))
  db.services.put(seen.value.id, Service { ..service, span: Span { ..service.span, last } })
  change: CorrectionKind = :cut_short(db.name_of(service.server_id), last)
  public_record.add_correction(edit db, edit tx, term_id, term, change, reason)
  tell_server_and_holder(db, edit tx, term, service)
  taken = calendar.days_after(last, service.span.last) else panic("it ends sooner")
  warnings.check_taking(term, [taken], calendar.today(tx.now), warned_of)
}

// For someone who never served, or won't. They need no rest for it.
export mutation strike_service(
  staff: Staff,
  edit db: State,
  edit tx: Tx,
  seen: Seen<Stint>,
  reason: Reason,
  warned_of: Int = 0,
) {
  claim if succeeds {
    (old db).services.row(seen.value.id) is some(was)
      and warnings.was_warned(old db, db, was.term_id, calendar.today(tx.now), warned_of)
  }

  (id, service) = (seen.value.id, service_to_correct(db, access.secretary(db, staff, tx), seen))
  db.services.remove(id)
  if db.arrangements.get(id) is some(arrangement) and arrangement.ending is none {
    db.arrangements.put(id, Arrangement { ..arrangement, ending: :by_secretary })
  }

  (server, term) = (db.name_of(service.server_id), access.term(db, service.term_id))
  change: CorrectionKind = if service.span == term.span {
    :service_struck(server)
  } else {
    :part_struck(server, service.span)
  }

  public_record.add_correction(edit db, edit tx, service.term_id, term, change, reason)
  tell_server_and_holder(db, edit tx, term, service)
  warnings.check_taking(term, [service.span], calendar.today(tx.now), warned_of)
}

fn tell_server_and_holder(db: State, edit tx: Tx, term: Term, service: Service) {
  tell_if_stand_in(db, edit tx, term, service)
  notices.tell(db, edit tx, term.holder_id, :corrected, service.term_id)
}

// A holder who serves is mailed as the holder, and not again for each of their parts.
fn tell_if_stand_in(db: State, edit tx: Tx, term: Term, service: Service) {
  if service.server_id != term.holder_id {
    notices.tell(db, edit tx, service.server_id, :corrected, service.term_id)
  }
}

fn service_to_correct(db: State, viewer: Viewer, seen: Seen<Stint>) -> Service {
  claim if succeeds { db.services_in(result.term_id).has((seen.value.id, result)) }

  service = access.service(db, seen.value.id)
  access.check_may_correct(db, viewer, service.term_id)
  seen.check_unchanged(terms.stint(db, seen.value.id, service))
  service
}

// A term's last day, as the secretary saw it.
pub data Handover { term_id: Text, last: Date }

// For a handover that the assembly has put off.
export mutation move_last_day(
  staff: Staff,
  edit db: State,
  edit tx: Tx,
  seen: Seen<Handover>,
  last: Date,
  reason: Reason,
  warned_of: Int = 0,
) {
  // It's from the day that the secretary saw, to just the one that they chose.
  claim if succeeds {
    (old db).terms.row(seen.value.term_id)?.span.last == seen.value.last
      and db.terms.row(seen.value.term_id)?.span.last == last
  }

  spec added_count = time.days_between(seen.value.last, last)
  claim if succeeds { added_count <= 90 or added_count == warned_of }

  (term_id, term) = (seen.value.term_id, access.term(db, seen.value.term_id))
  access.check_may_correct(db, access.secretary(db, staff, tx), term_id)
  seen.check_unchanged(Handover { term_id, last: term.span.last })
  if term.span.last < calendar.today(tx.now) { fail calls.invalid("That term has ended.") }
  added = calendar.days_after(term.span.last, last)
    else fail calls.invalid("Choose a day after the term's last day.", field: "last")
  schedule.check_holds_no_term(db, term.holder_id, added)
  db.terms.put(term_id, Term { ..term, span: Span { ..term.span, last } })
  change: CorrectionKind = :moved(term.span.last, last)
  public_record.add_correction(edit db, edit tx, term_id, term, change, reason)
  notices.tell(db, edit tx, term.holder_id, :moved, term_id)
  keep_on(edit db, edit tx, term_id, term, added)
  warnings.check_adding(added, warned_of)
}

// Keeps on a holder who is down for the last day that `term` had.
fn keep_on(edit db: State, edit tx: Tx, term_id: Str, term: Term, added: Span) {
  proved require time.days_between(term.span.last, added.first) == 1

  (id, service) =
    db.services_in(term_id).first_where(row => row.1.span.last == term.span.last) else return
  if service.basis is :in_person and service.server_id == term.holder_id {
    schedule.extend_service(edit db, id, service, added)
    arranging.close_requests(edit db, edit tx, Service { ..service, span: added })
  } else {
    // A stand-in agreed to just their own days, so the added ones need a new arrangement.
    notices.tell(db, edit tx, service.server_id, :moved, term_id)
  }
}

// For a term that was entered by mistake, or that the assembly has taken back. An agreed service
// has to be struck out first, so this can't undo an approval that the secretary hasn't seen.
export mutation strike_term(
  staff: Staff,
  edit db: State,
  edit tx: Tx,
  term_id: Text,
  reason: Reason,
  warned_of: Int = 0,
) {
  claim if succeeds {
    warnings.was_warned(old db, db, term_id, calendar.today(tx.now), warned_of)
  }

  access.check_may_correct(db, access.secretary(db, staff, tx), term_id)
  (term, taken) = (access.term(db, term_id), db.services_in(term_id).map(row => row.1.span))
  public_record.add_correction(edit db, edit tx, term_id, term, :term_struck, reason)

  // A notice looks up its term's post, so these come before the term goes.
  notices.tell(db, edit tx, term.holder_id, :corrected, term_id)
  notices.tell_requests_end(db, edit tx, term_id)
  for (_, service) in db.services_in(term_id) { tell_if_stand_in(db, edit tx, term, service) }
  remove_arrangements(edit db, term_id)
  remove_services(edit db, term_id)
  db.homecomings.remove(term_id)
  db.terms.remove(term_id)
  prove every day: Date {
    taken.any(span => span.has(day)) == warnings.is_taken(old db, db, day)
  }

  warnings.check_taking(term, taken, calendar.today(tx.now), warned_of)
}

fn remove_services(edit db: State, term_id: Str) {
  claim every key: Text { db.services.row(key)?.term_id != term_id }
  claim every key: Text {
    db.services.row(key)
      == if (old db).services.row(key)?.term_id == term_id {
        none
      } else {
        (old db).services.row(key)
      }
  }

  services = db.services_in(term_id)
  for done, (id, _) in services {
    invariant every (removed, _) in services[..done] { db.services.row(removed) is none }
    invariant every key: Text {
      db.services.row(key) == (old db).services.row(key)
        or (db.services.row(key) is none and (old db).services.row(key)?.term_id == term_id)
    }

    db.services.remove(id)
  }
}

fn remove_arrangements(edit db: State, term_id: Str) {
  claim if succeeds {
    every key: Text { db.arrangements.row(key)?.term_id != term_id }
  }

  arrangements = db.arrangements_for(term_id)
  for done, (id, _) in arrangements {
    invariant every (seen, _) in arrangements[..done] {
      db.arrangements.row(seen)?.term_id != term_id
    }

    invariant every key: Text {
      db.arrangements.row(key) == (old db).arrangements.row(key)
        or (db.arrangements.row(key) is none
          and (old db).arrangements.row(key) is some(was)
          and was.term_id == term_id
          and not was.counts())
    }

    arrangement = db.arrangements.get(id) else continue
    if arrangement.term_id != term_id { continue }
    if arrangement.counts() {
      fail calls.invalid(
        "A stand-in has been approved for this term. Strike out their service first."
      )
    }

    db.arrangements.remove(id)
    db.notes.remove(id)
  }
}

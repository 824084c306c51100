// The secretary corrects the records. Each correction is kept, with its reason, for all to see.
// This file has the three that take days away. The move and the list are in its parts, so that
// their routes are under /_calls/corrections too.
part correction_list, moving

import calls { Seen }
import time { Date }
import server/backend { Staff, Tx, User }
import ../share/calendar { Span }
import ./access { Viewer }
import ./notices
import ./promises
import ./public_record
import ./records { Arrangement, Correction, Service, Signature, Term }
import ./schedule
import ./serving
import ./settling
import ./state { State }
import ./term_removal
import ./terms { Stint }
import ./warnings

pub type Reason = records.Reason

// For someone who has to stop early. Their rest starts sooner, and the term needs someone again.
export mutation cut_short(
  staff: Staff,
  edit db: State,
  edit tx: Tx,
  seen: Seen<Stint>,
  last: Date,
  reason: Reason,
  warned_of: Int = 0,
) {
  claim if succeeds {
    (old db).services.row(seen.value.id) is some(was)
      and warnings.was_warned(old db, db, was.term_id, calendar.today(tx.now), warned_of)
  }

  service = service_to_correct(db, access.secretary(db, staff, tx), seen)
  if last < service.span.first or service.span.last <= last {
    fail calls.invalid("Choose a day of their service, before its last.", field: "last")
  }

  (term_id, term) = (service.term_id, access.term(db, service.term_id))
  db.services.put(seen.value.id, Service { ..service, span: Span { ..service.span, last } })
  change: CorrectionKind = :cut_short(db.name_of(service.server_id), last)
  public_record.add_correction(edit db, edit tx, term_id, term, change, reason)
  tell_server_and_holder(db, edit tx, term, service)
  taken = calendar.days_after(last, service.span.last) else panic("it ends sooner")
  warnings.check_taking(term, [taken], calendar.today(tx.now), warned_of)
}

// For someone who never served, or won't. They need no rest for it.
export mutation strike_service(
  staff: Staff,
  edit db: State,
  edit tx: Tx,
  seen: Seen<Stint>,
  reason: Reason,
  warned_of: Int = 0,
) {
  claim if succeeds {
    (old db).services.row(seen.value.id) is some(was)
      and warnings.was_warned(old db, db, was.term_id, calendar.today(tx.now), warned_of)
  }

  (id, service) = (seen.value.id, service_to_correct(db, access.secretary(db, staff, tx), seen))
  db.services.remove(id)
  if db.arrangements.get(id) is some(arrangement) and arrangement.ending is none {
    db.arrangements.put(id, Arrangement { ..arrangement, ending: :by_secretary })
  }

  (server, term) = (db.name_of(service.server_id), access.term(db, service.term_id))
  change: CorrectionKind = if service.span == term.span {
    :service_struck(server)
  } else {
    :part_struck(server, service.span)
  }

  public_record.add_correction(edit db, edit tx, service.term_id, term, change, reason)
  tell_server_and_holder(db, edit tx, term, service)
  warnings.check_taking(term, [service.span], calendar.today(tx.now), warned_of)
}

// For a term that was entered by mistake, or that the assembly has taken back. An agreed service
// has to be struck out first, so this can't undo an approval that the secretary hasn't seen.
export mutation strike_term(
  staff: Staff,
  edit db: State,
  edit tx: Tx,
  term_id: Text,
  reason: Reason,
  warned_of: Int = 0,
) {
  claim if succeeds {
    warnings.was_warned(old db, db, term_id, calendar.today(tx.now), warned_of)
  }

  access.check_may_correct(db, access.secretary(db, staff, tx), term_id)
  if db.arrangements_for(term_id).any(row => row.1.counts()) {
    fail calls.invalid(
      "A stand-in has been approved for this term. Strike out their service first."
    )
  }

  (term, taken) = (access.term(db, term_id), db.services_in(term_id).map(row => row.1.span))
  public_record.add_correction(edit db, edit tx, term_id, term, :term_struck, reason)

  // A notice looks up its term's post, so these come before the term goes.
  notices.tell(db, edit tx, term.holder_id, :corrected, term_id)
  notices.tell_requests_end(db, edit tx, term_id)
  for (_, service) in db.services_in(term_id) { tell_if_stand_in(db, edit tx, term, service) }
  term_removal.remove_term(edit db, term_id)
  prove every day: Date {
    taken.any(span => span.has(day)) == warnings.is_taken(old db, db, day)
  }

  warnings.check_taking(term, taken, calendar.today(tx.now), warned_of)
}

fn tell_server_and_holder(db: State, edit tx: Tx, term: Term, service: Service) {
  tell_if_stand_in(db, edit tx, term, service)
  notices.tell(db, edit tx, term.holder_id, :corrected, service.term_id)
}

// A holder who serves is mailed as the holder, and not again for each of their parts.
fn tell_if_stand_in(db: State, edit tx: Tx, term: Term, service: Service) {
  if service.server_id != term.holder_id {
    notices.tell(db, edit tx, service.server_id, :corrected, service.term_id)
  }
}

fn service_to_correct(db: State, viewer: Viewer, seen: Seen<Stint>) -> Service {
  claim if succeeds { db.services_in(result.term_id).has((seen.value.id, result)) }

  service = access.service(db, seen.value.id)
  access.check_may_correct(db, viewer, service.term_id)
  seen.check_unchanged(terms.stint(db, seen.value.id, service))
  service
}

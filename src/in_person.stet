// A holder who serves their own term needs nobody else's agreement.
import calls
import server/backend { Tx, User }
import ../share/calendar { Span }
import ./access
import ./notices
import ./records { Service }
import ./schedule
import ./serving
import ./state { State }

// For one term. Nobody approves these, so without a limit a holder could add one for every day.
const most_parts_to_come = 5

// The secretary can do this for a holder who lives in town, and may have no account.
export mutation serve(user: User, edit db: State, edit tx: Tx, term_id: Text, span: Span) {
  // It's for just the days that were chosen, and none has passed.
  claim if succeeds {
    calendar.today(tx.now) <= span.first and any id: Text {
      db.services.row(id) is some(part)
        and part.term_id == term_id
        and part.span == span
        and part.basis is :in_person
    }
  }

  (viewer, term) = (access.viewer(db, user), access.term(db, term_id))
  if not access.may_put_down_in_person(db, viewer, term) {
    fail calls.forbidden("That isn't your term.")
  }

  today = calendar.today(tx.now)
  schedule.check_is_uncovered(db, term_id, span, today)
  to_come =
    db.services_in(term_id).count(row => row.1.basis is :in_person and today < row.1.span.first)
  if today < span.first and to_come >= most_parts_to_come {
    fail calls.invalid("A term can have at most five in-person parts that haven't begun.")
  }

  notices.tell(db, edit tx, term.holder_id, :put_down, term_id)
  service = Service { term_id, server_id: term.holder_id, span, basis: :in_person }
  serving.settle_part(edit db, edit tx, tx.new_id(), service)

  // Nobody approves this, so the secretaries are told. That's once a day, since a holder can step
  // back and do it again.
  if not db.lives_in_town(term.holder_id) and db.homecomings.get(term_id) != today {
    db.homecomings.put(term_id, today)
    notices.tell_secretaries(db, edit tx, :homecoming, term_id)
  }
}

// A holder who is abroad finds that they can't come for a part after all.
export mutation step_back(user: User, edit db: State, edit tx: Tx, service_id: Text) {
  viewer = access.viewer(db, user)
  service = access.service(db, service_id)
  if access.step_back_refusal(db, viewer, service, calendar.today(tx.now)) is some(refusal) {
    fail refusal
  }

  db.services.remove(service_id)
}

// The steps of an arrangement. One side proposes, the other agrees, and the secretary approves.
import calls { Seen }
import time { Date }
import server/backend { Staff, Tx, User }
import server/private_rows { Private }
import ../share/calendar { Span }
import ./access
import ./arrangements { CurrentStatus }
import ./availability
import ./notices
import ./records { Arrangement, Ending, Message, Notes, Service, Signature }
import ./schedule
import ./serving
import ./state { State }

// For one term and one stand-in. Each request is kept for good and mails the other side, so without
// a limit one member could fill a mailbox and the server. Asking many people is never held up.
const most_requests_a_day = 5

// The holder asks a resident to serve a part of the term.
export mutation ask(
  user: User,
  edit db: State,
  edit tx: Tx,
  term_id: Text,
  stand_in_id: Text,
  span: Span,
  message: Message,
) -> Text {
  claim if succeeds {
    is_requested(db, result, term_id, span, calendar.today(tx.now))
  }

  term = access.own_term(db, access.viewer(db, user), term_id)
  if not db.residents_willing(term.post_id).has(stand_in_id) {
    fail calls.invalid("They aren't offering to cover this post.")
  }

  propose(
    edit db,
    edit tx,
    Arrangement { term_id, stand_in_id, span, holder_yes: sign(db, tx) },
    message,
  )
}

// A resident offers to stand in, whether or not they had ticked the post.
export mutation offer(
  user: User,
  edit db: State,
  edit tx: Tx,
  term_id: Text,
  span: Span,
  message: Message,
) -> Text {
  claim if succeeds {
    is_requested(db, result, term_id, span, calendar.today(tx.now))
  }

  stand_in_id = access.resident_id(db, access.viewer(db, user))
  propose(
    edit db,
    edit tx,
    Arrangement { term_id, stand_in_id, span, stand_in_yes: sign(db, tx) },
    message,
  )
}

// The request is for just the days that were chosen, and its stand-in could serve them.
spec fn is_requested(db: State, id: Str, term_id: Str, days: Span, today: Date) -> Bool {
  db.arrangements.row(id) is some(request)
    and request.term_id == term_id
    and request.span == days
    and today <= days.first
    and availability.has_time_to_rest(db, request.stand_in_id, term_id, days)
}

fn sign(db: State, tx: Tx) -> Signature { db.signature(tx.user_id, tx.now) }

fn propose(edit db: State, edit tx: Tx, proposal: Arrangement, message: Message) -> Text {
  today = calendar.today(tx.now)
  schedule.check_is_uncovered(db, proposal.term_id, proposal.span, today)
  _ = days_to_serve(db, proposal, today)
  if db.open_arrangements(proposal.term_id, today)
      .any(it => it.stand_in_id == proposal.stand_in_id and it.span.overlaps(proposal.span)) {
    fail calls.invalid("The two of you already have a request open for some of those days.")
  }

  made_today = db.arrangements_for(proposal.term_id).count(((_, other)) => {
    other.stand_in_id == proposal.stand_in_id and other.proposed_at().map(calendar.today) == today
  })

  if made_today >= most_requests_a_day {
    fail calls.invalid(
      "The two of you have made too many requests for this term. Try again tomorrow."
    )
  }

  id = tx.new_id()
  db.arrangements.insert(id, proposal)
  db.notes.put(id, Private(id, Notes { message }))
  notices.tell_sides(db, edit tx, proposal, :proposed)
  id
}

// An arrangement's people and days never change, so its id says just what is being agreed to.
export mutation agree(user: User, edit db: State, edit tx: Tx, id: Text) {
  (saved, side) = access.own_arrangement(db, access.viewer(db, user), id)
  check_is_pending(saved, calendar.today(tx.now))
  if saved.signature_of(side) is not none { return }

  today = calendar.today(tx.now)
  _ = days_to_serve(db, saved, today)
  if db.open_arrangements(saved.term_id, today)
      .any(it => it.has_both_sides() and it.span.overlaps(saved.span)) {
    fail calls.invalid("Another arrangement for this term is already waiting for the secretary.")
  }

  db.arrangements.put(id, match side {
    :holder => Arrangement { ..saved, holder_yes: sign(db, tx) }
    :stand_in => Arrangement { ..saved, stand_in_yes: sign(db, tx) }
  })

  notices.tell_sides(db, edit tx, saved, :accepted)
  notices.tell_approvers(db, edit tx, saved)
}

export mutation approve(staff: Staff, edit db: State, edit tx: Tx, id: Text) {
  saved = access.arrangement_to_decide(db, access.secretary(db, staff, tx), id)
  check_is_pending(saved, calendar.today(tx.now))
  if not saved.has_both_sides() {
    fail calls.invalid("The holder and the stand-in both have to agree first.")
  }

  // Unlinking ends a request, but an older release left it open.
  approved = Arrangement { ..saved, approval: sign(db, tx) }
  if not approved.counts()
      or not access.is_signed_by(db, saved, :holder)
      or not access.is_signed_by(db, saved, :stand_in) {
    fail account_is_gone()
  }

  span = days_to_serve(db, saved, calendar.today(tx.now))
  notices.tell_sides(db, edit tx, saved, :approved)

  // It's saved as approved first, or settling would close it as a request for the same days.
  db.arrangements.put(id, approved)
  part = Service { term_id: saved.term_id, server_id: saved.stand_in_id, span, basis: :agreed }
  serving.settle_part(edit db, edit tx, id, part)
}

// Ends the open requests that an account agreed to, now that it has been unlinked. They could never
// be approved, and would keep anyone else from the term.
pub fn end_requests_from(edit db: State, edit tx: Tx, account_id: Str) {
  today = calendar.today(tx.now)
  rows = db.arrangements.all().to_list()
  for done, (id, request) in rows {
    invariant every key: Text {
      db.arrangements.row(key) == (old db).arrangements.row(key)
        or ((old db).arrangements.row(key) is some(was)
          and was.is_pending()
          and db.arrangements.row(key) == Arrangement { ..was, ending: :unlinked })
    }

    invariant every (earlier_id, earlier) in rows[..done] {
      if earlier.is_open(today) and earlier.has_yes_from(account_id) {
        db.arrangements.row(earlier_id)?.ending == :unlinked
      }
    }

    if request.is_open(today) and request.has_yes_from(account_id) {
      db.arrangements.put(id, Arrangement { ..request, ending: :unlinked })
      notices.tell_sides(db, edit tx, request, :ended)
    }
  }
}

// Either side declines, withdraws, or calls off an approved arrangement before its service begins.
export mutation back_out(
  user: User,
  edit db: State,
  edit tx: Tx,
  seen: Seen<CurrentStatus>,
  reason: Message,
) {
  (id, viewer, today) = (seen.value.id, access.viewer(db, user), calendar.today(tx.now))
  (saved, side) = access.own_arrangement(db, viewer, id)
  check_has_not_ended(saved, today)
  seen.check_unchanged(CurrentStatus(id, saved, today))
  if db.services.get(id) is some(service) {
    if service.term_id != saved.term_id or service.server_id != saved.stand_in_id {
      panic("a service that has an arrangement's id is that arrangement's")
    }

    if service.span.first <= today {
      fail calls.invalid("The service has begun, so only the secretary can end it.")
    }
  }

  db.services.remove(id)
  end(edit db, viewer, id, saved, if side is :holder { :by_holder } else { :by_stand_in }, reason)
  notices.tell_sides(db, edit tx, saved, :ended)
}

export mutation refuse(staff: Staff, edit db: State, edit tx: Tx, id: Text, reason: Message) {
  viewer = access.secretary(db, staff, tx)
  saved = access.arrangement_to_decide(db, viewer, id)
  check_is_pending(saved, calendar.today(tx.now))
  end(edit db, viewer, id, saved, :by_secretary, reason)
  notices.tell_sides(db, edit tx, saved, :ended)
}

fn end(
  edit db: State,
  viewer: access.Viewer,
  id: Str,
  saved: Arrangement,
  ending: Ending,
  reason: Message,
) {
  notes = Notes { ..access.notes(db, viewer, id), reason }
  db.notes.put(id, Private(id, notes))
  db.arrangements.put(id, Arrangement { ..saved, ending })
}

// Returns the days that the stand-in would serve if it were approved today, or fails with the
// reason that it can't go ahead. Each step asks again, since much can change between one and the
// next.
fn days_to_serve(db: State, arrangement: Arrangement, today: Date) -> Span {
  span = arrangement.span.from(today) else fail calls.invalid("Those days have already passed.")
  if db.lives_in_town(access.term(db, arrangement.term_id).holder_id) {
    fail calls.invalid("Only a holder who lives abroad can have a stand-in.")
  }

  if not db.lives_in_town(arrangement.stand_in_id) {
    fail calls.invalid("Only someone who lives in town can stand in.")
  }

  schedule.check_is_free(db, arrangement.stand_in_id, arrangement.term_id, span)
  span
}

fn check_is_pending(arrangement: Arrangement, today: Date) {
  check_has_not_ended(arrangement, today)
  if arrangement.approval is not none { fail calls.invalid("It has already been approved.") }
}

fn check_has_not_ended(arrangement: Arrangement, today: Date) {
  if arrangement.span.last < today { fail calls.invalid("Those days have already passed.") }
  if arrangement.ending is some(ending) {
    fail match ending {
      :by_holder => calls.invalid("The holder has pulled out of this arrangement.")
      :by_stand_in => calls.invalid("The stand-in has pulled out of this arrangement.")
      :by_secretary => calls.invalid("The secretary has turned this arrangement down.")
      :superseded => calls.invalid("Some of those days have been covered in another way.")
      :unlinked => account_is_gone()
      :not_free => calls.invalid("The stand-in is no longer free and rested for those days.")
    }
  }
}

fn account_is_gone() -> calls.CallError {
  calls.invalid(
    "One of the accounts that agreed is no longer that person's. They have to start again."
  )
}

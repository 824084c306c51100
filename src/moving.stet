// Moving a handover that the assembly has put off.
part of corrections

// A term's last day, as the secretary saw it.
pub data Handover { term_id: Text, last: Date }

export mutation move_last_day(
  staff: Staff,
  edit db: State,
  edit tx: Tx,
  seen: Seen<Handover>,
  last: Date,
  reason: Reason,
  warned_of: Int = 0,
) {
  // It's from the day that the secretary saw, to just the one that they chose.
  claim if succeeds {
    (old db).terms.row(seen.value.term_id)?.span.last == seen.value.last
      and db.terms.row(seen.value.term_id)?.span.last == last
  }

  spec added_count = time.days_between(seen.value.last, last)
  claim if succeeds { added_count <= 90 or added_count == warned_of }

  today = calendar.today(tx.now)
  spec was_valid = promises.hold(db, today)
  (term_id, term) = (seen.value.term_id, access.term(db, seen.value.term_id))
  access.check_may_correct(db, access.secretary(db, staff, tx), term_id)
  seen.check_unchanged(Handover { term_id, last: term.span.last })
  if term.span.last < today { fail calls.invalid("That term has ended.") }
  added = calendar.days_after(term.span.last, last)
    else fail calls.invalid("Choose a day after the term's last day.", field: "last")
  schedule.check_holds_no_term(db, term.holder_id, added)
  db.terms.put(term_id, Term { ..term, span: Span { ..term.span, last } })
  change: CorrectionKind = :moved(term.span.last, last)
  public_record.add_correction(edit db, edit tx, term_id, term, change, reason)
  notices.tell(db, edit tx, term.holder_id, :moved, term_id)

  on_old_last_day = db.services_in(term_id).first_where(row => row.1.span.last == term.span.last)

  // The longer term keeps the promises by itself, and no other service reaches its old last day.
  prove if was_valid { promises.hold(db, today) }
  prove if was_valid {
    every id: Text {
      if db.services.row(id) is some(own)
          and own.term_id == term_id
          and term.span.last <= own.span.last {
        on_old_last_day == some((id, own))
      }
    }
  }

  if on_old_last_day is some((id, service)) {
    if service.basis is :in_person and service.server_id == term.holder_id {
      serving.settle_added_days(edit db, edit tx, id, service, added)
    } else {
      // A stand-in agreed to just their own days, so the added ones need a new arrangement.
      notices.tell(db, edit tx, service.server_id, :moved, term_id)
    }
  }

  warnings.check_adding(added, warned_of)

  // `State.rules` needs these two, and its own search is too short to find them.
  prove if was_valid { promises.hold(db, today) }
  prove if was_valid { settling.moves_are_exact(old db, db, today) }
}

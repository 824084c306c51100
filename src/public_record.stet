// Signs and saves what's listed among the corrections. It mails nobody.
import server/backend { Tx }
import ./access
import ./records { Amendment, AmendmentKind, Correction, CorrectionKind, Reason, Term }
import ./state { State }

// `term` is the term as it was before the correction, which may have moved or removed it.
pub fn add_correction(
  edit db: State,
  edit tx: Tx,
  term_id: Str,
  term: Term,
  change: CorrectionKind,
  reason: Reason,
) {
  db.corrections.insert((term_id, tx.new_id()), Correction {
    post: access.post(db, term.post_id).name,
    holder: db.name_of(term.holder_id),
    span: term.span,
    change,
    reason,
    signature: db.signature(tx.user_id, tx.now),
  })
}

// `id` is that of the account, the person or the post.
pub fn add_amendment(edit db: State, edit tx: Tx, id: Str, what: AmendmentKind) {
  db.amendments.insert((id, tx.new_id()), Amendment {
    what,
    signature: db.signature(tx.user_id, tx.now),
  })
}

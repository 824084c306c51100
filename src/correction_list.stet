// The list of corrections and amendments that every member can read.
part of corrections

pub type AmendmentKind = records.AmendmentKind
pub type CorrectionKind = records.CorrectionKind

// A saved correction, without its signature.
pub data ShownCorrection {
  post: Text,
  holder: Text,
  span: Span,
  change: CorrectionKind,
  reason: Text,
}

pub type RowContent = of_term(ShownCorrection) | amendment(AmendmentKind)
pub data ListRow { key id: Text, entry: RowContent, author: Text, day: Date }

// Newest first.
export query list(user: User, db: State) -> List<ListRow> {
  _ = access.viewer(db, user)
  of_terms = db.corrections.all().to_list().map(((key, saved)) => {
    Correction { post, holder, span, change, reason, signature } = saved
    list_row(db, key.1, :of_term(ShownCorrection { post, holder, span, change, reason }), signature)
  })

  amendments = db.amendments.all()
    .to_list()
    .map(((key, saved)) => list_row(db, key.1, :amendment(saved.what), saved.signature))
  (of_terms + amendments).sorted_by(it => it.id[..]).reversed()
}

fn list_row(db: State, id: Str, take entry: RowContent, signature: Signature) -> ListRow {
  ListRow { id, entry, author: db.signer_name(signature), day: calendar.today(signature.at) }
}

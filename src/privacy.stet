// Who may learn what's private, as NOTES.md words it. It shares no code with access.stet, whose
// claims are held against it.
import time { Date }
import ./records { Arrangement, Side }
import ./state { State }

spec fn person_on(db: State, deal: Arrangement, side: Side) -> Text? {
  if side is :holder { db.terms.row(deal.term_id)?.holder_id } else { deal.stand_in_id }
}

// Whether this person is its holder or its stand-in.
pub spec fn is_a_side(db: State, person_id: Text?, deal: Arrangement) -> Bool {
  person_id is not none
    and (person_id == person_on(db, deal, :holder) or person_id == person_on(db, deal, :stand_in))
}

// The account by which this side agreed, as long as it's still theirs.
pub spec fn signer(db: State, deal: Arrangement, side: Side) -> Text? {
  yes = try (if side is :holder { deal.holder_yes } else { deal.stand_in_yes })
  person_id = try db.links.row(yes.account_id)
  if person_on(db, deal, side) == person_id { yes.account_id } else { none }
}

pub spec fn stands(db: State, id: Str, today: Date) -> Bool {
  deal = db.arrangements.row(id) else return false
  deal.ending is none
    and if deal.approval is none {
      today <= deal.span.last
        and (deal.holder_yes is none or signer(db, deal, :holder) is not none)
        and (deal.stand_in_yes is none or signer(db, deal, :stand_in) is not none)
    } else {
      db.services.row(id) is some(service) and today <= service.span.last
    }
}

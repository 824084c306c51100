// Who may learn what's private, as NOTES.md words it, and the proofs that nobody else does. These
// definitions call nothing in access.stet, so that one slip can't change both.
import calls { Edit }
import time { Date }
import server/backend { Now, User }
import server/private_rows { Private }
import ../share/calendar
import ./access { Viewer }
import ./agenda
import ./arrangements
import ./contacts
import ./records { Arrangement, Contact, Notes, Side }
import ./roles { Role }
import ./state { State }

spec fn person_on(db: State, deal: Arrangement, side: Side) -> Text? {
  if side is :holder { db.terms.row(deal.term_id)?.holder_id } else { deal.stand_in_id }
}

// Whether this person is its holder or its stand-in.
pub spec fn is_a_side(db: State, person_id: Text?, deal: Arrangement) -> Bool {
  person_id is not none
    and (person_id == person_on(db, deal, :holder) or person_id == person_on(db, deal, :stand_in))
}

// The account by which this side agreed, as long as it's still theirs.
pub spec fn signer(db: State, deal: Arrangement, side: Side) -> Text? {
  yes = try (if side is :holder { deal.holder_yes } else { deal.stand_in_yes })
  person_id = try db.links.row(yes.account_id)
  if person_on(db, deal, side) == person_id { yes.account_id } else { none }
}

pub spec fn stands(db: State, id: Str, today: Date) -> Bool {
  deal = db.arrangements.row(id) else return false
  deal.ending is none
    and if deal.approval is none {
      today <= deal.span.last
        and (deal.holder_yes is none or signer(db, deal, :holder) is not none)
        and (deal.stand_in_yes is none or signer(db, deal, :stand_in) is not none)
    } else {
      db.services.row(id) is some(service) and today <= service.span.last
    }
}

// Whether someone may know the phone and the place that the account `owner_id` has saved.
spec fn may_know_contact(db: State, user: User, owner_id: Str, today: Date) -> Bool {
  user.id == owner_id or user.role >= Role.secretary.rank() or any id: Text {
    db.arrangements.row(id) is some(deal)
      and stands(db, id, today)
      and is_a_side(db, db.links.row(user.id), deal)
      and (signer(db, deal, :holder) == owner_id or signer(db, deal, :stand_in) == owner_id)
  }
}

// ## No reply depends on a secret
// Each of these makes a call, changes the details that `owner_id` has saved, and makes the call
// again. Nothing runs them. main.stet claims that no other route reads any contact details, apart
// from the secretary's.

type Outcome<T, E> = replied(T) | refused(E)

fn outcome<T, E>(call: fn() -> T fails E) -> Outcome<T, E> {
  :replied(call() catch failure { return :refused(failure) })
}

pub fn own_details_hide_contacts(
  edit db: State,
  user: User,
  owner_id: Str,
  other: Contact,
) -> ProofOnly<Bool> fails nothing {
  claim result

  before = outcome(() => contacts.mine(user, db))
  db.contacts.put(owner_id, Private(owner_id, other))
  after = outcome(() => contacts.mine(user, db))
  proof_only(user.id == owner_id or identical(before, after))
}

pub fn saving_hides_contacts(
  edit db: State,
  user: User,
  change: Edit<contacts.Details>,
  owner_id: Str,
  other: Contact,
) -> ProofOnly<Bool> fails nothing {
  claim result

  var unchanged = copy db

  // allow(lost-edit): only the reply is compared.
  before = outcome(() => contacts.save(user, edit unchanged, change))
  db.contacts.put(owner_id, Private(owner_id, other))
  after = outcome(() => contacts.save(user, edit db, change))
  proof_only(user.id == owner_id or identical(before, after))
}

pub fn notes_hide_contacts(
  edit db: State,
  viewer: Viewer,
  id: Str,
  owner_id: Str,
  other: Contact,
) -> ProofOnly<Bool> fails nothing {
  claim result

  before = outcome(() => access.notes(db, viewer, id))
  db.contacts.put(owner_id, Private(owner_id, other))
  after = outcome(() => access.notes(db, viewer, id))
  proof_only(identical(before, after))
}

pub fn cards_hide_contacts(
  edit db: State,
  user: User,
  now: Now,
  term_id: Text,
  owner_id: Str,
  other: Contact,
) -> ProofOnly<Bool> fails nothing {
  claim result

  spec may_know = may_know_contact(db, user, owner_id, calendar.today(now))
  before = outcome(() => arrangements.for_term(user, db, now, term_id))
  db.contacts.put(owner_id, Private(owner_id, other))
  after = outcome(() => arrangements.for_term(user, db, now, term_id))
  proof_only(may_know or identical(before, after))
}

pub fn agenda_hides_contacts(
  edit db: State,
  user: User,
  now: Now,
  owner_id: Str,
  other: Contact,
) -> ProofOnly<Bool> fails nothing {
  claim result

  today = calendar.today(now)
  spec may_know = may_know_contact(db, user, owner_id, today)
  spec was = db
  before = outcome(() => agenda.mine(user, db, now))
  db.contacts.put(owner_id, Private(owner_id, other))
  prove if not may_know and access.viewer(db, user) returns viewer {
    every id: Text {
      every side: Side {
        access.contact_of_side(was, viewer, id, side, today)
          == access.contact_of_side(db, viewer, id, side, today)
      }
    }
  }

  after = outcome(() => agenda.mine(user, db, now))
  proof_only(may_know or identical(before, after))
}

// ## Requests and their notes

pub fn notes_are_hidden(
  edit db: State,
  user: User,
  asked_id: Str,
  id: Str,
  other: Notes,
) -> ProofOnly<Bool> fails nothing {
  claim result

  spec may_know = user.role >= Role.secretary.rank()
    or (db.arrangements.row(id) is some(deal) and is_a_side(db, db.links.row(user.id), deal))
  before = outcome(() => access.notes(db, access.viewer(db, user), asked_id))
  db.notes.put(id, Private(id, other))
  after = outcome(() => access.notes(db, access.viewer(db, user), asked_id))
  proof_only(may_know or identical(before, after))
}

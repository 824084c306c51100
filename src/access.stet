// Who may see and do what. Queries and mutations ask here, and don't test the user themselves.
import calls { CallError }
import time { Date }
import server/backend { Staff, Tx, User }
import server/private_rows
import ./privacy
import ./records { Arrangement, Contact, Notes, Person, Post, Service, Side, Term }
import ./roles { Role }
import ./state { State }

// A caller who may see the town's records. Only `viewer` makes one, so a function that takes it
// can't be reached by a newcomer. An admin needn't be on the roll, and then has no `person_id`.
pub check Viewer {
  pub readonly account_id: Text,
  pub readonly person_id: Text?,
  pub readonly is_secretary: Bool,
}

pub fn is_secretary(user: User) -> Bool { user.role >= Role.secretary.rank() }

pub fn viewer(db: State, user: User) -> Viewer {
  // Nobody but the secretary sees the records until they have been found on the roll.
  claim succeeds == (db.links.row(user.id) is not none or user.role >= Role.secretary.rank())
  claim if succeeds {
    result.person_id == db.links.row(user.id)
      and result.is_secretary == (user.role >= Role.secretary.rank())
  }

  person_id = db.links.get(user.id)
  if person_id is none and not is_secretary(user) {
    fail calls.forbidden("The secretary hasn't found you on the town's roll yet.")
      .with_code("waiting")
  }

  Viewer { account_id: user.id, person_id, is_secretary: is_secretary(user) }
}

pub fn secretary(db: State, _: Staff, tx: Tx) -> Viewer {
  Viewer { account_id: tx.user_id, person_id: db.links.get(tx.user_id), is_secretary: true }
}

pub fn person(db: State, id: Str) -> Person {
  db.roll.get(id) else fail calls.not_found("That person isn't on the roll.")
}

pub fn post(db: State, id: Str) -> Post {
  db.posts.get(id) else fail calls.not_found("That post has been removed.")
}

pub fn term(db: State, id: Str) -> Term {
  db.terms.get(id) else fail calls.not_found("That term isn't in the records.")
}

pub fn service(db: State, id: Str) -> Service {
  db.services.get(id) else fail calls.not_found("That service is no longer in the records.")
}

// Returns the viewer's id on the roll, if they may stand in for others.
pub fn resident_id(db: State, viewer: Viewer) -> Text {
  if viewer.person_id is some(id) and db.lives_in_town(id) { return id }
  fail calls.forbidden("Only someone who lives in town can stand in.")
}

pub fn own_term(db: State, viewer: Viewer, id: Str) -> Term {
  held = term(db, id)
  if viewer.person_id != held.holder_id { fail calls.forbidden("That isn't your term.") }
  held
}

pub fn may_see_candidates(viewer: Viewer, held: Term) -> Bool {
  viewer.is_secretary or viewer.person_id == held.holder_id
}

// Only a holder who is abroad can say that they'll come back.
pub fn may_put_down_in_person(db: State, viewer: Viewer, held: Term) -> Bool {
  viewer.person_id == held.holder_id or (viewer.is_secretary and db.lives_in_town(held.holder_id))
}

// The term's screen asks this too, so it offers only what would be allowed.
pub fn step_back_refusal(db: State, viewer: Viewer, saved: Service, today: Date) -> CallError? {
  if viewer.person_id != saved.server_id or saved.basis is not :in_person {
    return calls.forbidden("That isn't your term.")
  }

  if db.lives_in_town(saved.server_id) {
    return calls.forbidden("Only a holder who lives abroad can have a stand-in.")
  }

  if today < saved.span.first { return none }
  calls.invalid("The service has begun, so only the secretary can end it.")
}

// ## Corrections

// A secretary mustn't change their own credit or rest.
pub fn may_correct(db: State, viewer: Viewer, term_id: Str) -> Bool {
  viewer.is_secretary
    and viewer.person_id != term(db, term_id).holder_id
    and db.services_in(term_id).all(row => viewer.person_id != row.1.server_id)
}

pub fn check_may_correct(db: State, viewer: Viewer, term_id: Str) {
  if not may_correct(db, viewer, term_id) {
    fail calls.forbidden(
      "You can't correct a term that you hold or serve. Another secretary or an admin has to."
    )
  }
}

pub fn check_may_copy(viewer: Viewer, holder_id: Str, server_id: Str) {
  if viewer.person_id == holder_id or viewer.person_id == server_id {
    fail calls.forbidden(
      "You can't copy a term that you held or served. Another secretary or an admin has to."
    )
  }
}

// Naming puts a resident down for days that have passed, and those count toward their credit.
pub fn check_may_name(viewer: Viewer, named: Term, today: Date) {
  if viewer.person_id == named.holder_id and named.span.first < today {
    fail calls.forbidden(
      "You can't name yourself to a term whose first day has passed. Another secretary or an admin has to."
    )
  }
}

// ## Arrangements

// Which side of it this person is on, if either.
pub fn side_of(db: State, person_id: Text?, saved: Arrangement) -> Side? {
  id = try person_id
  if db.terms.get(saved.term_id)?.holder_id == id { return :holder }
  if saved.stand_in_id == id { :stand_in } else { none }
}

// Whether this side has agreed, from an account that's still theirs. One that was linked to the
// wrong person, and then unlinked, mustn't still speak for them.
pub fn is_signed_by(db: State, saved: Arrangement, side: Side) -> Bool {
  signature = saved.signature_of(side) else return false
  person_id = db.links.get(signature.account_id) else return false
  match side {
    :holder => db.terms.get(saved.term_id)?.holder_id == person_id
    :stand_in => saved.stand_in_id == person_id
  }
}

pub spec fn is_party(db: State, viewer: Viewer, saved: Arrangement) -> Bool {
  viewer.is_secretary or privacy.is_a_side(db, viewer.person_id, saved)
}

fn may_see(db: State, viewer: Viewer, saved: Arrangement) -> Bool {
  viewer.is_secretary or side_of(db, viewer.person_id, saved) is not none
}

pub fn visible(
  db: State,
  viewer: Viewer,
  rows: [(Text, Arrangement)],
) -> List<(Text, Arrangement)> {
  claim result == rows.filter(row => is_party(db, viewer, row.1))

  rows.filter(row => may_see(db, viewer, row.1))
}

// An outsider gets the same answer as for one that doesn't exist.
pub fn arrangement(db: State, viewer: Viewer, id: Str) -> Arrangement {
  if db.arrangements.get(id) is some(saved) and may_see(db, viewer, saved) { return saved }
  fail calls.not_found("That arrangement isn't in the records.")
}

pub fn own_arrangement(db: State, viewer: Viewer, id: Str) -> (Arrangement, Side) {
  saved = arrangement(db, viewer, id)
  side = side_of(db, viewer.person_id, saved)
    else fail calls.forbidden("Only the holder and the stand-in can answer for themselves.")
  (saved, side)
}

pub fn arrangement_to_decide(db: State, viewer: Viewer, id: Str) -> Arrangement {
  saved = arrangement(db, viewer, id)
  if side_of(db, viewer.person_id, saved) is not none {
    fail calls.forbidden(
      "You can't decide on your own arrangement. Another secretary or an admin has to."
    )
  }

  saved
}

pub fn notes(db: State, viewer: Viewer, id: Str) -> Notes {
  // Only the secretary, the holder and the stand-in can read what was written.
  claim if succeeds {
    db.arrangements.row(id) is some(saved) and is_party(db, viewer, saved)
  }

  _ = arrangement(db, viewer, id)
  stored = db.notes.get(id) else panic("a proposal saves its notes")
  copy (stored.read(private_rows.read_as(id)) else panic("notes belong to their arrangement"))
}

// ## Contact details

spec fn saved_contact(db: State, account_id: Str) -> Contact? {
  stored = try db.contacts.row(account_id)
  copy try stored.read(private_rows.read_as(account_id))
}

pub fn own_contact(db: State, user: User) -> Contact? {
  claim result == saved_contact(db, user.id)

  stored = try db.contacts.get(user.id)
  copy try stored.read(private_rows.read_as(user.id))
}

// Only a secretary's call is given a `Staff`.
pub fn contact_for_secretary(db: State, _: Staff, account_id: Str) -> Contact? {
  stored = try db.contacts.get(account_id)
  copy try stored.read(private_rows.read_as(account_id))
}

// How to reach one side of an arrangement.
pub fn contact_of_side(db: State, viewer: Viewer, id: Str, side: Side, today: Date) -> Contact? {
  // It's what they saved, from the account by which they agreed. It's given just when the
  // arrangement is the viewer's too, and still stands.
  claim result
    == if db.arrangements.row(id) is some(deal)
        and is_party(db, viewer, deal)
        and privacy.stands(db, id, today)
        and privacy.signer(db, deal, side) is some(account_id) {
          saved_contact(db, account_id)
        } else {
          none
        }

  saved = try db.arrangements.get(id)
  signature = try saved.signature_of(side)
  if not may_see(db, viewer, saved) or not still_stands(db, id, saved, today) { return none }
  if not is_signed_by(db, saved, side) { return none }

  stored = try db.contacts.get(signature.account_id)
  copy try stored.read(private_rows.read_as(signature.account_id))
}

// An approved arrangement lasts as long as its service, which may have been cut short. A request
// lapses with its days, or with an account that agreed to it.
fn still_stands(db: State, id: Str, saved: Arrangement, today: Date) -> Bool {
  if saved.ending is not none { return false }
  if saved.approval is not none {
    return db.services.get(id) is some(service) and today <= service.span.last
  }

  today <= saved.span.last
    and (saved.holder_yes is none or is_signed_by(db, saved, :holder))
    and (saved.stand_in_yes is none or is_signed_by(db, saved, :stand_in))
}

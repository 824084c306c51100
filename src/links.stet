// The secretary says whose each account is, by linking it to a person on the roll. That lets its
// owner see the town's records, and agree to arrangements in that person's name.
import calls
import server/backend { Staff, Tx }
import server/members
import ./access
import ./account
import ./arranging
import ./notices
import ./public_record
import ./roles { Role }
import ./roll
import ./state { database, State }

pub data Newcomer { key id: Text, name: Text, email: Text, is_waiting: Bool }

// The accounts that aren't linked. An admin's may stay that way, so it isn't waiting.
export query unlinked(_: Staff) -> List<Newcomer> {
  db = database.state()
  database.members()
    .list().items
    .filter(member => not member.disabled and not db.links.has(member.id))
    .map(member => Newcomer {
      id: member.id,
      name: account.name_of(db, member.id),
      email: member.name,
      is_waiting: member.role < Role.secretary.rank(),
    })
}

export mutation let_in(_: Staff, edit db: State, edit tx: Tx, account_id: Text, person_id: Text) {
  link(edit db, tx, account_id, person_id)
}

// For a newcomer who isn't on the roll yet.
export mutation enroll(
  _: Staff,
  edit db: State,
  edit tx: Tx,
  account_id: Text,
  details: roll.Details,
) {
  person_id = tx.new_id()
  roll.put(edit db, edit tx, person_id, details)
  link(edit db, tx, account_id, person_id)
}

pub fn link(edit db: State, tx: Tx, account_id: Str, person_id: Str) {
  member = tx.members.get(account_id) else fail calls.not_found("That account no longer exists.")
  if member.disabled { fail calls.invalid("That account has been disabled.") }
  _ = access.person(db, person_id)
  if db.links.get(account_id) == person_id { return }
  if db.links.has(account_id) {
    fail calls.invalid("That account is already someone else's.")
  }

  if db.account_of(person_id) is not none {
    fail calls.invalid("That person already has an account.")
  }

  db.links.put(account_id, person_id)
}

export mutation unlink(staff: Staff, edit db: State, edit tx: Tx, account_id: Text) {
  if account_id != tx.user_id and (tx.members.get(account_id)?.role else 0) >= staff.role {
    roles.check_at_least(staff.role, :admin)
  }

  remove_link(staff, edit db, edit tx, account_id)
}

// The account loses its role, since nothing now says whose terms it mustn't decide on. The caller
// keeps theirs, so an admin is always left.
pub fn remove_link(staff: Staff, edit db: State, edit tx: Tx, account_id: Str) {
  if account_id == tx.user_id { fail calls.forbidden("You can't unlink your own account.") }
  person_id = db.links.get(account_id)
  db.links.remove(account_id)
  arranging.end_requests_from(edit db, edit tx, account_id)

  // An invitation that was withdrawn has no account by now, and nobody ever used it.
  if person_id is some(id) and tx.members.get(account_id) is not none {
    members.set_role(edit tx, account_id, Role.member.rank(), members.as_staff(staff), database)
    public_record.add_amendment(edit db, edit tx, account_id, :unlinked(db.name_of(id)))
    notices.tell_unlinked(edit tx, account_id)
  }
}

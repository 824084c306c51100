// The town's roll of members, which the secretary keeps.
import calls { Edit, Seen }
import fields
import server/backend { Staff, Tx, User }
import ./access
import ./public_record
import ./records { Name, Person }
import ./state { State }

pub type Home = records.Home

pub data Details { name: Name, home: Home }
pub data Entry { key id: Text, name: Name, home: Home, has_account: Bool }

pub Entry is fields.Fields

export query list(user: User, db: State) -> List<Entry> {
  _ = access.viewer(db, user)
  db.roll.all().map(row => entry(db, row.key(), row.value()))
}

pub fn entry(db: State, id: Str, person: Person) -> Entry {
  Entry { id, name: person.name, home: person.home, has_account: db.account_of(id) is not none }
}

export mutation add(_: Staff, edit db: State, edit tx: Tx, details: Details) -> Text {
  id = tx.new_id()
  put(edit db, edit tx, id, details)
  id
}

export mutation update(
  _: Staff,
  edit db: State,
  edit tx: Tx,
  id: Text,
  change: Edit<Details>,
) -> Details {
  saved = access.person(db, id)
  details = change.over(Details { name: saved.name, home: saved.home })
  put(edit db, edit tx, id, details)
  details
}

// People are picked by name, so two who share one could be credited for each other's terms.
pub fn put(edit db: State, edit tx: Tx, id: Str, details: Details) {
  for row in db.roll.all() {
    if row.key() != id and records.is_same_name(row.value().name, details.name) {
      fail calls.invalid(
        "That name is already on the roll. If this is someone else, add a second surname.",
        field: "name",
      )
    }
  }

  if db.roll.get(id) is some(was) and was.name != details.name and has_terms(db, id) {
    public_record.add_amendment(edit db, edit tx, id, :person_renamed(was.name, details.name))
  }

  db.roll.put(id, Person { name: details.name, home: details.home })
}

// For someone who was added by mistake.
export mutation remove(_: Staff, edit db: State, seen: Seen<Entry>) {
  id = seen.value.id
  seen.check_unchanged(entry(db, id, access.person(db, id)))
  if db.account_of(id) is not none { fail calls.invalid("Unlink their account first.") }
  if is_in_the_records(db, id) {
    fail calls.invalid("They're in the town's records, so they stay on the roll.")
  }

  forget_willing(edit db, id)
  db.roll.remove(id)
}

fn forget_willing(edit db: State, person_id: Str) {
  for post_id in db.posts.all().keys() {
    invariant every key: (Text, Text) {
      db.willing.row(key) == (old db).willing.row(key)
        or (db.willing.row(key) is none and key.1 == person_id)
    }

    db.willing.remove((post_id, person_id))
  }
}

fn has_terms(db: State, id: Str) -> Bool {
  not db.terms_held_by(id).is_empty() or not db.services_by(id).is_empty()
}

fn is_in_the_records(db: State, id: Str) -> Bool {
  has_terms(db, id)
    or db.arrangements.all().values().any(arrangement => arrangement.stand_in_id == id)
}

// Who may see and do what. Queries and mutations ask here, and don't test the user themselves.
import calls
import server/backend { User }
import ./records { Person, Post, Term }
import ./roles { Role }
import ./state { State }

// A caller who may see the town's records. Only `viewer` makes one, so a function that takes it
// can't be reached by a newcomer. An admin needn't be on the roll, and then has no `person_id`.
pub check Viewer {
  pub readonly account_id: Text,
  pub readonly person_id: Text?,
  pub readonly is_secretary: Bool,
}

pub fn is_secretary(user: User) -> Bool { user.role >= Role.secretary.rank() }

pub fn viewer(db: State, user: User) -> Viewer {
  // Nobody but the secretary sees the records until they have been found on the roll.
  claim succeeds == (db.links.row(user.id) is not none or user.role >= Role.secretary.rank())

  person_id = db.links.get(user.id)
  if person_id is none and not is_secretary(user) {
    fail calls.forbidden("The secretary hasn't found you on the town's roll yet.")
      .with_code("waiting")
  }

  Viewer { account_id: user.id, person_id, is_secretary: is_secretary(user) }
}

pub fn person(db: State, id: Str) -> Person {
  db.roll.get(id) else fail calls.not_found("That person isn't on the roll.")
}

pub fn post(db: State, id: Str) -> Post {
  db.posts.get(id) else fail calls.not_found("That post has been removed.")
}

pub fn term(db: State, id: Str) -> Term {
  db.terms.get(id) else fail calls.not_found("That term isn't in the records.")
}

// Returns the viewer's id on the roll, if they may stand in for others.
pub fn resident_id(db: State, viewer: Viewer) -> Text {
  if viewer.person_id is some(id) and db.lives_in_town(id) { return id }
  fail calls.forbidden("Only someone who lives in town can stand in.")
}

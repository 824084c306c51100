// The name that a signature has to have, and the rule that an old one keeps its name.
import ./state { State }

// An admin who isn't on the roll goes by their account's name.
pub fn owner_of(db: State, account_id: Str) -> Text? {
  person_id = db.links.get(account_id) else return db.names.get(account_id) else ""
  db.roll.get(person_id)?.name
}

pub fn old_signers_are_fixed(before: State, after: State) -> Bool {
  after.old_signers.all_changes(before.old_signers, (account_id, was, name) => {
    was is none and name == owner_of(before, account_id)
  })
}

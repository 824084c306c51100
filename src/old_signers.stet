// An older release saved no name with a signature, so it showed whoever had the account. Renaming
// them or handing it on would then change who made a past correction, with no record.
import logging
import server/rules as server_rules
import ./state { database, State }

// Saves the names that those signatures show now. A start calls this before it serves anyone.
pub fn keep_names() {
  if unsaved(database.state()).is_empty() { return }
  database.change(server_rules.no_caller(), (db, _) => save_names(edit db)) catch e {
    logging.warn("the names on old signatures will be saved at the next start: {e}")
  }
}

fn save_names(edit db: State) {
  for account_id in unsaved(db) {
    if not db.old_signers.has(account_id) {
      db.old_signers.put(account_id, db.name_of_account(account_id))
    }
  }
}

// The accounts that signed without a name, and still have none saved.
fn unsaved(db: State) -> List<Text> {
  corrections = db.corrections.all().values().map(it => it.signature)
  approvals = db.arrangements.all().values().filter_map(it => it.approval)
  (corrections + approvals)
    .filter(it => it.name is none and not db.old_signers.has(it.account_id))
    .map(it => it.account_id)
}

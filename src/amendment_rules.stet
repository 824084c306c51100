// The rules that keep names honest: an account isn't unlinked, and a name in the history doesn't
// change, without an amendment that says so, and an amendment says nothing else.
import server/members { Members }
import ./records { AmendmentKind, Signature }
import ./signature_rules
import ./state { State }

// The exception is an account that's gone, which only happens to an unused invitation.
pub fn unlinkings_are_recorded(before: State, after: State, accounts: Members) -> Bool {
  after.links.all_changes(before.links, (account_id, was, _) => {
    person_id = was else return true
    accounts.get(account_id) is none
      or (before.roll.get(person_id) is some(person)
        and is_announced(before, after, account_id, :unlinked(person.name)))
  })
}

// A person or a post that a term mentions isn't removed either.
pub fn renamings_are_recorded(before: State, after: State) -> Bool {
  after.roll.all_changes(before.roll, (id, previous, changed) => {
    was = previous else return true
    if before.terms_held_by(id).is_empty() and before.services_by(id).is_empty() { return true }
    now = changed else return false
    now.name == was.name or is_announced(before, after, id, :person_renamed(was.name, now.name))
  })
    and after.posts.all_changes(before.posts, (id, previous, changed) => {
      was = previous else return true
      if before.terms.count_by(it => it.post, id) == 0 { return true }
      now = changed else return false
      now.name == was.name or is_announced(before, after, id, :post_renamed(was.name, now.name))
    })
}

// Whether there's a new amendment about this id that says this.
fn is_announced(before: State, after: State, id: Str, what: AmendmentKind) -> Bool {
  claim result == any key: (Text, Text) {
    key.0 == id and before.amendments.row(key) is none and after.amendments.row(key)?.what == what
  }

  after.amendments.all()
    .under(id)
    .keys()
    .any(key => not before.amendments.has(key) and after.amendments.get(key)?.what == what)
}

// `account_id` and `now` say who made the change, and when.
pub fn amendments_are_true(before: State, after: State, account_id: Str, now: Moment) -> Bool {
  after.amendments.all_changes(before.amendments, (key, was, added) => {
    was is none
      and added is some(amendment)
      and amendment.signature
        == Signature { account_id, at: now, name: signature_rules.owner_of(before, account_id) }
      and has_happened(before, after, key.0, amendment.what)
  })
}

fn has_happened(before: State, after: State, id: Str, what: AmendmentKind) -> Bool {
  match what {
    :unlinked(name) => before.links.get(id) is some(person_id)
      and before.roll.get(person_id)?.name == name
      and after.links.get(id) != person_id
    :person_renamed(from, to) =>
      from != to and before.roll.get(id)?.name == from and after.roll.get(id)?.name == to
    :post_renamed(from, to) =>
      from != to and before.posts.get(id)?.name == from and after.posts.get(id)?.name == to
  }
}

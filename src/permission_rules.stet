// The rules about who may change what.
import time { Date }
import server/members { Members }
import ./roles { Role }
import ./state { State }

pub fn only_own_name(before: State, after: State, account_id: Str) -> Bool {
  after.names.all_changes(before.names, (id, _, _) => id == account_id)
}

pub fn records_are_untouched(before: State, after: State) -> Bool {
  after.town == before.town
    and after.roll.all_changes(before.roll, (_, _, _) => false)
    and after.links.all_changes(before.links, (_, _, _) => false)
    and after.posts.all_changes(before.posts, (_, _, _) => false)
    and after.terms.all_changes(before.terms, (_, _, _) => false)
    and after.corrections.all_changes(before.corrections, (_, _, _) => false)
}

// It's the day on which it was set, and that's no later than when the town or a term is entered.
pub fn start_day_is_fixed(before: State, after: State, today: Date) -> Bool {
  if before.town?.start_day is some(day) { return after.town?.start_day == day }
  if after.town?.start_day is some(day) { return day == today }
  (after.town is none) == (before.town is none)
    and after.terms.all_changes(before.terms, (_, was, term) => was is not none or term is none)
}

pub fn keeps_own_link(before: State, after: State, account_id: Str) -> Bool {
  after.links.all_changes(before.links, (id, old_link, _) => id != account_id or old_link is none)
}

// The rules about a secretary's own terms go by their link, so wouldn't hold for such an account.
pub fn unlinked_accounts_keep_no_role(before: State, after: State, accounts: Members) -> Bool {
  after.links.all_changes(before.links, (account_id, was, _) => {
    was is none
      or accounts.get(account_id) is none
      or accounts.new_roles().last_where(it => it.id == account_id)?.role == Role.member.rank()
  })
}

pub fn nobody_names_themselves_late(
  before: State,
  after: State,
  account_id: Str,
  today: Date,
) -> Bool {
  after.terms.all_changes(before.terms, (_, _, added) => {
    term = added else return true
    before.links.get(account_id) != term.holder_id or today <= term.span.first
  })
}

// Someone else's row only goes when its post or its person does.
pub fn only_own_willingness(before: State, after: State, account_id: Str) -> Bool {
  after.willing.all_changes(before.willing, (key, _, since) => {
    (post_id, person_id) = key
    is_orphan = not after.posts.has(post_id) or not after.roll.has(person_id)
    before.links.get(account_id) == person_id or (since is none and is_orphan)
  })
}

pub fn only_own_contact(before: State, after: State, account_id: Str) -> Bool {
  after.contacts.all_changes(before.contacts, (id, _, _) => id == account_id)
}

// A row holds back that day's mail to the secretaries. It only goes when its term does.
pub fn only_own_homecoming(before: State, after: State, account_id: Str, today: Date) -> Bool {
  after.homecomings.all_changes(before.homecomings, (term_id, _, day) => {
    term = after.terms.get(term_id) else return day is none
    day == today and before.links.get(account_id) == term.holder_id
  })
}

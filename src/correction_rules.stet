// The rules that keep the history honest: whatever is struck out or cut short has a correction
// that says so, and a correction says nothing else.
import time { Date }
import ./move_rules
import ./records { CorrectionKind, Service, Signature }
import ./signature_rules
import ./state { State }

// Without a correction, a service can only go before it begins, by its server's or its holder's
// wish.
pub fn losses_are_recorded(before: State, after: State, account_id: Str, today: Date) -> Bool {
  person_id = before.links.get(account_id)
  after.terms.all_changes(before.terms, (id, was, now) => {
    was is none or now is not none or is_announced(before, after, id, :term_struck)
  })
    and after.services.all_changes(before.services, (_, previous, changed) => {
      was = previous else return true
      is_theirs = person_id is some(id)
        and (was.server_id == id or before.terms.get(was.term_id)?.holder_id == id)
      (changed is none and is_theirs and today < was.span.first)
        or (changed is none and is_announced(before, after, was.term_id, :term_struck))
        or (changed is some(now) and move_rules.stays_on(before, after, was, now))
        or (change_to(before, was, changed) is some(change)
          and is_announced(before, after, was.term_id, change))
    })
}

// Whether the term has gained a correction that says this.
pub fn is_announced(before: State, after: State, term_id: Str, change: CorrectionKind) -> Bool {
  claim result == any key: (Text, Text) {
    key.0 == term_id
      and before.corrections.row(key) is none
      and after.corrections.row(key)?.change == change
  }

  after.corrections.all()
    .under(term_id)
    .keys()
    .any(key => not before.corrections.has(key) and after.corrections.get(key)?.change == change)
}

// What a correction has to say of a service that was `was`. It's none if no correction could say
// it, since those about a service only say that it went or ends sooner.
fn change_to(before: State, was: Service, changed: Service?) -> CorrectionKind? {
  server = try before.roll.get(was.server_id)?.name
  is_whole = before.terms.get(was.term_id)?.span == was.span
  now = changed
    else return if is_whole { :service_struck(server) } else { :part_struck(server, was.span) }
  ends_sooner = now.span.first == was.span.first and now.span.last < was.span.last
  if ends_sooner and Service { ..now, span: was.span } == was {
    :cut_short(server, now.span.last)
  } else {
    none
  }
}

// Nobody corrects a term that they hold or serve, or copies one from the book.
pub fn nobody_corrects_their_own(before: State, after: State, account_id: Str) -> Bool {
  person_id = before.links.get(account_id) else return true
  after.corrections.all_changes(before.corrections, (key, _, _) => {
    before.terms.get(key.0)?.holder_id != person_id
      and before.services_in(key.0).all(row => row.1.server_id != person_id)
  })
    and after.services.all_changes(before.services, (_, was, changed) => {
      service = changed else return true
      was is not none
        or service.basis is not :from_book
        or (service.server_id != person_id
          and after.terms.get(service.term_id)?.holder_id != person_id)
    })
}

// `account_id` and `now` say who made the change, and when.
pub fn corrections_are_true(before: State, after: State, account_id: Str, now: Moment) -> Bool {
  after.corrections.all_changes(before.corrections, (key, _, added) => {
    (term_id, _) = key
    correction = added else return true
    term = before.terms.get(term_id) else return false
    before.posts.get(term.post_id)?.name == correction.post
      and before.roll.get(term.holder_id)?.name == correction.holder
      and term.span == correction.span
      and correction.signature
        == Signature { account_id, at: now, name: signature_rules.owner_of(before, account_id) }
      and has_happened(before, after, term_id, correction.change)
  })
}

fn has_happened(before: State, after: State, term_id: Str, change: CorrectionKind) -> Bool {
  if change is :term_struck { return not after.terms.has(term_id) }
  if change is :moved(from, to) {
    return from != to
      and before.terms.get(term_id)?.span.last == from
      and after.terms.get(term_id)?.span.last == to
  }

  before.services_in(term_id)
    .any(((id, was)) => change_to(before, was, after.services.get(id)) == change)
}

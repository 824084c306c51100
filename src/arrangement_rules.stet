// The rules about who may agree to an arrangement, and what can happen to it afterwards.
import time { Date }
import ./records { Arrangement, Signature }
import ./state { State }

// `account_id` and `is_secretary` say who made the change.
pub fn each_signs_for_themselves(
  before: State,
  after: State,
  account_id: Str,
  is_secretary: Bool,
) -> Bool {
  person_id = before.links.get(account_id)
  after.arrangements.all_changes(before.arrangements, (_, was, changed) => {
    now = changed else return true
    is_holder = person_id is some(id) and after.terms.get(now.term_id)?.holder_id == id
    is_stand_in = person_id == now.stand_in_id
    may_approve = is_secretary and not is_holder and not is_stand_in
    is_rightly_signed(was?.holder_yes, now.holder_yes, account_id, is_holder)
      and is_rightly_signed(was?.stand_in_yes, now.stand_in_yes, account_id, is_stand_in)
      and is_rightly_signed(was?.approval, now.approval, account_id, may_approve)
      and (is_holder or is_stand_in or is_secretary)
  })
}

// A signature is left as it was, or else is added by someone who may, under their own account.
fn is_rightly_signed(was: Signature?, now: Signature?, account_id: Str, may_sign: Bool) -> Bool {
  now == was or (was is none and may_sign and now?.account_id == account_id)
}

// When it's approved, both sides have agreed, from accounts that are still theirs.
pub fn approvals_have_both_sides(before: State, after: State) -> Bool {
  after.arrangements.all_changes(before.arrangements, (_, was, changed) => {
    now = changed else return true
    if now.approval is none or was?.approval is not none { return true }
    (some(holder), some(stand_in), some(term)) =
      (now.holder_yes, now.stand_in_yes, after.terms.get(now.term_id)) else return false
    after.links.get(holder.account_id) == term.holder_id
      and after.links.get(stand_in.account_id) == now.stand_in_id
  })
}

pub fn waiting_ones_share_no_day(before: State, after: State, today: Date) -> Bool {
  after.arrangements.all_changes(before.arrangements, (id, _, changed) => {
    now = changed else return true
    not is_waiting(now, today) or after.arrangements_for(now.term_id).all(((other_id, other)) => {
      other_id == id or not is_waiting(other, today) or not other.span.overlaps(now.span)
    })
  })
}

fn is_waiting(request: Arrangement, today: Date) -> Bool {
  request.is_open(today) and request.has_both_sides()
}

// An arrangement keeps its term, its stand-in and its days. One that has ended is never taken up
// again, and one is only removed with its term.
pub fn deals_are_fixed(before: State, after: State) -> Bool {
  after.arrangements.all_changes(before.arrangements, (_, previous, changed) => {
    was = previous else return true
    now = changed else return not after.terms.has(was.term_id)
    was.ending is none and is_same_deal(was, now)
  })
}

fn is_same_deal(a: Arrangement, b: Arrangement) -> Bool {
  a.term_id == b.term_id and a.stand_in_id == b.stand_in_id and a.span == b.span
}

pub fn ended_ones_have_no_service(before: State, after: State) -> Bool {
  after.arrangements.all_changes(before.arrangements, (id, was, now) => {
    did_count = was is some(earlier) and earlier.counts()
    does_count = now is some(later) and later.counts()
    does_count or not did_count or not after.services.has(id)
  })
}

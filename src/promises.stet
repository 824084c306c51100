// What the town depends on, said of all the saved rows and without looking at the rules. It's true
// of a new server, and `State.rules` proves that each change keeps it true.
import time { Date }
import ./records { Arrangement }
import ./state { State }

pub spec fn hold(db: State, today: Date) -> Bool {
  nobody_is_in_two_places(db)
    and no_term_has_two_servers(db)
    and nobody_holds_two_terms(db)
    and stand_ins_have_agreed(db)
    and only_early_terms_lack_agreement(db, today)
    and services_have_their_terms(db)
    and open_requests_have_their_signers(db, today)
    and open_requests_are_for_uncovered_days(db, today)
    and waiting_requests_share_no_day(db, today)
}

pub proof fn hold_at_the_start(today: Date) { claim hold(State {}, today) }

// There's no day on which one person has two services.
spec fn nobody_is_in_two_places(db: State) -> Bool {
  every a: Text {
    every b: Text {
      if a != b and db.services.row(a) is some(one) and db.services.row(b) is some(other) {
        one.server_id != other.server_id
          or one.span.last < other.span.first
          or other.span.last < one.span.first
      }
    }
  }
}

// There's no day on which one term has two services.
spec fn no_term_has_two_servers(db: State) -> Bool {
  every a: Text {
    every b: Text {
      if a != b and db.services.row(a) is some(one) and db.services.row(b) is some(other) {
        one.term_id != other.term_id
          or one.span.last < other.span.first
          or other.span.last < one.span.first
      }
    }
  }
}

// So nobody is credited twice for the same days.
spec fn nobody_holds_two_terms(db: State) -> Bool {
  every a: Text {
    every b: Text {
      if a != b and db.terms.row(a) is some(one) and db.terms.row(b) is some(other) {
        one.holder_id != other.holder_id
          or one.span.last < other.span.first
          or other.span.last < one.span.first
      }
    }
  }
}

// Nobody has to rest for a term that isn't in the records, and nobody serves another's term without
// an arrangement, unless the book says that they did.
spec fn services_have_their_terms(db: State) -> Bool {
  every id: Text {
    if db.services.row(id) is some(service) {
      db.terms.row(service.term_id) is some(term)
        and term.span.first <= service.span.first
        and service.span.last <= term.span.last
        and (service.basis is not :in_person or service.server_id == term.holder_id)
    }
  }
}

// Each agreed service has an arrangement for its term, its server and every one of its days,
// which all three have signed and nobody has ended.
spec fn stand_ins_have_agreed(db: State) -> Bool {
  every id: Text {
    if db.services.row(id) is some(service) and service.basis is :agreed {
      db.arrangements.row(id) is some(deal)
        and deal.term_id == service.term_id
        and deal.stand_in_id == service.server_id
        and deal.span.first <= service.span.first
        and service.span.last <= deal.span.last
        and is_signed_three_times(deal)
        and deal.ending is none
    }
  }
}

// Whoever serves another's term does so by an arrangement, unless it began before the start day. A
// town that has none yet will get today or a later one.
spec fn only_early_terms_lack_agreement(db: State, today: Date) -> Bool {
  every id: Text {
    if db.services.row(id) is some(service)
        and db.terms.row(service.term_id) is some(term)
        and service.server_id != term.holder_id {
      service.basis is :agreed or term.span.first < (db.town?.start_day else today)
    }
  }
}

spec fn is_signed_three_times(deal: Arrangement) -> Bool {
  deal.holder_yes is some(a)
    and deal.stand_in_yes is some(b)
    and deal.approval is some(c)
    and a.account_id != b.account_id
    and b.account_id != c.account_id
    and a.account_id != c.account_id
}

// Each yes on an open request is from an account that's still that side's. So a request never waits
// for an approval that can't be given, and linking an account again brings nothing back. A later
// day only leaves fewer requests open.
spec fn open_requests_have_their_signers(db: State, today: Date) -> Bool {
  every id: Text {
    if db.arrangements.row(id) is some(deal) and is_open(deal, today) {
      db.terms.row(deal.term_id) is some(term)
        and (if deal.holder_yes is some(yes) { db.links.row(yes.account_id) == term.holder_id })
        and (if deal.stand_in_yes is some(yes) { db.links.row(yes.account_id) == deal.stand_in_id })
    }
  }
}

spec fn is_open(deal: Arrangement, today: Date) -> Bool {
  deal.approval is none and deal.ending is none and today <= deal.span.last
}

// So nobody is left waiting on a request for days that are outside the term, or that someone else
// has.
spec fn open_requests_are_for_uncovered_days(db: State, today: Date) -> Bool {
  every id: Text {
    if db.arrangements.row(id) is some(deal) and is_open(deal, today) {
      db.terms.row(deal.term_id) is some(term)
        and term.span.first <= deal.span.first
        and deal.span.last <= term.span.last
        and every other: Text {
          if db.services.row(other) is some(service) and service.term_id == deal.term_id {
            service.span.last < deal.span.first or deal.span.last < service.span.first
          }
        }
    }
  }
}

// So approving one never closes another of that term's that all but the secretary have agreed to.
spec fn waiting_requests_share_no_day(db: State, today: Date) -> Bool {
  every a: Text {
    every b: Text {
      if a != b
          and db.arrangements.row(a) is some(one)
          and db.arrangements.row(b) is some(other)
          and is_waiting(one, today)
          and is_waiting(other, today) {
        one.term_id != other.term_id
          or one.span.last < other.span.first
          or other.span.last < one.span.first
      }
    }
  }
}

spec fn is_waiting(deal: Arrangement, today: Date) -> Bool {
  is_open(deal, today) and deal.holder_yes is not none and deal.stand_in_yes is not none
}

// Who was named and who served, and the credit and the rest that each person has from that.
import fields
import time { Date }
import server/backend { Now, User }
import ../share/calendar
import ../share/months
import ./access
import ./availability
import ./earning
import ./ends
import ./records
import ./roll
import ./state { State }
import ./terms { Summary }
import ./true_ends

pub type Standing = free | serving | resting

// `until` is the last day of their service or their rest.
pub data Member { entry: roll.Entry, standing: Standing, until: Date?, credits: Int }

pub Member is fields.Fields

// `held` are the terms that they were named to, and `served` those that they serve any part of.
pub data Record { member: Member, held: List<Summary>, served: List<Summary> }

// Every term that has begun.
export query all_terms(user: User, db: State, now: Now) -> List<Summary> {
  _ = access.viewer(db, user)
  today = calendar.today(now)
  terms.summaries(db, db.terms.all().to_list().filter(row => row.1.span.first <= today), today)
}

export query members(user: User, db: State, now: Now) -> List<Member> {
  claim if succeeds {
    every shown in result { is_right(db, shown, calendar.today(now)) }
  }

  claim if succeeds {
    result.map(shown => shown.entry.id) == db.roll.entries().map(row => row.0)
  }

  _ = access.viewer(db, user)
  db.roll.all().keys().map(id => member(db, id, calendar.today(now)))
}

export query of_person(user: User, db: State, now: Now, id: Text) -> Record {
  claim if succeeds {
    result.member.entry.id == id and is_right(db, result.member, calendar.today(now))
  }

  _ = access.viewer(db, user)
  record(db, id, calendar.today(now))
}

fn record(db: State, id: Str, today: Date) -> Record {
  var served = List<(Text, records.Term)>()
  for term_id in Set.of(db.services_by(id).map(row => row.1.term_id)) {
    served.push((term_id, access.term(db, term_id)))
  }

  Record {
    member: member(db, id, today),
    held: terms.summaries(db, db.terms_held_by(id), today),
    served: terms.summaries(db, served, today),
  }
}

pub fn member(db: State, id: Str, today: Date) -> Member {
  claim if succeeds { result.entry.id == id and is_right(db, result, today) }

  (standing, until) = standing_of(db, id, today)
  Member {
    entry: roll.entry(db, id, access.person(db, id)),
    standing,
    until,
    credits: credits(db, id, today),
  }
}

fn credits(db: State, id: Str, today: Date) -> Int {
  claim result == credits_of(db, id, today)

  held = db.terms_held_by(id)
  count = held.count(((term_id, term)) => terms.is_credited(db, term_id, term, today))
  prove count
    == held.count(((term_id, term)) => earning.has_earned_credit(db, term_id, term, today))
  count
}

fn standing_of(db: State, id: Str, today: Date) -> (Standing, Date?) {
  claim result.0 == standing_on(db, id, today) and is_right_end(db, id, today, result.0, result.1)

  services = db.services_by(id)
  if services.first_where(row => row.1.span.has(today)) is some((_, current)) {
    return (:serving, ends.serves_through(db, current))
  }

  resting = services.filter(((_, own)) => {
    own.span.last < today and today <= calendar.last_day_of_rest(own.span, db.rest_months())
  })

  until = ends.rests_run_through(db, resting) else return (:free, none)
  prove any (key, own) in resting {
    db.services.row(key) == own
      and own.server_id == id
      and own.span.last < today
      and true_ends.is_end_of_rest(db, own, until)
  }

  prove every (_, own) in services {
    if own.span.last < today {
      calendar.last_day_of_rest(own.span, db.rest_months()) <= until
    }
  }

  (:resting, until)
}

// ## What the claims mean by credit and rest

spec fn is_right(db: State, shown: Member, today: Date) -> Bool {
  shown.credits == credits_of(db, shown.entry.id, today)
    and shown.standing == standing_on(db, shown.entry.id, today)
    and is_right_end(db, shown.entry.id, today, shown.standing, shown.until)
}

// One for each term in their name that has earned one.
spec fn credits_of(db: State, person_id: Str, today: Date) -> Int {
  db.terms.entries().count(((id, term)) => {
    term.holder_id == person_id and earning.has_earned_credit(db, id, term, today)
  })
}

// This goes by the days that they served, whoever was named.
spec fn standing_on(db: State, person_id: Str, today: Date) -> Standing {
  is_serving = any id: Text {
    db.services.row(id) is some(own) and own.server_id == person_id and own.span.has(today)
  }

  is_resting = any id: Text {
    db.services.row(id) is some(own)
      and own.server_id == person_id
      and own.span.last < today
      and not months.has_rested(own.span.last, availability.rest_months(db), today)
  }

  if is_serving { :serving } else if is_resting { :resting } else { :free }
}

// Someone is told the true end of the service that they're in, or of a rest that they have begun.
// By then they have rested from all that they've served.
spec fn is_right_end(
  db: State,
  person_id: Str,
  today: Date,
  standing: Standing,
  until: Date?,
) -> Bool {
  last = until else return standing is :free
  match standing {
    :free => false
    :serving => any id: Text {
      db.services.row(id) is some(own)
        and own.server_id == person_id
        and own.span.has(today)
        and true_ends.is_end_of_service(db, own, last)
    }
    :resting => (any id: Text {
      db.services.row(id) is some(own)
        and own.server_id == person_id
        and own.span.last < today
        and true_ends.is_end_of_rest(db, own, last)
    })
      and every id: Text {
        if db.services.row(id) is some(own)
            and own.server_id == person_id
            and own.span.last < today {
          every day: Date {
            if last < day {
              months.has_rested(own.span.last, availability.rest_months(db), day)
            }
          }
        }
      }
  }
}

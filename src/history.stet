// Who was named and who served, and the credit and the rest that each person has from that.
import fields
import time { Date }
import server/backend { Now, User }
import ../share/calendar
import ./access
import ./records
import ./roll
import ./state { State }
import ./terms { Summary }

pub type Standing = free | serving | resting

// `until` is the last day of their service or their rest.
pub data Member { entry: roll.Entry, standing: Standing, until: Date?, credits: Int }

pub Member is fields.Fields

// `held` are the terms that they were named to, and `served` those that they serve any part of.
pub data Record { member: Member, held: List<Summary>, served: List<Summary> }

// Every term that has begun.
export query all_terms(user: User, db: State, now: Now) -> List<Summary> {
  _ = access.viewer(db, user)
  today = calendar.today(now)
  terms.summaries(db, db.terms.all().to_list().filter(row => row.1.span.first <= today), today)
}

export query members(user: User, db: State, now: Now) -> List<Member> {
  _ = access.viewer(db, user)
  db.roll.all().keys().map(id => member(db, id, calendar.today(now)))
}

export query of_person(user: User, db: State, now: Now, id: Text) -> Record {
  _ = access.viewer(db, user)
  record(db, id, calendar.today(now))
}

fn record(db: State, id: Str, today: Date) -> Record {
  var served = List<(Text, records.Term)>()
  for term_id in Set.of(db.services_by(id).map(row => row.1.term_id)) {
    served.push((term_id, access.term(db, term_id)))
  }

  Record {
    member: member(db, id, today),
    held: terms.summaries(db, db.terms_held_by(id), today),
    served: terms.summaries(db, served, today),
  }
}

pub fn member(db: State, id: Str, today: Date) -> Member {
  (standing, until) = standing_of(db, id, today)
  Member {
    entry: roll.entry(db, id, access.person(db, id)),
    standing,
    until,
    credits: db.terms_held_by(id)
      .count(((term_id, term)) => terms.is_credited(db, term_id, term, today)),
  }
}

fn standing_of(db: State, id: Str, today: Date) -> (Standing, Date?) {
  begun = db.services_by(id).map(row => row.1.span).filter(span => span.first <= today)
  latest = begun.max_by(span => span.last) else return (:free, none)
  if today <= latest.last { return (:serving, latest.last) }
  until = calendar.last_day_of_rest(latest, db.rest_months())
  if today <= until { (:resting, until) } else { (:free, none) }
}

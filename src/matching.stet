// Who could serve a term that needs someone, and what the viewer can do about it.
import time { Date }
import server/backend { Now, User }
import ../share/calendar { Span }
import ./access { Viewer }
import ./availability
import ./records { Term }
import ./schedule { Obstacle }
import ./state { State }
import ./terms { Who }

// A resident who would cover the post. They're free and rested if there's no obstacle.
pub data Candidate {
  who: Who,
  obstacle: Obstacle?,
  last_served: Date?,
  has_served_this_post: Bool,
  has_open_request: Bool,
}

// What the viewer could do about the days that need someone.
pub type Choice = serve_in_person | offer

// Only the holder and the secretary are told the candidates. `obstacle` is the viewer's own, for
// their `choice`.
pub data Options {
  candidates: List<Candidate>? = none,
  may_ask: Bool = false,
  choice: Choice? = none,
  obstacle: Obstacle? = none,
}

export query options(user: User, db: State, now: Now, term_id: Text) -> Options {
  // The holder and the secretary get the list whenever an absent holder's term needs someone.
  claim if succeeds {
    db.terms.row(term_id) is some(term)
      and if schedule.vacancies(db, term_id, term, calendar.today(now)).first() is some(days)
          and db.roll.row(term.holder_id)?.home != :in_town
          and (db.links.row(user.id) == term.holder_id or access.is_secretary(user)) {
            result.candidates is some(list) and is_right_list(db, term_id, term, days, list)
          } else {
            result.candidates is none
          }
  }

  claim if succeeds and result.candidates is some(list) {
    is_in_turn(db, calendar.today(now), list)
  }

  claim succeeds
    == (db.terms.row(term_id) is not none
      and (db.links.row(user.id) is not none or access.is_secretary(user)))

  options_for(db, access.viewer(db, user), term_id, calendar.today(now))
}

pub fn options_for(db: State, viewer: Viewer, term_id: Str, today: Date) -> Options {
  term = access.term(db, term_id)
  days = schedule.vacancies(db, term_id, term, today).first() else return Options {}
  (is_holder, is_away) = (viewer.person_id == term.holder_id, not db.lives_in_town(term.holder_id))

  var found = Options {
    may_ask: is_holder and is_away,
    choice: choice(db, viewer, term_id, term, today),
  }

  if is_away and access.may_see_candidates(viewer, term) {
    found.candidates = candidates(db, term_id, term, days, today)
  }

  if found.choice is some(chosen) {
    server_id = if chosen is :offer { viewer.person_id else "" } else { term.holder_id }
    found.obstacle = schedule.obstacle(db, server_id, term_id, days)
  }

  found
}

fn choice(db: State, viewer: Viewer, term_id: Str, term: Term, today: Date) -> Choice? {
  if access.may_put_down_in_person(db, viewer, term) { return :serve_in_person }
  if db.lives_in_town(term.holder_id) { return none }
  person_id = try viewer.person_id
  if db.lives_in_town(person_id) and not has_open_request(db, term_id, person_id, today) {
    :offer
  } else {
    none
  }
}

// It has everyone who would cover the post and nobody else, and shows just those who are free and
// rested as having no obstacle.
spec fn is_right_list(db: State, term_id: Str, term: Term, days: Span, list: [Candidate]) -> Bool {
  every shown in list {
    availability.would_cover(db, shown.who.id, term.post_id)
      and db.roll.row(shown.who.id)?.name == shown.who.name
      and (shown.obstacle is none)
        == availability.is_free_and_rested(db, shown.who.id, term_id, days)
  }
    and every id: Text {
      if availability.would_cover(db, id, term.post_id) { list.any(shown => shown.who.id == id) }
    }
}

// Each has the last day that they served, and nobody comes ahead of someone who has gone longer
// without serving.
spec fn is_in_turn(db: State, today: Date, list: [Candidate]) -> Bool {
  every shown in list {
    availability.is_last_day_served(db, shown.who.id, today, shown.last_served)
  }
    and every behind in 0..list.size {
      every ahead in 0..behind {
        if list[ahead].last_served is some(day) {
          list[behind].last_served is some(later) and day <= later
        }
      }
    }
}

// Those who have gone longest without serving come first, to spread the work.
fn candidates(db: State, term_id: Str, term: Term, days: Span, today: Date) -> List<Candidate> {
  claim is_right_list(db, term_id, term, days, result)
  claim is_in_turn(db, today, result)

  found = db.residents_willing(term.post_id).map(id => {
    begun = db.services_by(id).map(row => row.1).filter(service => service.span.first <= today)
    Candidate {
      who: terms.who(db, id),
      obstacle: schedule.obstacle(db, id, term_id, days),
      last_served: last_served(db, id, today),
      has_served_this_post: begun.any(it => db.terms.get(it.term_id)?.post_id == term.post_id),
      has_open_request: has_open_request(db, term_id, id, today),
    }
  })

  found.sorted_by(it => (it.last_served is not none, it.last_served else today, it.who.name[..]))
}

fn last_served(db: State, person_id: Str, today: Date) -> Date? {
  claim availability.is_last_day_served(db, person_id, today, result)

  begun = db.services_by(person_id).map(row => row.1.span).filter(span => span.first <= today)
  latest = try begun.max_by(span => span.last)
  min(latest.last, today)
}

fn has_open_request(db: State, term_id: Str, person_id: Str, today: Date) -> Bool {
  db.open_arrangements(term_id, today).any(it => it.stand_in_id == person_id)
}

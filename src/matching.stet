// Who could serve a term that needs someone, and what the viewer can do about it.
import time { Date }
import server/backend { Now, User }
import ../share/calendar { Span }
import ./access { Viewer }
import ./availability
import ./records { Term }
import ./schedule { Obstacle }
import ./state { State }
import ./terms { Who }
import ./true_ends

// A resident who would cover the post. `runs` are the uncovered days on which they're free and
// rested, and there's an obstacle unless that's all of them.
pub data Candidate {
  who: Who,
  runs: List<Span>,
  obstacle: Obstacle?,
  last_served: Date?,
  has_served_this_post: Bool,
  requests: Requests,
}

// Which of a resident's free days their open requests for a term are for.
pub type Requests = none_open | for_some | for_all

// What the viewer could do about the days that need someone.
pub type Choice = serve_in_person | offer

// Only the holder and the secretary are told the candidates. `runs` and `obstacle` are those of
// whoever would serve by the viewer's `choice`.
pub data Options {
  candidates: List<Candidate>? = none,
  may_ask: Bool = false,
  choice: Choice? = none,
  runs: List<Span> = [],
  obstacle: Obstacle? = none,
}

export query options(user: User, db: State, now: Now, term_id: Text) -> Options {
  // The holder and the secretary get the list whenever an absent holder's term needs someone.
  claim if succeeds {
    db.terms.row(term_id) is some(term)
      and if not schedule.vacancies(db, term_id, term, calendar.today(now)).is_empty()
          and db.roll.row(term.holder_id)?.home != :in_town
          and (db.links.row(user.id) == term.holder_id or access.is_secretary(user)) {
            result.candidates is some(list)
              and is_right_list(db, term_id, term, calendar.today(now), list)
          } else {
            result.candidates is none
          }
  }

  claim if succeeds and result.candidates is some(list) {
    is_in_turn(db, calendar.today(now), list)
  }

  claim succeeds
    == (db.terms.row(term_id) is not none
      and (db.links.row(user.id) is not none or access.is_secretary(user)))

  options_for(db, access.viewer(db, user), term_id, calendar.today(now))
}

pub fn options_for(db: State, viewer: Viewer, term_id: Str, today: Date) -> Options {
  term = access.term(db, term_id)
  vacancies = schedule.vacancies(db, term_id, term, today)
  if vacancies.is_empty() { return Options {} }
  (is_holder, is_away) = (viewer.person_id == term.holder_id, not db.lives_in_town(term.holder_id))

  var found = Options {
    may_ask: is_holder and is_away,
    choice: choice(db, viewer, term_id, term, today),
  }

  if is_away and access.may_see_candidates(viewer, term) {
    found.candidates = candidates(db, term_id, term, today)
  }

  if found.choice is some(chosen) {
    server_id = match chosen {
      :offer => viewer.person_id else panic("only someone on the roll has the choice to offer")
      :serve_in_person => term.holder_id
    }

    found.runs = schedule.free_runs(db, server_id, term_id, term, today)
    found.obstacle = schedule.first_obstacle(db, server_id, term_id, vacancies)
  }

  found
}

// The days that the viewer could offer to stand in for.
pub fn days_to_offer(db: State, viewer: Viewer, term_id: Str, today: Date) -> List<Span> {
  term = access.term(db, term_id)
  if viewer.person_id is some(id) and choice(db, viewer, term_id, term, today) == :offer {
    schedule.free_runs(db, id, term_id, term, today)
  } else {
    []
  }
}

fn choice(db: State, viewer: Viewer, term_id: Str, term: Term, today: Date) -> Choice? {
  if access.may_put_down_in_person(db, viewer, term) { return :serve_in_person }
  if db.lives_in_town(term.holder_id) { return none }
  person_id = try viewer.person_id
  if not db.lives_in_town(person_id) { return none }
  runs = schedule.free_runs(db, person_id, term_id, term, today)
  if requests(db, term_id, person_id, runs, today) is :for_all { none } else { :offer }
}

// It has everyone who would cover the post and nobody else, each with their free days. Just those
// who are free for every uncovered stretch have no obstacle.
spec fn is_right_list(db: State, term_id: Str, term: Term, today: Date, list: [Candidate]) -> Bool {
  every shown in list {
    availability.would_cover(db, shown.who.id, term.post_id)
      and db.roll.row(shown.who.id)?.name == shown.who.name
      and availability.are_free_runs(db, shown.who.id, term_id, term, today, shown.runs)
      and true_ends.has_true_end(db, shown.who.id, shown.obstacle)
      and (shown.obstacle is none) == every days in schedule.vacancies(db, term_id, term, today) {
        availability.is_free_and_rested(db, shown.who.id, term_id, days)
      }
  }
    and every id: Text {
      if availability.would_cover(db, id, term.post_id) { list.any(shown => shown.who.id == id) }
    }
}

// Each has the last day that they served, and nobody comes ahead of someone who has gone longer
// without serving.
spec fn is_in_turn(db: State, today: Date, list: [Candidate]) -> Bool {
  every shown in list {
    availability.is_last_day_served(db, shown.who.id, today, shown.last_served)
  }
    and every behind in 0..list.size {
      every ahead in 0..behind {
        if list[ahead].last_served is some(day) {
          list[behind].last_served is some(later) and day <= later
        }
      }
    }
}

// Those who have gone longest without serving come first, to spread the work.
fn candidates(db: State, term_id: Str, term: Term, today: Date) -> List<Candidate> {
  claim is_right_list(db, term_id, term, today, result)
  claim is_in_turn(db, today, result)

  vacancies = schedule.vacancies(db, term_id, term, today)
  found = db.residents_willing(term.post_id).map(id => {
    begun = db.services_by(id).map(row => row.1).filter(service => service.span.first <= today)
    runs = schedule.free_runs(db, id, term_id, term, today)
    Candidate {
      who: terms.who(db, id),
      obstacle: schedule.first_obstacle(db, id, term_id, vacancies),
      last_served: last_served(db, id, today),
      has_served_this_post: begun.any(it => db.terms.get(it.term_id)?.post_id == term.post_id),
      requests: requests(db, term_id, id, runs, today),
      runs,
    }
  })

  found.sorted_by(it => (it.last_served is not none, it.last_served else today, it.who.name[..]))
}

fn last_served(db: State, person_id: Str, today: Date) -> Date? {
  claim availability.is_last_day_served(db, person_id, today, result)

  begun = db.services_by(person_id).map(row => row.1.span).filter(span => span.first <= today)
  latest = try begun.max_by(span => span.last)
  min(latest.last, today)
}

fn requests(db: State, term_id: Str, person_id: Str, runs: [Span], today: Date) -> Requests {
  open = db.open_arrangements(term_id, today)
    .filter(it => it.stand_in_id == person_id)
    .map(it => it.span)
  if open.is_empty() { return :none_open }
  if runs.all(run => calendar.gaps(run, open).is_empty()) { :for_all } else { :for_some }
}

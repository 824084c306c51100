// Terms as every member sees them: who was named, and who serves.
import json { Json }
import time { Date }
import server/backend { Now, User }
import ../share/calendar { Span }
import ./access
import ./availability
import ./earning
import ./ends
import ./records { Service, Term }
import ./schedule
import ./state { State }
import ./true_ends

pub type Basis = records.Basis
pub type Stage = upcoming | under_way | ended

pub data Who { id: Text, name: Text }

// One person's service in a term.
pub data Stint {
  key id: Text,
  server: Who,
  span: Span,
  basis: Basis,
  rest_runs_through: Date,  // on through any later part that begins during the rest or just after
  is_short_of_rest: Bool,
}

// Pages that are open, and other clients, know the field by this name.
pub Stint is Json { rest_runs_through as "rests_until" }

// How many of a term's days somebody is down for, out of those that count toward its credit.
pub data Tally { served: Int, counted: Int }

// `vacancies` are the stretches, from today on, that still need someone.
pub data Summary {
  key id: Text,
  post: Text,
  holder: Who,
  is_holder_abroad: Bool,
  span: Span,
  stage: Stage,
  stints: List<Stint>,
  vacancies: List<Span>,
  tally: Tally,
  is_credited: Bool,
}

// Whether the days that are covered would earn the credit, and if not, how many more would.
pub type Outlook = enough | short_by(Int) | too_few_left

// `step_back_from` has the services of the viewer's that they may still give up. A term that has
// ended has no outlook.
pub data Overview {
  summary: Summary,
  outlook: Outlook?,
  duties: Text,
  step_back_from: List<Text>,
  may_correct: Bool,
}

// The terms that haven't ended, soonest first.
export query current(user: User, db: State, now: Now) -> List<Summary> {
  _ = access.viewer(db, user)
  not_ended(db, calendar.today(now))
}

pub fn not_ended(db: State, today: Date) -> List<Summary> {
  summaries(db, db.terms.all().to_list().filter(((_, term)) => term.span.last >= today), today)
}

export query one(user: User, db: State, now: Now, id: Text) -> Overview {
  claim if succeeds {
    db.terms.row(id) is some(held) and result.outlook == outlook(db, id, held, calendar.today(now))
  }

  (viewer, today) = (access.viewer(db, user), calendar.today(now))
  term = access.term(db, id)
  Overview {
    summary: summary(db, id, term, today),
    outlook: outlook(db, id, term, today),
    duties: access.post(db, term.post_id).duties,
    step_back_from: db.services_in(id)
      .filter(row => access.step_back_refusal(db, viewer, row.1, today) is none)
      .map(row => row.0),
    may_correct: access.may_correct(db, viewer, id),
  }
}

pub fn summaries(db: State, terms: [(Text, Term)], today: Date) -> List<Summary> {
  terms.map(((id, term)) => summary(db, id, term, today)).sorted_by(it => it.span.first)
}

pub fn summary(db: State, id: Str, term: Term, today: Date) -> Summary {
  // The history shows who was named, and everyone who served.
  claim if succeeds {
    result.id == id
      and result.holder.id == term.holder_id
      and db.roll.row(term.holder_id)?.name == result.holder.name
      and result.span == term.span
      and result.vacancies == schedule.vacancies(db, id, term, today)
      and result.tally == tally(db, id, term)
      and result.is_credited == is_credited(db, id, term, today)
  }

  claim if succeeds {
    every shown in result.stints {
      db.services.row(shown.id) is some(service)
        and service.term_id == id
        and service.server_id == shown.server.id
        and db.roll.row(service.server_id)?.name == shown.server.name
        and service.span == shown.span
        and service.basis == shown.basis
        and true_ends.is_end_of_rest(db, service, shown.rest_runs_through)
    }
  }

  claim if succeeds {
    every service_id: Text {
      if db.services.row(service_id)?.term_id == id {
        result.stints.any(shown => shown.id == service_id)
      }
    }
  }

  stints = db.services_in(id).map(((service_id, service)) => stint(db, service_id, service))
  Summary {
    id,
    post: access.post(db, term.post_id).name,
    holder: who(db, term.holder_id),
    is_holder_abroad: not db.lives_in_town(term.holder_id),
    span: term.span,
    stage: stage(term.span, today),
    stints: stints.sorted_by(it => it.span.first),
    vacancies: schedule.vacancies(db, id, term, today),
    tally: tally(db, id, term),
    is_credited: is_credited(db, id, term, today),
  }
}

// Whether its holder has earned the credit for a term, whoever served it.
pub fn is_credited(db: State, term_id: Str, term: Term, today: Date) -> Bool {
  claim result == earning.has_earned_credit(db, term_id, term, today)

  Tally { served, counted } = tally(db, term_id, term)
  term.span.last < today and 2 * served > counted
}

fn outlook(db: State, term_id: Str, term: Term, today: Date) -> Outlook? {
  spec left = earning.days_left(db, term_id, term, today)
  claim (result is none) == (term.span.last < today)
  claim match result {
    none => true
    some(:enough) => earning.would_earn_with(db, term_id, term, 0)
    some(:short_by(more)) => 0 < more <= left
      and earning.would_earn_with(db, term_id, term, more)
      and not earning.would_earn_with(db, term_id, term, more - 1)
    some(:too_few_left) => not earning.would_earn_with(db, term_id, term, left)
  }

  if term.span.last < today { return none }
  Tally { served, counted } = tally(db, term_id, term)
  needed = counted / 2 + 1 - served
  if needed <= 0 { return :enough }
  uncovered = calendar.days_covered(term.span, schedule.vacancies(db, term_id, term, today))
  if needed <= uncovered { :short_by(needed) } else { :too_few_left }
}

fn tally(db: State, term_id: Str, term: Term) -> Tally {
  claim result.served == earning.days_served(db, term_id, term)
  claim result.counted == earning.days_counted(db, term_id, term)

  // Before the start day, somebody may have been serving whom the app never heard of.
  known = if db.start_day() is some(start) and term.span.has(start) {
    Span { first: start, last: term.span.last }
  } else {
    term.span
  }

  served = db.services_in(term_id).map(row => row.1.span)
  prove every day: Date {
    served.any(span => span.has(day)) == availability.is_served_on(db, term_id, day)
  }

  Tally {
    served: calendar.days_covered(term.span, served),
    counted: calendar.days_covered(term.span, served + [known]),
  }
}

pub fn stint(db: State, id: Str, service: Service) -> Stint {
  Stint {
    id,
    server: who(db, service.server_id),
    span: service.span,
    basis: service.basis,
    rest_runs_through: ends.rest_runs_through(db, service),
    is_short_of_rest: schedule.is_short_of_rest(db, service),
  }
}

fn stage(span: Span, today: Date) -> Stage {
  if today < span.first { :upcoming } else if today <= span.last { :under_way } else { :ended }
}

pub fn who(db: State, id: Str) -> Who { Who { id, name: db.name_of(id) } }

// What the first screen has for each person.
import time { Date }
import server/backend { Now, User }
import ../share/calendar { Span }
import ../share/turns { is_my_turn }
import ./access { Viewer }
import ./arrangements { Card }
import ./history { Member }
import ./matching
import ./state { State }
import ./terms { Summary }

// One of the viewer's terms that needs someone, and how many willing residents are free and rested
// for all of those days, or just for some.
pub data OwnVacancy { term: Summary, free_count: Int, partly_free_count: Int }

// Someone else's term, and the days of it that the viewer could serve.
pub data Opening { term: Summary, runs: List<Span> }

// For someone on the roll. `commitments` are the covered terms that they hold or serve.
pub data Personal {
  member: Member,
  vacancies: List<OwnVacancy>,
  commitments: List<Summary>,
  could_cover: List<Opening>,
  has_chosen_posts: Bool,
}

pub type SetUpStep = rest_period | posts | roll | terms

// For the secretary.
pub data Desk {
  still_to_do: List<SetUpStep>,
  uncovered: List<Summary>,
  short_of_rest: List<Summary>,
}

// Only the secretary and a term's holder have it in `stand_in_abroad`.
pub data Agenda {
  my_turn: List<Card>,
  waiting: List<Card>,
  stand_in_abroad: List<Summary>,
  personal: Personal?,
  desk: Desk?,
}

export query mine(user: User, db: State, now: Now) -> Agenda {
  (viewer, today) = (access.viewer(db, user), calendar.today(now))
  agenda_for(db, viewer, open_cards(db, viewer, today), today)
}

fn agenda_for(db: State, viewer: Viewer, cards: [Card], today: Date) -> Agenda {
  current = terms.not_ended(db, today)
  Agenda {
    my_turn: cards.filter(card => is_my_turn(card.steps)),
    waiting: cards.filter(card => card.my_side is not none and not is_my_turn(card.steps)),
    stand_in_abroad: current.filter(term => {
      (viewer.is_secretary or viewer.person_id == term.holder.id)
        and has_stand_in_abroad(db, term, today)
    }),
    personal: viewer.person_id.map(id => personal(db, viewer, id, current, today)),
    desk: if viewer.is_secretary { desk(db, current) } else { none },
  }
}

fn has_stand_in_abroad(db: State, term: Summary, today: Date) -> Bool {
  term.stints.any(stint => {
    stint.server.id != term.holder.id
      and today <= stint.span.last
      and not db.lives_in_town(stint.server.id)
  })
}

fn open_cards(db: State, viewer: Viewer, today: Date) -> List<Card> {
  open = db.arrangements.all().to_list().filter(row => row.1.is_open(today))
  arrangements.cards(db, viewer, open.sorted_by(row => row.1.span.first), today)
}

fn personal(db: State, viewer: Viewer, id: Str, current: [Summary], today: Date) -> Personal {
  Personal {
    member: history.member(db, id, today),
    vacancies: current
      .filter(term => term.holder.id == id and not term.vacancies.is_empty())
      .map(term => own_vacancy(db, viewer, term, today)),
    commitments: current.filter(term => {
      if term.holder.id == id {
        term.vacancies.is_empty()
      } else {
        term.stints.any(it => it.server.id == id)
      }
    }),
    could_cover: current
      .filter(term => not term.vacancies.is_empty())
      .map(term => Opening { term, runs: matching.days_to_offer(db, viewer, term.id, today) })
      .filter(opening => not opening.runs.is_empty()),
    has_chosen_posts: db.posts.all().keys().any(post_id => db.willing.has((post_id, id))),
  }
}

fn own_vacancy(db: State, viewer: Viewer, term: Summary, today: Date) -> OwnVacancy {
  candidates = matching.options_for(db, viewer, term.id, today).candidates else []
  OwnVacancy {
    term,
    free_count: candidates.count(it => it.obstacle is none),
    partly_free_count: candidates.count(it => it.obstacle is not none and not it.runs.is_empty()),
  }
}

fn desk(db: State, current: [Summary]) -> Desk {
  Desk {
    still_to_do: SetUpStep.all.filter(step => match step {
      :rest_period => db.town is none
      :posts => db.posts.size() == 0
      :roll => db.roll.size() == 0
      :terms => db.terms.size() == 0
    }),
    uncovered: current.filter(term => not term.vacancies.is_empty()),
    short_of_rest: current.filter(term => term.stints.any(stint => stint.is_short_of_rest)),
  }
}

// Arrangements as their two sides and the secretary see them. Nobody else sees one at all.
import json { Json }
import time { Date }
import server/backend { Now, User }
import ../share/calendar { Span }
import ../share/turns { Step }
import ./access { Viewer }
import ./contacts
import ./ends
import ./records { Arrangement }
import ./schedule
import ./state { State }
import ./terms { Who }

pub type Ending = records.Ending
pub type Obstacle = schedule.Obstacle
pub type Side = records.Side

pub type Status =
  | awaits_holder
  | awaits_stand_in
  | awaits_secretary
  | approved
  | lapsed  // Its days passed before all three had agreed.
  | ended(Ending)

// An arrangement's status now, which is what someone's decision to back out depends on.
pub data CurrentStatus { id: Text, status: Status }

pub fn CurrentStatus.new(id: Str, arrangement: Arrangement, today: Date) -> CurrentStatus {
  CurrentStatus { id, status: status(arrangement, today) }
}

fn status(arrangement: Arrangement, today: Date) -> Status {
  if arrangement.ending is some(ending) { return :ended(ending) }
  if arrangement.approval is not none { return :approved }
  if arrangement.span.last < today { return :lapsed }
  if arrangement.holder_yes is none { return :awaits_holder }
  if arrangement.stand_in_yes is none { :awaits_stand_in } else { :awaits_secretary }
}

pub data Card {
  current: CurrentStatus,
  term_id: Text,
  post: Text,
  span: Span,
  service: Span?,  // which begins later after a late approval, and ends sooner if it's cut short
  holder: Who,
  stand_in: Who,
  holder_contact: contacts.Details = contacts.Details {},
  stand_in_contact: contacts.Details = contacts.Details {},
  holder_agreed: Date?,
  stand_in_agreed: Date?,
  approved: Date?,
  approver: Text?,
  rest_after_last_part: Date?,  // if the stand-in serves it all, and the town has a rest
  message: Text,
  reason: Text,
  obstacle: Obstacle?,  // what has come up, since it was proposed, to keep the stand-in from it
  my_side: Side?,
  steps: List<Step>,
}

// Pages that are open, and other clients, know these fields by these names.
pub Card is Json {
  rest_after_last_part as "rests_until"
  current as "standing"
}

// The viewer's arrangements for a term, newest first.
export query for_term(user: User, db: State, now: Now, term_id: Text) -> List<Card> {
  cards(db, access.viewer(db, user), db.arrangements_for(term_id).reversed(), calendar.today(now))
}

// Leaves out those that the viewer may not see. The contact details are added in a pass of their
// own, which lets privacy.stet prove that nothing else depends on them.
pub fn cards(db: State, viewer: Viewer, rows: [(Text, Arrangement)], today: Date) -> List<Card> {
  bare_cards(db, viewer, rows, today).map(bare => with_contacts(db, viewer, bare, today))
}

fn bare_cards(db: State, viewer: Viewer, rows: [(Text, Arrangement)], today: Date) -> List<Card> {
  access.visible(db, viewer, rows)
    .map(((id, arrangement)) => card(db, viewer, id, arrangement, today))
}

fn with_contacts(db: State, viewer: Viewer, bare: Card, today: Date) -> Card {
  id = bare.current.id
  Card {
    ..bare,
    holder_contact: contacts.Details(access.contact_of_side(db, viewer, id, :holder, today)),
    stand_in_contact: contacts.Details(access.contact_of_side(db, viewer, id, :stand_in, today)),
  }
}

fn card(db: State, viewer: Viewer, id: Str, arrangement: Arrangement, today: Date) -> Card {
  // Even if `visible` let one through, an outsider would get no card.
  claim if succeeds {
    db.arrangements.row(id) is some(saved) and access.is_party(db, viewer, saved)
  }

  term = access.term(db, arrangement.term_id)
  notes = access.notes(db, viewer, id)
  Card {
    current: CurrentStatus(id, arrangement, today),
    term_id: arrangement.term_id,
    post: access.post(db, term.post_id).name,
    span: arrangement.span,
    service: db.services.get(id)?.span,
    holder: terms.who(db, term.holder_id),
    stand_in: terms.who(db, arrangement.stand_in_id),
    holder_agreed: arrangement.holder_yes.map(yes => calendar.today(yes.at)),
    stand_in_agreed: arrangement.stand_in_yes.map(yes => calendar.today(yes.at)),
    approved: arrangement.approval.map(yes => calendar.today(yes.at)),
    approver: arrangement.approval.map(yes => db.signer_name(yes)),
    rest_after_last_part: ends.rest_after_last_part(db, arrangement),
    message: notes.message,
    reason: notes.reason,
    obstacle: obstacle(db, arrangement, today),
    my_side: access.side_of(db, viewer.person_id, arrangement),
    steps: steps(db, viewer, id, arrangement, today),
  }
}

fn obstacle(db: State, arrangement: Arrangement, today: Date) -> Obstacle? {
  if not arrangement.is_pending() { return none }
  days = try arrangement.span.from(today)
  if not db.lives_in_town(arrangement.stand_in_id) { return :abroad }
  schedule.obstacle(db, arrangement.stand_in_id, arrangement.term_id, days)
}

fn steps(db: State, viewer: Viewer, id: Str, arrangement: Arrangement, today: Date) -> List<Step> {
  side = access.side_of(db, viewer.person_id, arrangement)
  is_to_come = db.services.get(id) is some(service) and today < service.span.first
  match (status(arrangement, today), side) {
    (:awaits_holder, some(:holder)) | (:awaits_stand_in, some(:stand_in)) => [:agree, :back_out]
    (:awaits_holder | :awaits_stand_in | :awaits_secretary, some(_)) => [:back_out]
    (:approved, some(_)) if is_to_come => [:back_out]
    (:awaits_secretary, none) => [:approve, :refuse]
    (:awaits_holder | :awaits_stand_in, none) => [:refuse]
    else => []
  }
}

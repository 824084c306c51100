// The people and the town that scenes begin with, and the steps that they take. screens.tests has
// the helpers for the page. A scene starts on Monday 2027-03-01.
import calls { Edit, ExportCall, Seen }
import time { Date }
import server/scenarios { Checkpoint, TestClient, wait }
import ../share/calendar { Span, day, span, whole_year }
import ../share/warning
import ./account { joined, signed_in }
import ./arrangements { Card, Status }
import ./arranging
import ./contacts
import ./corrections
import ./history { Member }
import ./in_person
import ./links
import ./naming
import ./people { id_of, invited }
import ./posts
import ./records { Home }
import ./roles { Role }
import ./roll
import ./terms { Summary }
import ./town

// `id` is their id on the roll.
pub type Actor { pub client: TestClient, pub id: Text, pub account_id: Text }

// Ana lives abroad. Beto and Cira live in town, as does Rosa, the secretary. The rest period is 12
// months, and the one post is Topil.
pub type Cast { pub rosa: Actor, pub ana: Actor, pub beto: Actor, pub cira: Actor, pub topil: Text }

pub fn Cast.new() -> Cast {
  rosa = actor("Rosa", :in_town, :secretary)
  set_rest(rosa, 12)
  Cast {
    ana: actor("Ana", :abroad),
    beto: actor("Beto", :in_town),
    cira: actor("Cira", :in_town),
    topil: add_post(rosa, "Topil"),
    rosa,
  }
}

// Ana holds Topil for 2028, which Beto, Cira and Dani would cover. Returns the cast, Dani and the
// term's id.
pub fn anas_term() -> (Cast, Actor, Text) {
  (cast, dani) = (Cast(), actor("Dani", :in_town))
  for resident in [copy cast.beto, copy cast.cira, copy dani] { would_cover(resident, cast.topil) }
  term = name_for(cast.rosa, cast.ana, cast.topil, 2028)
  (cast, dani, term)
}

pub fn in_2028(first: Str, last: Str) -> Span { span("2028-{first}", "2028-{last}") }

// Beto rests through January, and Cira has promised a term that she has to rest for from July on.
pub fn leave_two_partly_free(cast: Cast) {
  _ = copy_from_book(cast.rosa, cast.beto, cast.beto, cast.topil, span("2026-02-01", "2027-01-31"))
  _ = name_during(cast.rosa, cast.cira, cast.topil, span("2029-07-01", "2030-06-30"))
}

// Lets time pass until this day. A session lasts 30 days, so everyone signs in again.
pub fn Cast.wait_until(edit self, date: Str) {
  wait(24h * time.days_between(calendar.today(Clock.now()), day(date)), jumps: 1)
  @rosa.client = signed_in("Rosa")
  @ana.client = signed_in("Ana")
  @beto.client = signed_in("Beto")
  @cira.client = signed_in("Cira")
}

pub fn actor(name: Str, home: Home, role: Role = :member) -> Actor {
  (client, account_id) = invited(name, role)
  id = client.send(Server.account.me()).person_id else panic("an invitation links the account")
  someone = Actor { client, id, account_id }
  move_home(someone, home)
  someone
}

// The admin isn't on the roll.
pub fn the_admin() -> Actor { Actor { client: signed_in("admin"), id: "", account_id: "" } }

// Unlinks their account, and gives their place on the roll to a new one.
pub fn replace_account(secretary: Actor, someone: Actor, name: Str) -> Actor {
  (client, account_id) = (joined(name), id_of(secretary.client, name))
  secretary.client.send(Server.links.unlink(someone.account_id))
  secretary.client.send(Server.links.let_in(account_id, someone.id))
  Actor { client, id: someone.id, account_id }
}

pub fn move_home(someone: Actor, home: Home) {
  admin = signed_in("admin")
  entry = admin.send(Server.history.of_person(someone.id)).member.entry
  was = roll.Details { name: entry.name, home: entry.home }
  _ = admin.send(Server.roll.update(someone.id, Edit.of(was, roll.Details { ..was, home })))
}

pub fn Actor.renames(self, someone: Actor, name: Str) {
  entry = @client.send(Server.history.of_person(someone.id)).member.entry
  was = roll.Details { name: entry.name, home: entry.home }
  _ = @client.send(Server.roll.update(someone.id, Edit.of(was, roll.Details { ..was, name })))
}

pub fn Actor.renames_post(self, post_id: Str, name: Str) {
  was = copy @client.send(Server.posts.list()).filter(it => it.post.id == post_id)[0].post.details
  _ = @client.send(Server.posts.update(post_id, Edit.of(was, posts.Details { ..was, name })))
}

pub fn set_rest(secretary: Actor, rest_months: Int) {
  was = secretary.client.send(Server.town.decisions())
  chosen = town.Decisions { name: "Yalina", rest_months }
  _ = secretary.client.send(Server.town.save(Edit.of(was, some(chosen))))
}

pub fn add_post(secretary: Actor, name: Str) -> Text {
  secretary.client.send(Server.posts.add(posts.Details { name, duties: "" }))
}

pub fn would_cover(resident: Actor, post_id: Str) {
  resident.client.send(Server.posts.set_willing(post_id, true))
}

pub fn save_phone(someone: Actor, phone: Str) {
  _ = someone.client.send(
    Server.contacts.save(Edit.of(contacts.Details {}, contacts.Details { phone }))
  )
}

// Names someone to a post for a calendar year, and returns the term's id.
pub fn name_for(secretary: Actor, holder: Actor, post_id: Str, year: Int) -> Text {
  name_during(secretary, holder, post_id, whole_year(year))
}

pub fn name_during(secretary: Actor, holder: Actor, post_id: Str, span: Span) -> Text {
  named = naming.Naming { post_id, holder_id: holder.id, first: span.first, last: span.last }
  secretary.client.send(Server.naming.name_holder(named))
}

pub fn copy_from_book(
  secretary: Actor,
  holder: Actor,
  server: Actor,
  post_id: Str,
  span: Span,
) -> Text {
  named = naming.Naming { post_id, holder_id: holder.id, first: span.first, last: span.last }
  secretary.client.send(Server.naming.copy_from_book(named, Text(server.id)))
}

// Their own line on the roll, with their standing and their credits.
pub fn Actor.member(self) -> Member { @client.send(Server.history.of_person(@id)).member }

pub fn Actor.term(self, term_id: Str) -> Summary { @client.send(Server.terms.one(term_id)).summary }

// The first stretch that this term needs someone for, or else all of its days.
pub fn Actor.days(self, term_id: Str) -> Span {
  term = @term(term_id)
  term.vacancies.first() else term.span
}

// These two return the arrangement's id.
pub fn Actor.asks(
  self,
  resident: Actor,
  term_id: Str,
  message: Str = "",
  part: Span? = none,
) -> Text {
  @client.send(Server.arranging.ask(term_id, resident.id, part else @days(term_id), message))
}

pub fn Actor.offers(self, term_id: Str, part: Span? = none) -> Text {
  @client.send(Server.arranging.offer(term_id, part else @days(term_id), ""))
}

pub fn Actor.serves(self, term_id: Str, part: Span) {
  @client.send(Server.in_person.serve(term_id, part))
}

pub fn Actor.agrees(self, id: Str) { @client.send(Server.arranging.agree(id)) }
pub fn Actor.approves(self, id: Str) { @client.send(Server.arranging.approve(id)) }

pub fn Actor.card(self, term_id: Str, id: Str) -> Card {
  cards = @client.send(Server.arrangements.for_term(term_id))
  copy (cards.first_where(card => card.current.id == id) else panic("they can't see it"))
}

pub fn Actor.status_of(self, term_id: Str, id: Str) -> Status { @card(term_id, id).current.status }

pub fn Actor.backs_out(self, term_id: Str, id: Str) {
  @client.send(Server.arranging.back_out(Seen.of(@card(term_id, id).current), ""))
}

// Sends a correction, and goes on if it's warned of. Returns the days in the warning, or else 0.
pub fn Actor.insists(self, correction: fn(Int) -> ExportCall<()>) -> Int {
  @client.send(correction(0)) catch e {
    days = warning.days_in(e) else fail e
    @client.send(correction(days))
    return days
  }

  0
}

// Ends the term's first service on this day.
pub fn Actor.cuts_short(self, term_id: Str, last: Date) {
  seen = Seen.of(@term(term_id).stints[0])
  _ = @insists(days => Server.corrections.cut_short(seen, last, "They left.", warned_of: days))
}

// The call that moves a term's last day, from a screen that this person opens now.
pub fn Actor.moving(self, term_id: Str, last: Date, warned_of: Int = 0) -> ExportCall<()> {
  seen = Seen.of(corrections.Handover { term_id, last: @term(term_id).span.last })
  Server.corrections.move_last_day(seen, last, "The fiesta was put off", warned_of: warned_of)
}

pub fn Actor.moves(self, term_id: Str, last: Date) { @client.send(@moving(term_id, last)) }

// The resident offers and the holder agrees. Returns the arrangement's id.
pub fn both_agree(holder: Actor, resident: Actor, term_id: Str, part: Span? = none) -> Text {
  id = resident.offers(term_id, part: part)
  holder.agrees(id)
  id
}

pub fn Actor.servers_of(self, term_id: Str) -> List<Text> {
  @term(term_id).stints.map(stint => stint.server.name)
}

// Who has been mailed since then, once for each mail.
pub fn mailed(since: Checkpoint) -> List<Text> {
  wait(30s)
  ["admin", "ana", "beto", "cira", "dani", "efren", "rosa"].flat_map(name => {
    since.outgoing_calls("MAIL {name}@example.com").map(_ => Text(name))
  })
}

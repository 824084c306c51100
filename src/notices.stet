// Emails that tell people when a term needs them. Few will open the app unless they're told to.
// A notice names only the post, since a mailbox may be shared.
import json { Json }
import smtp
import server/backend { Tx }
import server/jobs
import server/mail
import ../share/calendar
import ./access
import ./mail_settings { Mailer }
import ./records { Arrangement }
import ./roles { Role }
import ./state { database, State }

// The server doesn't know which language someone reads, so each notice is in both.
pub table Event | spanish: Str                                   | english: Str {
  named         | "Te nombraron para un cargo"                   | "You have been named to a post"
  put_down      | "Te anotaron para servir en persona"           | "You have been put down to serve in person"
  homecoming    | "Un titular del extranjero servirá en persona" | "A holder abroad will serve in person"
  copied        | "Se copió del libro un periodo tuyo"           | "A term of yours has been copied from the book"
  proposed      | "Una suplencia espera tu respuesta"            | "An arrangement is waiting for your answer"
  agreed        | "Una suplencia espera tu aprobación"           | "An arrangement is waiting for your approval"
  accepted      | "Aceptaron tu propuesta de suplencia"          | "Your proposal has been accepted"
  approved      | "Tu suplencia fue aprobada"                    | "Your arrangement has been approved"
  ended         | "Tu suplencia no sigue adelante"               | "Your arrangement isn't going ahead"
  unlinked      | "Tu cuenta se desvinculó del padrón"           | "Your account has been unlinked from the town's roll"
  corrected     | "Se corrigió un periodo tuyo"                  | "A term of yours has been corrected"
  moved         | "Se pospuso el último día de un periodo tuyo"  | "The last day of a term of yours has been put off"
}

// One that's about the account itself has no post or term.
data Notice { account_id: Text, event: Event, post: Text?, term_id: Text? }

Notice is Json { is_saved = true }

data Notices {}

Notices is jobs.Queue {
  name = "notices"
  Value = Notice
}

// Tells someone on the roll, if they have an account and didn't make this change themselves.
pub fn tell(db: State, edit tx: Tx, person_id: Str, event: Event, term_id: Str) {
  if db.account_of(person_id) is some(account_id) { add(db, edit tx, account_id, event, term_id) }
}

pub fn tell_sides(db: State, edit tx: Tx, arrangement: Arrangement, event: Event) {
  term = db.terms.get(arrangement.term_id) else return
  tell(db, edit tx, term.holder_id, event, arrangement.term_id)
  tell(db, edit tx, arrangement.stand_in_id, event, arrangement.term_id)
}

// Tells the residents whose requests for a term are about to end without an answer.
pub fn tell_requests_end(db: State, edit tx: Tx, term_id: Str) {
  for request in db.open_arrangements(term_id, calendar.today(tx.now)) {
    tell(db, edit tx, request.stand_in_id, :ended, term_id)
  }
}

// Tells each secretary and admin who could approve it.
pub fn tell_approvers(db: State, edit tx: Tx, arrangement: Arrangement) {
  for member in tx.members.list().items {
    is_a_side = access.side_of(db, db.links.get(member.id), arrangement) is not none
    if member.role >= Role.secretary.rank() and not is_a_side {
      add(db, edit tx, member.id, :agreed, arrangement.term_id)
    }
  }
}

pub fn tell_secretaries(db: State, edit tx: Tx, event: Event, term_id: Str) {
  for member in tx.members.list().items {
    if member.role >= Role.secretary.rank() { add(db, edit tx, member.id, event, term_id) }
  }
}

pub fn tell_unlinked(edit tx: Tx, account_id: Str) {
  Notices {}.add(edit tx, account_id, Notice {
    account_id,
    event: :unlinked,
    post: none,
    term_id: none,
  })
}

fn add(db: State, edit tx: Tx, account_id: Str, event: Event, term_id: Str) {
  if account_id == tx.user_id { return }
  post = access.post(db, access.term(db, term_id).post_id).name
  Notices {}.add(edit tx, account_id, Notice { account_id, event, post, term_id })
}

// Sends them until the server stops. account_mail.stet logs what's wrong with the settings.
pub fn send_all() {
  (mailer, site_url) = (mail_settings.mailer(), mail_settings.site_url()) catch _ { return }
  Notices {}.run_calls(
    database,
    :one_peer,
    job => send(mailer, site_url, job.value, job.idempotency_key),
  )
}

fn send(mailer: Mailer, site_url: Href, notice: Notice, key: Str) {
  member = database.members().get(notice.account_id) else return
  if member.disabled and notice.event is not :unlinked { return }
  address = smtp.Address.parse_international(member.name) else return
  link: Href = match notice.term_id {
    some(id) if database.state().terms.has(id) => "{site_url}/terms/{id}"
    some(_) => "{site_url}/history"
    none => "{site_url}/"
  }

  about: Text = if notice.post is some(post) { ": {post}" } else { "" }
  message = smtp.Mail {
    sender: smtp.Mailbox { name: "", address: mailer.sender },
    to: [smtp.Mailbox { name: "", address }],
    subject: "{notice.event.spanish} / {notice.event.english}",
    text: "{notice.event.spanish}{about}.\n{notice.event.english}{about}.\n\n{link}\n",
  }

  jobs.require_sent(mail.try_send_smtp(mailer.relay, key, message))
}

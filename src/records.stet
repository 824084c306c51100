// The rows that the server saves. A form shows the message that follows each `where`.
import text_search
import time { Date }
import unicode
import ../share/calendar { Span }

pub type Name = Text
  where not it.is_blank() and it.char_count() <= 100, "Enter a name of up to 100 characters."

// Accents, capitals, extra spaces and characters that can't be seen don't make a name another one.
pub fn is_same_name(a: Str, b: Str) -> Bool { name_key(a) == name_key(b) }

fn name_key(name: Str) -> Text {
  var visible = ""
  for c in name.chars {
    if not unicode.is_default_ignorable(c) { visible.push_char(c) }
  }

  text_search.fold(visible).words().list().join(" ")
}

expect is_same_name("José Luna", " JOSE  luna") and not is_same_name("José Luna", "José Lunas")

pub type RestMonths = Int where 0 <= it <= 240, "Enter a number of months from 0 to 240."

// What the assembly has decided. Nobody can be named until the secretary has entered it.
// `start_day` is when that was first done. An older release saved none.
pub data Town { name: Name, rest_months: RestMonths, start_day: Date? = none }

pub type Home = in_town | abroad

// A member of the town, who may not have an account.
pub data Person { name: Name, home: Home }

pub type Duties = Text where it.char_count() <= 1_000, "Keep the duties to 1,000 characters."
pub type TermMonths = Int where 1 <= it <= 120, "Enter a number of months from 1 to 120."

// `months` is how long a term usually lasts. It only suggests a term's last day.
pub data Post { name: Name, duties: Duties, months: TermMonths }

// The assembly has named the holder to a post for these days. The holder gets the credit.
pub data Term { post_id: Text, holder_id: Text, span: Span }

// Why someone is serving a term.
pub type Basis =
  | in_person
  | agreed     // by the arrangement that has the same id as the service
  | from_book  // The term had ended when the secretary copied it from the town's book.

// Days of a term that one person serves, or has promised to. The rest that follows is theirs.
pub data Service { term_id: Text, server_id: Text, span: Span, basis: Basis }

// One party's agreement. It has their name as it was then, since an account can pass to someone
// else. An older release saved none.
pub data Signature { account_id: Text, at: Moment, name: Text? = none }

// Who or what ended an arrangement.
pub type Ending =
  | by_holder
  | by_stand_in
  | by_secretary
  | superseded  // Some of its days were covered in another way.
  | unlinked    // Before it was approved, an account that had agreed to it was unlinked.
  | not_free    // Its stand-in was put down for another term, and couldn't serve both.

// A proposal that someone stand in for a term's holder, and who has agreed to it so far.
pub data Arrangement {
  term_id: Text,
  stand_in_id: Text,
  span: Span,
  holder_yes: Signature? = none,
  stand_in_yes: Signature? = none,
  approval: Signature? = none,
  ending: Ending? = none,
}

// Whether it has three agreements, from three accounts, and none has been taken back.
pub fn Arrangement.counts(self) -> Bool {
  (some(holder), some(stand_in), some(secretary)) =
    (@holder_yes, @stand_in_yes, @approval) else return false

  @ending is none
    and holder.account_id != stand_in.account_id
    and secretary.account_id != holder.account_id
    and secretary.account_id != stand_in.account_id
}

// Whether it's still waiting for someone's answer.
pub fn Arrangement.is_pending(self) -> Bool { @approval is none and @ending is none }

// Whether it's waiting for an answer, and its days haven't passed.
pub fn Arrangement.is_open(self, today: Date) -> Bool { @is_pending() and today <= @span.last }

pub type Side = holder | stand_in

pub fn Arrangement.signature_of(self, side: Side) -> Signature? {
  if side is :holder { @holder_yes } else { @stand_in_yes }
}

// To propose is to agree, so this is when the first side did.
pub fn Arrangement.proposed_at(self) -> Moment? {
  [@holder_yes?.at, @stand_in_yes?.at].filter_map(at => at).min()
}

// Whether the holder or the stand-in agreed from this account.
pub fn Arrangement.has_yes_from(self, account_id: Str) -> Bool {
  @holder_yes?.account_id == account_id or @stand_in_yes?.account_id == account_id
}

pub fn Arrangement.has_both_sides(self) -> Bool {
  @holder_yes is not none and @stand_in_yes is not none
}

pub type Message = Text where it.char_count() <= 1_000, "Keep it to 1,000 characters."

// What was written with a proposal, which may say what is to be paid, and why it was ended.
pub data Notes { message: Message, reason: Message = "" }

pub type Phone = Text where it.char_count() <= 40, "Keep the number to 40 characters."
pub type Place = Text where it.char_count() <= 100, "Keep the place to 100 characters."

// Where a migrant lives can put them at risk, so this is kept apart from the roll.
pub data Contact { phone: Phone, place: Place }

pub type Reason = Text
  where not it.is_blank() and it.char_count() <= 1_000, "Give a reason, in up to 1,000 characters."

// What a correction did to its term.
pub type CorrectionKind =
  | term_struck
  | service_struck(server: Text)  // It was the whole term, or else an older release saved this.
  | cut_short(server: Text, last: Date)
  | part_struck(server: Text, days: Span)  // Its server may have other parts, so this says which.
  | moved(from: Date, to: Date)            // the term's old last day and its new one

// A correction has names and not ids, so that it still reads well once its term has gone.
pub data Correction {
  post: Text,
  holder: Text,
  span: Span,
  change: CorrectionKind,
  reason: Reason,
  signature: Signature,
}

// What an amendment did. Each has the names as they were then, and never an email address.
pub type AmendmentKind =
  | unlinked(person: Text)
  | person_renamed(from: Text, to: Text)
  | post_renamed(from: Text, to: Text)

// A public record about an account or a name, where a correction is about a term. It's listed among
// the corrections, but needs no reason.
pub data Amendment { what: AmendmentKind, signature: Signature }

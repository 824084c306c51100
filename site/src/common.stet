// The small views and the words that several screens use.
import avatar { Avatar }
import icons { Icon }
import locale
import messages
import time { Date }
import widgets/dialog
import ../../share/calendar { Span }
import ../../src/contacts
import ../../src/roll { Home }
import ./layout { Field }

table Say              | text: Literal? {
  cancel               | `Cancel`
  first                | `First day`
  last                 | `Last day`
  free_for(days: Text) | `Free for {days}`
  in_town              | `Lives in town`
  abroad               | `Lives abroad`
  start_day(day: Date) | `The town''s start day is {day, date, long}.`
}

Say is translated

// A screen's title. Its children are the buttons beside it.
pub view Heading(title: Str, lead: Str = "", children: view()) {
  <title>{title}</title>
  <header>
    <hgroup>
      <h1>{title}</h1>
      if not lead.is_empty() { <p>{lead}</p> }
    </hgroup>
    children()
  </header>
}

// A dialog around a form.
pub view FormDialog(title: Str, on.close, children: view()) {
  <dialog.AlertDialog aria-label={title} class="form-dialog" on.close={on.close()}>
    <h2>{title}</h2>
    children()
  </dialog.AlertDialog>
}

pub view FormButtons(accept: Str, on.cancel) {
  <footer>
    <button type="button" on.click={on.cancel()}>{say(:cancel)}</button>
    <button class="primary">{accept}</button>
  </footer>
}

pub view MessageField(label: Str, ...textarea) {
  <div><label>{label} <textarea rows="3" ...></textarea></label></div>
}

// The days of a part, which start as the longest of its server's free `runs`. They don't follow
// those, so that someone else's step can't change what a person is about to agree to.
pub view PartFields(runs: [Span]) {
  var first = calendar.longest(runs)?.first
  var last = calendar.longest(runs)?.last

  if not runs.is_empty() { <p class="muted">{free_text(runs)}</p> }
  <div class="pair">
    <Field label={say(:first)} name="first" type="date" value={edit @first} required/>
    <Field label={say(:last)} name="last" type="date" value={edit @last} required/>
  </div>
}

pub view PersonLink(id: Str, name: Str) {
  <a class="person" href="/roll/{id}">
    <Avatar name={name} aria-hidden="true"/><span class="name">{name}</span>
  </a>
}

pub fn home_text(home: Home) -> Text {
  match home {
    :in_town => say(:in_town)
    :abroad => say(:abroad)
  }
}

pub view HomeLabel(home: Home) {
  <span class="with-icon">
    <Icon name={if home is :abroad { icons.plane } else { icons.house }}/>
    {home_text(home)}
  </span>
}

pub fn span_text(span: Span) -> Text { "{locale.date(span.first)} – {locale.date(span.last)}" }

// A date may have a comma of its own, so a longer list has semicolons.
pub fn spans_text(spans: [Span]) -> Text {
  texts = spans.map(span_text)
  if texts.size <= 2 { locale.list(texts) } else { texts.join("; ") }
}

pub fn free_text(runs: [Span]) -> Text { say(:free_for(spans_text(runs))) }

pub fn start_day_text(day: Date) -> Text { say(:start_day(day)) }

pub view ContactLine(contact: contacts.Details) {
  if not contact.phone.is_blank() or not contact.place.is_blank() {
    <div class="contact">
      if not contact.phone.is_blank() {
        <div class="with-icon">
          <Icon name={icons.phone}/><a href="tel:{contact.phone}">{contact.phone}</a>
        </div>
      }
      if not contact.place.is_blank() {
        <div class="with-icon"><Icon name={icons.map_pin}/>{contact.place}</div>
      }
    </div>
  }
}

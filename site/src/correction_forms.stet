// The secretary's forms for correcting a term.
import calls
import messages
import router
import time { Date }
import widgets/dialog
import ../../share/warning
import ../../src/corrections { Handover, Reason }
import ../../src/terms { Stint, Summary }
import ./common { FormButtons, FormDialog, MessageField }
import ./layout { Field }

table Say                    | text: Literal? {
  title                      | `Correct the record`
  is_public                  | `Every member can read a correction, with its reason and your name.`
  cut_short(name: Text)      | `{name} stops early`
  strike_service(name: Text) | `{name} doesn''t serve at all`
  move_last_day              | `Move the last day`
  stays_on(name: Text)       | `{name} stays on through the new last day, and rests after it. Any open requests that this rules out will end.`
  only_agreed(name: Text)    | `{name} stands in for just the days that were agreed, so the added days will need someone.`
  nobody_stays               | `Nobody is down for the last day, so the added days will need someone.`
  new_last_day               | `The new last day`
  ends_on(day: Date)         | `The term now ends on {day, date, medium}. It can''t be moved back afterwards.`
  strike_term                | `Strike out this term`
  last_day                   | `Their last day`
  reason                     | `Reason`
  record                     | `Record the correction`
  takes_away(count: Int)     | `Take away {count, plural, one {# day that has} other {# days that have}} been served?`
  adds(count: Int)           | `Add {count, number} days to this term?`
  no_undo                    | `A correction can''t be undone.`
  go_on                      | `Record it anyway`
}

Say is translated

type Fix = cut_short(Text) | strike_service(Text) | move_last_day | strike_term

pub view Corrections(term: Summary) {
  var fix: Fix? = none

  <section>
    <hgroup><h2>{say(:title)}</h2><p>{say(:is_public)}</p></hgroup>
    <div class="row fixes">
      for stint in term.stints {
        name = label(term, stint)
        <button on.click={@fix = :cut_short(stint.id)}>{say(:cut_short(name))}</button>
        <button on.click={@fix = :strike_service(stint.id)}>{say(:strike_service(name))}</button>
        if @fix == :cut_short(stint.id) { <CutShortDialog stint={stint} on.close={@fix = none}/> }
        if @fix == :strike_service(stint.id) {
          <StrikeServiceDialog stint={stint} name={name} on.close={@fix = none}/>
        }
      }
      if term.stage is not :ended {
        <button on.click={@fix = :move_last_day}>{say(:move_last_day)}</button>
      }
      <button on.click={@fix = :strike_term}>{say(:strike_term)}</button>
    </div>
    if @fix == :move_last_day { <MoveDialog term={term} on.close={@fix = none}/> }
    if @fix == :strike_term {
      <StrikeTermDialog term_id={term.id} on.close={@fix = none}/>
    }
  </section>
}

// Someone's name isn't enough if they serve several parts.
fn label(term: Summary, stint: Stint) -> Text {
  if term.stints.count(it => it.server.id == stint.server.id) == 1 { return stint.server.name }
  "{stint.server.name} ({common.span_text(stint.span)})"
}

// Sends a correction, and asks first if the server says to. The server counts the days, since this
// page may have been open for long. Returns whether it was recorded.
fn confirm_and_send(question: fn(Int) -> Say, send: fn(Int) fails calls.CallError) -> Bool {
  var warned_of = 0
  loop {
    await send(warned_of) catch e {
      warned_of = warning.days_in(e) else fail e
      goes_on = await dialog.confirm(
        say(question(warned_of)),
        detail: say(:no_undo),
        accept: say(:go_on),
        is_destructive: true,
      )
      if goes_on { continue }
      return false
    }

    return true
  }
}

view CutShortDialog(stint: Stint, on.close) {
  live decision = calls.deciding_on(stint)

  fn submit(last: Date, reason: Reason) -> Bool {
    await confirm_and_send(
      days => :takes_away(days),
      days => await Server.corrections.cut_short(@decision.seen, last, reason, warned_of: days),
    )
  }

  <FormDialog title={say(:cut_short(stint.server.name))} on.close={on.close()}>
    <form on.submit={if await submit(form) { on.close() }}>
      <Field
        label={say(:last_day)}
        hint={common.span_text(stint.span)}
        name="last"
        type="date"
        required
      />
      <ReasonAndButtons on.cancel={on.close()}/>
    </form>
  </FormDialog>
}

view StrikeServiceDialog(stint: Stint, name: Text, on.close) {
  live decision = calls.deciding_on(stint)

  fn submit(reason: Reason) -> Bool {
    await confirm_and_send(
      days => :takes_away(days),
      days => await Server.corrections.strike_service(@decision.seen, reason, warned_of: days),
    )
  }

  <FormDialog title={say(:strike_service(name))} on.close={on.close()}>
    <form on.submit={if await submit(form) { on.close() }}>
      <ReasonAndButtons on.cancel={on.close()}/>
    </form>
  </FormDialog>
}

view MoveDialog(term: Summary, on.close) {
  live decision = calls.deciding_on(Handover { term_id: term.id, last: term.span.last })

  fn submit(last: Date, reason: Reason) -> Bool {
    await confirm_and_send(
      days => :adds(days),
      days => await Server.corrections.move_last_day(@decision.seen, last, reason, warned_of: days),
    )
  }

  <FormDialog title={say(:move_last_day)} on.close={on.close()}>
    <p>{say(who_stays(term))}</p>
    <form on.submit={if await submit(form) { on.close() }}>
      <Field
        label={say(:new_last_day)}
        hint={say(:ends_on(term.span.last))}
        name="last"
        type="date"
        required
      />
      <ReasonAndButtons on.cancel={on.close()}/>
    </form>
  </FormDialog>
}

fn who_stays(term: Summary) -> Say {
  stint = term.stints.first_where(it => it.span.last == term.span.last) else return :nobody_stays
  if stint.basis is :in_person {
    :stays_on(stint.server.name)
  } else {
    :only_agreed(stint.server.name)
  }
}

view StrikeTermDialog(term_id: Text, on.close) {
  fn submit(reason: Reason) -> Bool {
    await confirm_and_send(
      days => :takes_away(days),
      days => await Server.corrections.strike_term(term_id, reason, warned_of: days),
    )
  }

  <FormDialog title={say(:strike_term)} on.close={on.close()}>
    <form on.submit={if await submit(form) { router.replace("/terms") }}>
      <ReasonAndButtons on.cancel={on.close()}/>
    </form>
  </FormDialog>
}

view ReasonAndButtons(on.cancel) {
  <MessageField label={say(:reason)} name="reason" required/>
  <FormButtons accept={say(:record)} on.cancel={on.cancel()}/>
}

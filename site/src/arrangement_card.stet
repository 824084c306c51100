// An arrangement: its three agreements, and the buttons for whoever is looking.
import calls
import icons { Icon }
import locale
import messages
import time { Date }
import widgets/toasts
import ../../share/turns { is_my_turn }
import ../../src/arrangements { Card }
import ../../src/arranging
import ./common { ContactLine, FormButtons, FormDialog, MessageField }
import ./obstacles

table Say                             | text: Literal? {
  title(stand_in: Text, holder: Text) | `{stand_in} for {holder}`
  service(days: Text)                 | `Days of service: {days}`
  awaits(name: Text)                  | `Waiting for {name}`
  awaits_you                          | `Waiting for you`
  awaits_secretary                    | `Waiting for the secretary`
  approved                            | `Approved`
  lapsed                              | `Not agreed in time`
  pulled_out(name: Text)              | `{name} said no`
  refused                             | `Ended by the secretary`
  superseded                          | `Some days covered in another way`
  unlinked                            | `Ended when an account was unlinked`
  not_free(name: Text)                | `{name} is no longer free`
  holder                              | `Holder`
  stand_in                            | `Stand-in`
  secretary                           | `Secretary`
  agreed_on(day: Text)                | `Agreed {day}`
  not_yet                             | `Hasn''t agreed`
  reason(words: Text)                 | `Reason: {words}`
  cannot_serve(name: Text, why: Text) | `{name} can''t serve as things stand. {why}.`
  would_rest(name: Text, day: Date)   | `{name} would then rest through {day, date, medium}.`
  agree                               | `Agree`
  approve                             | `Approve`
  decline                             | `Decline`
  withdraw                            | `Withdraw`
  call_off                            | `Call it off`
  refuse                              | `Turn down`
  why                                 | `Why? (optional)`
  you_agreed                          | `You''ve agreed. It counts once the secretary approves.`
  you_approved                        | `The arrangement is approved.`
}

Say is translated

pub view ArrangementCard(card: Card) {
  <article class="card arrangement">
    <div class="row">
      <hgroup>
        <h3>{say(:title(card.stand_in.name, card.holder.name))}</h3>
        <p><a href="/terms/{card.term_id}">{card.post}</a> " · {common.span_text(card.span)}"</p>
        if card.service is some(days) and days != card.span {
          <p class="service-days">{say(:service(common.span_text(days)))}</p>
        }
      </hgroup>
      <StatusBadge card={card}/>
    </div>
    <ol class="seals">
      <Seal role={say(:holder)} name={card.holder.name} day={card.holder_agreed}>
        <ContactLine contact={card.holder_contact}/>
      </Seal>
      <Seal role={say(:stand_in)} name={card.stand_in.name} day={card.stand_in_agreed}>
        <ContactLine contact={card.stand_in_contact}/>
      </Seal>
      <Seal role={say(:secretary)} name={card.approver else "—"} day={card.approved}/>
    </ol>
    if not card.message.is_blank() { <blockquote>{card.message}</blockquote> }
    if not card.reason.is_blank() { <p class="reason">{say(:reason(card.reason))}</p> }
    if card.obstacle is some(obstacle) {
      <p class="alert warning">
        {say(:cannot_serve(card.stand_in.name, obstacles.text(obstacle)))}
      </p>
    }
    if is_my_turn(card.steps) and card.obstacle is none and card.rest_after_last_part is some(day) {
      <p class="with-icon muted">
        <Icon name={icons.moon}/>{say(:would_rest(card.stand_in.name, day))}
      </p>
    }
    if not card.steps.is_empty() { <Steps card={card}/> }
  </article>
}

view StatusBadge(card: Card) {
  <span
    class="badge end"
    class.warning={is_my_turn(card.steps)}
    class.success={card.current.status is :approved}
  >
    {say(if is_my_turn(card.steps) { :awaits_you } else { status_message(card) })}
  </span>
}

fn status_message(card: Card) -> Say {
  match card.current.status {
    :awaits_holder => :awaits(card.holder.name)
    :awaits_stand_in => :awaits(card.stand_in.name)
    :awaits_secretary => :awaits_secretary
    :approved => :approved
    :lapsed => :lapsed
    :ended(:by_holder) => :pulled_out(card.holder.name)
    :ended(:by_stand_in) => :pulled_out(card.stand_in.name)
    :ended(:by_secretary) => :refused
    :ended(:superseded) => :superseded
    :ended(:unlinked) => :unlinked
    :ended(:not_free) => :not_free(card.stand_in.name)
  }
}

view Seal(role: Str, name: Str, day: Date?, children: view()) {
  <li class.signed={day is not none}>
    <span class="seal">
      <Icon name={if day is none { icons.ellipsis } else { icons.check }}/>
    </span>
    <div>
      <small>{role}</small>
      <strong>{name}</strong>
      <small>
        {say(if day is some(signed) { :agreed_on(locale.date(signed)) } else { :not_yet })}
      </small>
      children()
    </div>
  </li>
}

view Steps(card: Card) {
  live id = card.current.id
  live is_blocked = card.obstacle is not none
  var is_ending = false

  <div class="row">
    if card.steps.has(:agree) {
      <button
        class="primary"
        disabled={@is_blocked}
        on.click={
          await Server.arranging.agree(@id)
          toasts.show(say(:you_agreed), kind: :success)
        }
      >
        {say(:agree)}
      </button>
    }
    if card.steps.has(:approve) {
      <button
        class="primary"
        disabled={@is_blocked}
        on.click={
          await Server.arranging.approve(@id)
          toasts.show(say(:you_approved), kind: :success)
        }
      >
        <Icon name={icons.stamp}/>
        {say(:approve)}
      </button>
    }
    <button on.click={@is_ending = true}>{ending_verb(card)}</button>
  </div>
  if @is_ending {
    <EndingDialog card={card} on.close={@is_ending = false}/>
  }
}

fn ending_verb(card: Card) -> Text {
  if card.steps.has(:refuse) { return say(:refuse) }
  if card.steps.has(:agree) { return say(:decline) }
  say(if card.current.status is :approved { :call_off } else { :withdraw })
}

view EndingDialog(card: Card, on.close) {
  live decision = calls.deciding_on(card.current)

  <FormDialog title={say(:title(card.stand_in.name, card.holder.name))} on.close={on.close()}>
    <p>{common.span_text(card.span)}</p>
    // allow(unchecked-edit): the reason starts empty, and replaces nothing.
    <form
      on.submit={
        if card.steps.has(:refuse) {
          await Server.arranging.refuse(card.current.id, form)
        } else {
          await Server.arranging.back_out(@decision.seen, form)
        }

        on.close()
      }
    >
      <MessageField label={say(:why)} name="reason"/>
      <FormButtons accept={ending_verb(card)} on.cancel={on.close()}/>
    </form>
  </FormDialog>
}

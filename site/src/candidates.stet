// The residents who would cover a term, for its holder to choose from.
import avatar { Avatar }
import locale
import messages
import widgets/toasts
import ../../share/calendar { Span }
import ../../src/arranging
import ../../src/matching { Candidate }
import ./obstacles
import ./parts { FormButtons, FormDialog, MessageField, PartFields }

table Say                  | text: Literal? {
  free                     | `Free and rested`
  order                    | `Those who have gone longest without serving come first.`
  nobody_free              | `None of the residents who would cover this post is free and rested. The others can see the term, and may still offer.`
  not_free                 | `Willing, but not free`
  never_served             | `Hasn''t served before`
  last_served(month: Text) | `Last served in {month}`
  knows_post               | `Knows the post`
  already_open             | `Request open`
  ask                      | `Ask`
  ask_name(name: Text)     | `Ask {name}`
  asking_is_agreeing       | `By asking, you agree to their standing in on these days. It counts once they and the secretary agree too.`
  message                  | `A message (optional)`
  send                     | `Send the request`
  sent(name: Text)         | `You''ve asked {name}.`
}

Say is translated

pub view Candidates(term_id: Text, days: Span, candidates: [Candidate], may_ask: Bool) {
  live free = candidates.filter(it => it.obstacle is none)
  live busy = candidates.filter(it => it.obstacle is not none)

  <section class="free">
    <hgroup><h2>{say(:free)}</h2><p>{say(:order)}</p></hgroup>
    if @free.is_empty() { <p class="empty">{say(:nobody_free)}</p> }
    <ul class="list">
      for candidate in @free key candidate.who.id {
        <FreeRow term_id={term_id} days={days} candidate={candidate} may_ask={may_ask}/>
      }
    </ul>
  </section>
  if not @busy.is_empty() {
    <section class="busy">
      <h2>{say(:not_free)}</h2>
      <ul class="list">
        for candidate in @busy key candidate.who.id {
          <li><Description candidate={candidate}/></li>
        }
      </ul>
    </section>
  }
}

view FreeRow(term_id: Text, days: Span, candidate: Candidate, may_ask: Bool) {
  live name = candidate.who.name
  var is_asking = false

  <li>
    <Description candidate={candidate}/>
    if candidate.has_open_request {
      <span class="badge">{say(:already_open)}</span>
    } else if may_ask {
      <button class="primary" aria-label={say(:ask_name(@name))} on.click={@is_asking = true}>
        {say(:ask)}
      </button>
    }
    if @is_asking {
      <AskDialog term_id={term_id} days={days} candidate={candidate} on.close={@is_asking = false}/>
    }
  </li>
}

view Description(candidate: Candidate) {
  <Avatar name={candidate.who.name} aria-hidden="true"/>
  <div>
    <a class="person name" href="/roll/{candidate.who.id}">{candidate.who.name}</a>
    if candidate.has_served_this_post { " " <span class="badge success">{say(:knows_post)}</span> }
    <small>
      match (candidate.obstacle, candidate.last_served) {
        (some(obstacle), _) => "{obstacles.text(obstacle)}"
        (none, some(day)) => "{say(:last_served(locale.date(day, :month_and_year)))}"
        (none, none) => "{say(:never_served)}"
      }
    </small>
  </div>
}

view AskDialog(term_id: Text, days: Span, candidate: Candidate, on.close) {
  <FormDialog title={say(:ask_name(candidate.who.name))} on.close={on.close()}>
    <p>{say(:asking_is_agreeing)}</p>
    <form
      on.submit={
        _ = await Server.arranging.ask(term_id, candidate.who.id, form)
        toasts.show(say(:sent(candidate.who.name)), kind: :success)
        on.close()
      }
    >
      <PartFields suggested={days}/>
      <MessageField label={say(:message)} name="message"/>
      <FormButtons accept={say(:send)} on.cancel={on.close()}/>
    </form>
  </FormDialog>
}

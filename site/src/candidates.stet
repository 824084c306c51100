// The residents who would cover a term, for its holder to choose from.
import avatar { Avatar }
import locale
import messages
import widgets/toasts
import ../../share/calendar
import ../../src/arranging
import ../../src/matching { Candidate }
import ./common { FormButtons, FormDialog, MessageField, PartFields }
import ./obstacles

table Say                  | text: Literal? {
  free                     | `Free and rested for all of the days`
  partly_free              | `Free for some of the days`
  order                    | `Those who have gone longest without serving come first.`
  nobody_free              | `None of the residents who would cover this post is free and rested for all of the days. The others can see the term, and may still offer.`
  not_free                 | `Willing, but not free`
  never_served             | `Hasn''t served before`
  last_served(month: Text) | `Last served in {month}`
  knows_post               | `Knows the post`
  already_open             | `Request open`
  ask                      | `Ask`
  ask_name(name: Text)     | `Ask {name}`
  asking_is_agreeing       | `By asking, you agree to their standing in on these days. It counts once they and the secretary agree too.`
  message                  | `A message (optional)`
  send                     | `Send the request`
  sent(name: Text)         | `You''ve asked {name}.`
}

Say is translated

pub view Candidates(term_id: Text, candidates: [Candidate], may_ask: Bool) {
  live free = candidates.filter(it => it.obstacle is none)
  live partly_free = candidates.filter(it => it.obstacle is not none and not it.runs.is_empty())
  live busy = candidates.filter(it => it.runs.is_empty())

  // The dialog isn't in a row, so it stays open if its resident moves to another group.
  var asking: Candidate? = none

  <section class="free">
    <hgroup><h2>{say(:free)}</h2><p>{say(:order)}</p></hgroup>
    if @free.is_empty() { <p class="empty">{say(:nobody_free)}</p> }
    <Group candidates={@free} may_ask={may_ask} on.ask={@asking = value}/>
  </section>
  if not @partly_free.is_empty() {
    <section class="partly-free">
      <h2>{say(:partly_free)}</h2>
      <Group candidates={@partly_free} may_ask={may_ask} on.ask={@asking = value}/>
    </section>
  }
  if not @busy.is_empty() {
    <section class="busy">
      <h2>{say(:not_free)}</h2>
      <ul class="list">
        for candidate in @busy key candidate.who.id {
          <li><Description candidate={candidate}/></li>
        }
      </ul>
    </section>
  }
  if @asking is some(candidate) {
    <AskDialog term_id={term_id} candidate={candidate} on.close={@asking = none}/>
  }
}

view Group(candidates: [Candidate], may_ask: Bool, on.ask: Candidate) {
  <ul class="list">
    for candidate in candidates key candidate.who.id {
      <li>
        <Description candidate={candidate}/>
        if candidate.requests is not :none_open { <span class="badge">{say(:already_open)}</span> }
        if may_ask and candidate.requests is not :for_all {
          <button
            class="primary"
            aria-label={say(:ask_name(candidate.who.name))}
            on.click={on.ask(candidate)}
          >
            {say(:ask)}
          </button>
        }
      </li>
    }
  </ul>
}

view Description(candidate: Candidate) {
  <Avatar name={candidate.who.name} aria-hidden="true"/>
  <div>
    <a class="person name" href="/roll/{candidate.who.id}">{candidate.who.name}</a>
    if candidate.has_served_this_post { " " <span class="badge success">{say(:knows_post)}</span> }
    if candidate.obstacle is not none and not candidate.runs.is_empty() {
      <small class="free-days">{common.free_text(candidate.runs)}</small>
    }
    <small>
      match (candidate.obstacle, candidate.last_served) {
        (some(obstacle), _) if candidate.runs.is_empty() => "{obstacles.text(obstacle)}"
        (_, some(day)) => "{say(:last_served(locale.date(day, :month_and_year)))}"
        (_, none) => "{say(:never_served)}"
      }
    </small>
  </div>
}

view AskDialog(term_id: Text, candidate: Candidate, on.close) {
  <FormDialog title={say(:ask_name(candidate.who.name))} on.close={on.close()}>
    <p>{say(:asking_is_agreeing)}</p>
    // allow(unchecked-edit): this adds a part, and its days are only suggested.
    <form
      on.submit={
        _ = await Server.arranging.ask(term_id, candidate.who.id, form)
        toasts.show(say(:sent(candidate.who.name)), kind: :success)
        on.close()
      }
    >
      <PartFields runs={candidate.runs}/>
      <MessageField label={say(:message)} name="message"/>
      <FormButtons accept={say(:send)} on.cancel={on.close()}/>
    </form>
  </FormDialog>
}

// The days of a term that need someone, and what the viewer can do about them.
import icons { Icon }
import messages
import ../../share/calendar { Span }
import ../../src/arranging
import ../../src/in_person
import ../../src/matching { Options }
import ../../src/terms { Summary }
import ./common { FormButtons, FormDialog, MessageField, PartFields }
import ./obstacles

table Say                          | text: Literal? {
  needed(days: Text)               | `Someone is needed for {days}.`
  cannot_offer(why: Text)          | `You can''t stand in. {why}.`
  cannot_serve(why: Text)          | `It can''t be served in person. {why}.`
  could_offer(days: Text)          | `You could stand in for {days}.`
  could_serve(days: Text)          | `It could be served in person for {days}.`
  offer                            | `Offer to stand in`
  offering_is_agreeing(name: Text) | `By offering, you agree to serve for {name} on these days, and to rest afterwards. It counts once they and the secretary agree too.`
  message                          | `A message (optional)`
  send                             | `Send the offer`
  serve                            | `Serve in person`
  ask_serve(name: Text)            | `Will {name} serve in person?`
  serving_means                    | `The rest period that follows will be theirs, and any open requests that this rules out will end.`
  step_back                        | `I need a stand-in after all`
  give_up(days: Text)              | `Give up {days}`
}

Say is translated

pub view Vacancy(term: Summary, options: Options) {
  var is_offering = false
  var is_serving = false

  <div class="row notice vacancy">
    <Icon name={icons.calendar_clock}/>
    <p>
      {say(:needed(common.spans_text(term.vacancies)))}
      if options.obstacle is some(obstacle) { " {say(limits(options, obstacles.text(obstacle)))}" }
    </p>
    if not options.runs.is_empty() {
      match options.choice {
        some(:offer) => <button class="primary end" on.click={@is_offering = true}>
          {say(:offer)}
        </button>
        some(:serve_in_person) => <button class="end" on.click={@is_serving = true}>
          {say(:serve)}
        </button>
        none => {}
      }
    }
  </div>
  if @is_offering {
    <OfferDialog term={term} runs={options.runs} on.close={@is_offering = false}/>
  }
  if @is_serving {
    <ServeDialog term={term} runs={options.runs} on.close={@is_serving = false}/>
  }
}

// What to tell someone who can't serve all of the days.
fn limits(options: Options, why: Text) -> Say {
  match (options.choice == :offer, options.runs.is_empty()) {
    (true, true) => :cannot_offer(why)
    (false, true) => :cannot_serve(why)
    (true, false) => :could_offer(common.spans_text(options.runs))
    (false, false) => :could_serve(common.spans_text(options.runs))
  }
}

view OfferDialog(term: Summary, runs: [Span], on.close) {
  <FormDialog title={say(:offer)} on.close={on.close()}>
    <p>{say(:offering_is_agreeing(term.holder.name))}</p>
    // allow(unchecked-edit): this adds a part, and its days are only suggested.
    <form
      on.submit={
        _ = await Server.arranging.offer(term.id, form)
        on.close()
      }
    >
      <PartFields runs={runs}/>
      <MessageField label={say(:message)} name="message"/>
      <FormButtons accept={say(:send)} on.cancel={on.close()}/>
    </form>
  </FormDialog>
}

view ServeDialog(term: Summary, runs: [Span], on.close) {
  <FormDialog title={say(:ask_serve(term.holder.name))} on.close={on.close()}>
    <p>{say(:serving_means)}</p>
    // allow(unchecked-edit): this adds a part, and its days are only suggested.
    <form
      on.submit={
        await Server.in_person.serve(term.id, form)
        on.close()
      }
    >
      <PartFields runs={runs}/>
      <FormButtons accept={say(:serve)} on.cancel={on.close()}/>
    </form>
  </FormDialog>
}

pub view StepBackButtons(term: Summary, service_ids: [Text]) {
  <div class="row step-back">
    for stint in term.stints if service_ids.has(stint.id) {
      <button on.click={await Server.in_person.step_back(stint.id)}>
        {say(
          if stint.span == term.span { :step_back } else { :give_up(common.span_text(stint.span)) }
        )}
      </button>
    }
  </div>
}

// The secretary's forms for correcting a term.
import calls
import messages
import router
import ../../src/corrections
import ../../src/terms { Stint, Summary }
import ./layout { Field }
import ./parts { FormButtons, FormDialog, MessageField }

table Say                    | text: Literal? {
  title                      | `Correct the record`
  is_public                  | `Every member can read a correction, with its reason and your name.`
  cut_short(name: Text)      | `{name} stops early`
  strike_service(name: Text) | `{name} doesn''t serve at all`
  strike_term                | `Strike out this term`
  last_day                   | `Their last day`
  reason                     | `Reason`
  record                     | `Record the correction`
}

Say is translated

type Fix = cut_short(Text) | strike_service(Text) | strike_term

pub view Corrections(term: Summary) {
  var fix: Fix? = none

  <section>
    <hgroup><h2>{say(:title)}</h2><p>{say(:is_public)}</p></hgroup>
    <div class="row fixes">
      for stint in term.stints {
        name = label(term, stint)
        <button on.click={@fix = :cut_short(stint.id)}>{say(:cut_short(name))}</button>
        <button on.click={@fix = :strike_service(stint.id)}>{say(:strike_service(name))}</button>
        if @fix == :cut_short(stint.id) { <CutShortDialog stint={stint} on.close={@fix = none}/> }
        if @fix == :strike_service(stint.id) {
          <StrikeServiceDialog stint={stint} name={name} on.close={@fix = none}/>
        }
      }
      <button on.click={@fix = :strike_term}>{say(:strike_term)}</button>
    </div>
    if @fix == :strike_term {
      <StrikeTermDialog term_id={term.id} on.close={@fix = none}/>
    }
  </section>
}

// Someone's name isn't enough if they serve several parts.
fn label(term: Summary, stint: Stint) -> Text {
  if term.stints.count(it => it.server.id == stint.server.id) == 1 { return stint.server.name }
  "{stint.server.name} ({parts.span_text(stint.span)})"
}

view CutShortDialog(stint: Stint, on.close) {
  live decision = calls.deciding_on(stint)

  <FormDialog title={say(:cut_short(stint.server.name))} on.close={on.close()}>
    <form
      on.submit={
        await Server.corrections.cut_short(@decision.seen, form)
        on.close()
      }
    >
      <Field
        label={say(:last_day)}
        hint={parts.span_text(stint.span)}
        name="last"
        type="date"
        required
      />
      <ReasonAndButtons on.cancel={on.close()}/>
    </form>
  </FormDialog>
}

view StrikeServiceDialog(stint: Stint, name: Text, on.close) {
  live decision = calls.deciding_on(stint)

  <FormDialog title={say(:strike_service(name))} on.close={on.close()}>
    <form
      on.submit={
        await Server.corrections.strike_service(@decision.seen, form)
        on.close()
      }
    >
      <ReasonAndButtons on.cancel={on.close()}/>
    </form>
  </FormDialog>
}

view StrikeTermDialog(term_id: Text, on.close) {
  <FormDialog title={say(:strike_term)} on.close={on.close()}>
    <form
      on.submit={
        await Server.corrections.strike_term(term_id, form)
        router.replace("/terms")
      }
    >
      <ReasonAndButtons on.cancel={on.close()}/>
    </form>
  </FormDialog>
}

view ReasonAndButtons(on.cancel) {
  <MessageField label={say(:reason)} name="reason" required/>
  <FormButtons accept={say(:record)} on.cancel={on.cancel()}/>
}

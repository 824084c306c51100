// Where the secretary enters what the assembly has decided.
import editing { Draft }
import messages
import widgets/toasts
import ../../src/town
import ./common
import ./layout { Field, Shell }

table Say  | text: Literal? {
  title    | `Rest period`
  lead     | `Whoever serves a term rests before serving another. A holder who had a stand-in needs no rest.`
  town     | `Town`
  months   | `Months of rest`
  from_now | `A change applies from now on. What is already settled stays as it is.`
  save     | `Save`
  saved    | `The rest period is saved.`
}

Say is translated

view TownScreen() at "/town" in Shell {
  live decisions = await Server.town.decisions()
  live start_day = await Server.town.start_day()
  var draft = Draft.of(@decisions)

  <title>{say(:title)}</title>
  <header><hgroup><h1>{say(:title)}</h1><p>{say(:lead)}</p></hgroup></header>
  <form
    class="card form-card"
    edits={edit @draft}
    key={1}
    on.submit={
      await Server.town.save(form)
      toasts.show(say(:saved), kind: :success)
    }
  >
    <Field label={say(:town)} value={edit @draft.name} required/>
    <Field
      label={say(:months)}
      hint={say(:from_now)}
      inputmode="numeric"
      value={edit @draft.rest_months}
      required
    />
    if @start_day is some(day) { <p>{common.start_day_text(day)}</p> }
    <footer><button class="primary">{say(:save)}</button></footer>
  </form>
}

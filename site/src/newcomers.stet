// The people who have joined, and the dialog in which the secretary finds each on the roll.
import avatar { Avatar }
import editing { Draft }
import messages
import ../../src/account { UserName }
import ../../src/links { Newcomer }
import ../../src/roll { Details }
import ./common { FormButtons, FormDialog }
import ./person_forms { PersonFields, PersonPicker }

table Say                  | text: Literal? {
  waiting                  | `Waiting to be let in`
  find                     | `Find on the roll`
  who_is(name: Text)       | `Who is {name}?`
  check_first(email: Text) | `Make sure that {email} is really theirs. Its owner will be able to agree to arrangements in their name.`
  already_listed           | `Already on the roll`
  not_listed               | `New to the roll`
  person                   | `Person on the roll`
  let_in                   | `Let them in`
}

Say is translated

pub view Newcomers() {
  live unlinked = Server.links.unlinked()
  live waiting = (@unlinked else []).filter(newcomer => newcomer.is_waiting)

  if not @waiting.is_empty() {
    <div class="card newcomers">
      <h2>{say(:waiting)}</h2>
      <ul class="list">
        for newcomer in @waiting { <NewcomerRow newcomer={newcomer}/> }
      </ul>
    </div>
  }
}

view NewcomerRow(newcomer: Newcomer) {
  var is_open = false

  <li>
    <Avatar name={newcomer.name}/>
    <div>{newcomer.name} <small>{newcomer.email}</small></div>
    <button on.click={@is_open = true}>{say(:find)}</button>
    if @is_open {
      <LinkDialog newcomer={newcomer} on.close={@is_open = false}/>
    }
  </li>
}

pub view LinkDialog(newcomer: Newcomer, on.close) {
  var is_listed = true

  <FormDialog title={say(:who_is(newcomer.name))} on.close={on.close()}>
    <p class="muted">{say(:check_first(newcomer.email))}</p>
    <div class="segmented" role="group">
      <button aria-pressed={@is_listed} on.click={@is_listed = true}>{say(:already_listed)}</button>
      <button aria-pressed={not @is_listed} on.click={@is_listed = false}>
        {say(:not_listed)}
      </button>
    </div>
    if @is_listed {
      <LetInForm account_id={newcomer.id} on.close={on.close()}/>
    } else {
      <EnrollForm newcomer={newcomer} on.close={on.close()}/>
    }
  </FormDialog>
}

view LetInForm(account_id: Text, on.close) {
  live entries = Server.roll.list()
  live without_account = (@entries else []).filter(entry => not entry.has_account)

  // allow(unchecked-edit): the picker starts empty, and a link is never replaced.
  <form
    on.submit={
      await Server.links.let_in(account_id, form)
      on.close()
    }
  >
    <PersonPicker label={say(:person)} name="person_id" entries={@without_account}/>
    <FormButtons accept={say(:let_in)} on.cancel={on.close()}/>
  </form>
}

view EnrollForm(newcomer: Newcomer, on.close) {
  var draft = Draft<Details>.blank().preset((edit new) => {
    if UserName.of(newcomer.name) is some(name) { new.name.set(name) }
  })

  <form
    edits={edit @draft}
    key={newcomer.id}
    on.submit={
      await Server.links.enroll(newcomer.id, form)
      on.close()
    }
  >
    <PersonFields person={edit @draft}/>
    <FormButtons accept={say(:let_in)} on.cancel={on.close()}/>
  </form>
}

// The secretary's forms for a person on the roll.
import editing { Draft }
import locale
import messages
import text_search
import widgets/combobox
import widgets/toasts
import ../../src/people
import ../../src/roll { Details, Entry, Home }
import ./common { FormButtons, FormDialog }
import ./layout { Field }

table Say                  | text: Literal? {
  add_title                | `Add a person`
  edit_title               | `Edit this person`
  name                     | `Full name`
  home                     | `Residence`
  add                      | `Add`
  added(name: Text)        | `{name} is on the roll.`
  save                     | `Save`
  invite_title(name: Text) | `Invite {name}`
  email                    | `Their email`
  invite_hint              | `They get a link to choose a password, and can then answer for themselves.`
  invite                   | `Send the invitation`
  invited                  | `The invitation is on its way.`
  type_a_name              | `Type a name`
}

Say is translated

pub view NewPersonDialog(on.close) {
  var draft = Draft<Details>.blank()

  <FormDialog title={say(:add_title)} on.close={on.close()}>
    <form
      edits={edit @draft}
      key={1}
      on.submit={
        _ = await Server.roll.add(form)
        toasts.show(say(:added(@draft.name.text())), kind: :success)
        form.reset()
        on.close()
      }
    >
      <PersonFields person={edit @draft}/>
      <FormButtons accept={say(:add)} on.cancel={on.close()}/>
    </form>
  </FormDialog>
}

pub view EditPersonDialog(entry: Entry, on.close) {
  var draft = Draft.of(Details { name: entry.name, home: entry.home })

  <FormDialog title={say(:edit_title)} on.close={on.close()}>
    <form
      edits={edit @draft}
      key={entry.id}
      on.submit={
        await Server.roll.update(entry.id, form)
        on.close()
      }
    >
      <PersonFields person={edit @draft}/>
      <FormButtons accept={say(:save)} on.cancel={on.close()}/>
    </form>
  </FormDialog>
}

pub view PersonFields(edit person: Draft<Details>) {
  <Field label={say(:name)} value={edit @person.name} required autocomplete="off" autofocus/>
  <fieldset>
    <legend>{say(:home)}</legend>
    for home in Home.all key home {
      <label>
        <input type="radio" value={home.name} checked={edit @person.home}/>
        {common.home_text(home)}
      </label>
    }
  </fieldset>
}

pub view InviteDialog(entry: Entry, on.close) {
  <FormDialog title={say(:invite_title(entry.name))} on.close={on.close()}>
    <form
      on.submit={
        await Server.people.invite(entry.id, form)
        toasts.show(say(:invited), kind: :success)
        on.close()
      }
    >
      <Field
        label={say(:email)}
        hint={say(:invite_hint)}
        name="email"
        type="email"
        required
        autocomplete="off"
      />
      <FormButtons accept={say(:invite)} on.cancel={on.close()}/>
    </form>
  </FormDialog>
}

// A form's field for one of `entries`, which gives that person's id.
pub view PersonPicker(label: Str, name: HtmlName, entries: [Entry], is_required: Bool = true) {
  var typed = ""
  live options = matching(entries, @typed)

  <div>
    <label>
      {label}
      <combobox.SearchableSelect
        name={name}
        options={@options}
        on.search={@typed = value}
        placeholder={say(:type_a_name)}
        required={is_required}
      />
    </label>
  </div>
}

fn matching(entries: [Entry], typed: Str) -> List<combobox.Option> {
  var options = entries
    .filter(entry => text_search.contains(entry.name, typed))
    .map(entry => combobox.Option { value: entry.id, label: entry.name })
  locale.sort_by(edit options, option => option.label)
  options.truncate(50)
  options
}

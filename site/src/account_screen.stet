// A user's own account.
import editing { Draft }
import messages
import widgets/toasts
import ../../src/account
import ../../src/contacts
import ./common { Heading }
import ./layout { Field, Shell }

table Say         | text: Literal? {
  title           | `Your account`
  accounts        | `Accounts and roles`
  reach_you       | `How to reach you`
  who_sees        | `Only the secretary sees this, and anyone with whom you agree to an arrangement, for as long as it stands.`
  phone           | `Phone or WhatsApp`
  place           | `Your city or neighborhood`
  save            | `Save`
  saved           | `Your details are saved.`
  password        | `Password`
  old_password    | `Current password`
  new_password    | `New password`
  change_password | `Change password`
  changed         | `Your password has been changed.`
}

Say is translated

view AccountScreen() at "/account" in Shell {
  live me = await Server.account.me()
  live contact = await Server.contacts.mine()

  <Heading title={say(:title)} lead={@me.name}>
    if @me.is_secretary { <a class="button" href="/people">{say(:accounts)}</a> }
  </Heading>
  <div class="columns">
    <ContactForm saved={@contact}/>
    <PasswordForm/>
  </div>
}

view ContactForm(saved: contacts.Details) {
  var draft = Draft.of(saved)

  <form
    class="card"
    data-never-store=""
    edits={edit @draft}
    key={1}
    on.submit={
      await Server.contacts.save(form)
      toasts.show(say(:saved), kind: :success)
    }
  >
    <hgroup><h2>{say(:reach_you)}</h2><p>{say(:who_sees)}</p></hgroup>
    <Field label={say(:phone)} type="tel" autocomplete="tel" value={edit @draft.phone}/>
    <Field label={say(:place)} value={edit @draft.place}/>
    <footer><button class="primary">{say(:save)}</button></footer>
  </form>
}

view PasswordForm() {
  <form
    class="card"
    on.submit={
      await Server.account.change_password(form)
      form.reset()
      toasts.show(say(:changed), kind: :success)
    }
  >
    <h2>{say(:password)}</h2>
    <Field
      label={say(:old_password)}
      name="old_password"
      type="password"
      required
      autocomplete="current-password"
    />
    <Field
      label={say(:new_password)}
      name="new_password"
      type="password"
      required
      autocomplete="new-password"
    />
    <footer><button>{say(:change_password)}</button></footer>
  </form>
}

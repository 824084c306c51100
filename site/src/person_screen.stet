// One person on the roll.
import calls
import messages
import router
import widgets/dialog
import ../../src/account
import ../../src/contacts
import ../../src/history
import ../../src/roll { Entry }
import ./common { ContactLine, Heading }
import ./layout { Shell }
import ./person_forms { EditPersonDialog, InviteDialog }
import ./person_record { PersonRecord }

table Say                | text: Literal? {
  invite                 | `Invite by email`
  change                 | `Edit`
  remove                 | `Remove`
  ask_remove(name: Text) | `Remove {name} from the roll?`
}

Say is translated

view PersonScreen(id: Text) at "/roll/{id}" in Shell {
  live me = await Server.account.me()
  live record = await Server.history.of_person(id)
  live entry = @record.member.entry

  <Heading title={@entry.name} lead={common.home_text(@entry.home)}>
    if @me.is_secretary {
      <SecretaryButtons entry={@entry} has_terms={@record.held.size + @record.served.size > 0}/>
    }
  </Heading>
  if @me.is_secretary { <ContactForSecretary person_id={id}/> }
  <PersonRecord record={@record} today={@me.today}/>
}

view ContactForSecretary(person_id: Text) {
  live found = Server.contacts.of_person(person_id)

  if @found is some(contact) { <ContactLine contact={contact}/> }
}

view SecretaryButtons(entry: Entry, has_terms: Bool) {
  live decision = calls.deciding_on(entry)
  var is_editing = false
  var is_inviting = false

  <div class="row">
    <button on.click={@is_editing = true}>{say(:change)}</button>
    if not entry.has_account {
      <button on.click={@is_inviting = true}>{say(:invite)}</button>
    }
    if not entry.has_account and not has_terms {
      <button
        class="ghost"
        on.click={
          question = say(:ask_remove(entry.name))
          if await dialog.confirm(question, accept: say(:remove), is_destructive: true) {
            await Server.roll.remove(@decision.seen)
            router.replace("/roll")
          }
        }
      >
        {say(:remove)}
      </button>
    }
  </div>
  if @is_editing {
    <EditPersonDialog entry={entry} on.close={@is_editing = false}/>
  }
  if @is_inviting {
    <InviteDialog entry={entry} on.close={@is_inviting = false}/>
  }
}

// Accounts and roles, which is the secretary's list of accounts. For anyone else the query is
// refused, and they get the error page.
import avatar { Avatar }
import messages
import widgets/dialog
import ../../src/account
import ../../src/links { Newcomer }
import ../../src/people { Account }
import ../../src/roles { Role }
import ./common { Heading }
import ./layout { Shell }
import ./newcomers { LinkDialog }

table Say                             | text: Literal? {
  title                               | `Accounts and roles`
  lead                                | `Secretaries keep the records and approve arrangements. Admins also give out roles, and can demote or disable each other.`
  member                              | `Member`
  secretary                           | `Secretary`
  admin                               | `Admin`
  make(role: Text)                    | `Make {role}`
  ask_make(email: Text, role: Text)   | `Give {email} the role {role}?`
  not_linked                          | `Not on the roll`
  invited                             | `Invited`
  disabled                            | `Disabled`
  link                                | `Find on the roll`
  unlink                              | `Unlink`
  ask_unlink(email: Text, name: Text) | `Unlink {email} from {name}?`
  disable                             | `Disable`
  ask_disable(email: Text)            | `Disable {email}?`
  unlinking_means                     | `Its owner can no longer answer in that name, and the open requests that they agreed to end. Arrangements that are already approved stand. If it''s on the roll, it loses any role of secretary or admin at once, its address is mailed, and this is listed among the corrections.`
  enable                              | `Enable`
  withdraw                            | `Withdraw the invitation`
}

Say is translated

fn role_text(role: Role) -> Text {
  match role {
    :member => say(:member)
    :secretary => say(:secretary)
    :admin => say(:admin)
  }
}

view AccountsAndRolesScreen() at "/people" in Shell {
  live everyone = await Server.people.list()
  live me = await Server.account.me()

  <Heading title={say(:title)} lead={say(:lead)}/>
  <ul class="list accounts">
    for row in @everyone { <AccountRow row={row} is_admin={@me.is_admin}/> }
  </ul>
}

view AccountRow(row: Account, is_admin: Bool) {
  live newcomer = Newcomer { id: row.id, name: row.name, email: row.email, is_waiting: false }
  var is_linking = false

  <li tabindex="-1">
    <Avatar name={row.linked_to else row.name}/>
    <div>
      <span>{row.linked_to else row.name}</span>
      if row.role is not :member {
        " " <span class="badge primary">{role_text(row.role)}</span>
      }
      if row.is_invited { " " <span class="badge">{say(:invited)}</span> }
      if row.is_disabled {
        " " <span class="badge danger">{say(:disabled)}</span>
      } else if row.linked_to is none {
        " " <span class="badge warning">{say(:not_linked)}</span>
      }
      <small>{row.email}</small>
    </div>
    if row.linked_to is none and not row.is_disabled {
      <button class="small" on.click={@is_linking = true}>{say(:link)}</button>
    }
    if row.may_change { <AccountButtons row={row} is_admin={is_admin}/> }
    if @is_linking {
      <LinkDialog newcomer={@newcomer} on.close={@is_linking = false}/>
    }
  </li>
}

view AccountButtons(row: Account, is_admin: Bool) {
  fn confirms(question: Str, verb: Str) -> Bool {
    await dialog.confirm(
      question,
      detail: say(:unlinking_means),
      accept: verb,
      is_destructive: true,
    )
  }

  action change_role(role: Role) {
    skip if running

    if await dialog.confirm(say(:ask_make(row.email, role_text(role)))) {
      await Server.people.set_role(row.id, role)
    }
  }

  for role in Role.all.filter(it => is_admin and it != row.role) key role {
    <button class="small ghost" on.click={change_role(role)}>{say(:make(role_text(role)))}</button>
  }
  if row.is_invited {
    <button class="small ghost" on.click={await Server.people.withdraw(row.id)}>
      {say(:withdraw)}
    </button>
  } else if row.is_disabled {
    <button class="small ghost" on.click={await Server.people.set_disabled(row.id, false)}>
      {say(:enable)}
    </button>
  } else {
    if row.linked_to is some(name) {
      <button
        class="small ghost"
        on.click={
          if await confirms(say(:ask_unlink(row.email, name)), say(:unlink)) {
            await Server.links.unlink(row.id)
          }
        }
      >
        {say(:unlink)}
      </button>
    }
    <button
      class="small ghost"
      on.click={
        if await confirms(say(:ask_disable(row.email)), say(:disable)) {
          await Server.people.set_disabled(row.id, true)
        }
      }
    >
      {say(:disable)}
    </button>
  }
}

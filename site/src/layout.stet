// What the screens share.
import avatar { Avatar }
import icons { Icon }
import messages
import widgets/dialog
import widgets/toasts
import ../../src/account
import ../../src/town
import ./sign_in { SignInAgain }

table Say       | text: Literal? {
  app_name      | `Standing In Back Home`
  sign_in_again | `Sign in again`
  sign_out      | `Sign out`
  your_account  | `Your account`
}

Say is translated

// Goes around every screen, including those for visitors.
pub view Layout(children: view()) {
  <title>{say(:app_name)}</title>
  if Server.session_ended { <SignInAgain/> }

  // An invisible screen keeps its typing and its scroll position.
  <div class.signed-out={Server.session_ended}>children()</div>
  <dialog.ConfirmDialog/>
  <toasts.ToastList/>

  // The last title wins, and the screen's may be private.
  if Server.session_ended { <title>{say(:sign_in_again)}</title> }
}

// Goes around the screens that need an account.
pub view Shell(children: view()) in Layout {
  live name = await Server.account.my_name()
  live decisions = await Server.town.decisions()

  // Shows what other people have done meanwhile.
  task live { await Server.follow_changes() }

  <div class="shell">
    <header>
      <a class="brand" href="/">
        <Icon name={icons.landmark}/>
        <span>{@decisions?.name else say(:app_name)}</span>
      </a>
      <div class="row">
        <a href="/account" aria-label={say(:your_account)}><Avatar name={@name}/></a>
        <button class="ghost icon" aria-label={say(:sign_out)} on.click={Server.sign_out("/")}>
          <Icon name={icons.log_out}/>
        </button>
      </div>
    </header>
    <main class="flow">children()</main>
  </div>
}

// Goes around the screens that a visitor can open.
pub view Porch(children: view()) in Layout { <main class="flow narrow">children()</main> }

// An input and its label. If what's typed is refused, Stet puts the reason after the label, inside
// the div.
pub view Field(label: Str, hint: Str = "", ...input) {
  <div class="field">
    <label>{label} <input .../></label>
    if not hint.is_empty() { <small class="muted">{hint}</small> }
  </div>
}

// What the screens share.
import avatar { Avatar }
import icons { Icon }
import locale
import messages
import router
import widgets/dialog
import widgets/toasts
import ../../src/account
import ./sign_in { SignInAgain }

table Say       | text: Literal? {
  app_name      | `Standing In Back Home`
  sign_in_again | `Sign in again`
  sign_out      | `Sign out`
  sections      | `Sections`
  home          | `Home`
  terms         | `Terms`
  history       | `History`
  posts         | `Posts`
  roll          | `People`
  your_account  | `Your account`
}

Say is translated

// Goes around every screen, including those for visitors.
pub view Layout(children: view()) {
  <title>{say(:app_name)}</title>
  if Server.session_ended { <SignInAgain/> }

  <div class="frieze"></div>

  // An invisible screen keeps its typing and its scroll position.
  <div class.signed-out={Server.session_ended}>children()</div>
  <dialog.ConfirmDialog/>
  <toasts.ToastList/>

  // The last title wins, and the screen's may be private.
  if Server.session_ended { <title>{say(:sign_in_again)}</title> }
}

// Goes around the screens that need an account.
pub view Shell(children: view()) in Layout {
  live me = await Server.account.me()

  // Shows what other people have done meanwhile.
  task live { await Server.follow_changes() }

  <div class="shell">
    <header>
      <a class="brand" href="/">
        <Icon name={icons.landmark}/>
        <span>{@me.town else say(:app_name)}</span>
      </a>
      <nav aria-label={say(:sections)}>
        <a href="/" aria-current={current("")}><Icon name={icons.house}/>{say(:home)}</a>
        <a href="/terms" aria-current={current("terms")}>
          <Icon name={icons.calendar_range}/>{say(:terms)}
        </a>
        <a href="/posts" aria-current={current("posts")}>
          <Icon name={icons.hand_helping}/>{say(:posts)}
        </a>
        <a href="/roll" aria-current={current("roll")}><Icon name={icons.users}/>{say(:roll)}</a>
        <a href="/history" aria-current={current("history")}>
          <Icon name={icons.book_open}/>{say(:history)}
        </a>
      </nav>
      <div class="row">
        <LanguageLink/>
        <a href="/account" aria-label={say(:your_account)}><Avatar name={@me.name}/></a>
        <button class="ghost icon" aria-label={say(:sign_out)} on.click={Server.sign_out("/")}>
          <Icon name={icons.log_out}/>
        </button>
      </div>
    </header>
    <main class="flow">children()</main>
  </div>
}

fn current(section: Str) -> Literal? {
  if (router.segments().first() else "") == section { "page" } else { none }
}

// Goes around the screens that a visitor can open.
pub view Porch(children: view()) in Layout { <main class="flow narrow">children()</main> }

// An input and its label. If what's typed is refused, Stet puts the reason after the label, inside
// the div.
pub view Field(label: Str, hint: Str = "", ...input) {
  <div class="field">
    <label>{label} <input .../></label>
    if not hint.is_empty() { <small class="muted">{hint}</small> }
  </div>
}

// Each language is named in itself, for someone who can't read the other.
pub view LanguageLink() {
  if locale.language().starts_with("es") {
    <a class="button ghost" href="?lang=en" lang="en">"English"</a>
  } else {
    <a class="button ghost" href="?lang=es" lang="es">"Español"</a>
  }
}

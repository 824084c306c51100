// The page. Each screen is a view with an address, in one of the files that's imported here.
import calls { CallError }
import messages
import site
import ./account_screen
import ./history_screen
import ./home_screen
import ./layout { Layout }
import ./people_screen
import ./person_screen
import ./posts_screen
import ./reset_screens
import ./roll_screen
import ./sign_in { SignInForm }
import ./term_screen
import ./terms_screen
import ./town_screen

const config = site.Config {}

table Say  | text: Literal? {
  go_home  | `Go to the first page`
  joined   | `You''ve joined`
  waiting  | `The secretary now has to find you on the town''s roll. Let them know that you''ve joined, and this page will open by itself.`
  sign_out | `Sign out`
}

Say is translated

// This takes a screen's place if there's no such address, or if a query that the screen awaits is
// refused.
view ErrorPage(error: CallError) at else in Layout {
  <main class="flow narrow">
    // If a session has just ended, the layout is already offering a sign-in.
    if error.kind is :signed_out and not Server.session_ended {
      <SignInForm/>
    } else if error.code == "waiting" {
      <Waiting/>
    } else {
      <h1>{error.message}</h1>
      <a href="/">{say(:go_home)}</a>
    }
  </main>
}

view Waiting() {
  task live { await Server.follow_changes() }

  <div class="card stack">
    <h1>{say(:joined)}</h1>
    <p>{say(:waiting)}</p>
    <div><button on.click={Server.sign_out("/")}>{say(:sign_out)}</button></div>
  </div>
}

// The page. Each screen is a view with an address, in one of the files that's imported here.
import calls { CallError }
import messages
import site
import ./account_screen
import ./accounts_and_roles_screen
import ./history_screen
import ./home_screen
import ./layout { Layout }
import ./person_screen
import ./posts_screen
import ./reset_screens
import ./roll_screen
import ./term_screen
import ./terms_screen
import ./town_screen
import ./welcome { Waiting, Welcome }

const config = site.Config {}

table Say | text: Literal? {
  go_home | `Go to the first page`
}

Say is translated

// This takes a screen's place if there's no such address, or if a query that the screen awaits is
// refused.
view ErrorPage(error: CallError) at else in Layout {
  <main class="flow">
    // If a session has just ended, the layout is already offering a sign-in.
    if error.kind is :signed_out and not Server.session_ended {
      <Welcome/>
    } else if error.code == "waiting" {
      <Waiting/>
    } else {
      <h1>{error.message}</h1>
      <a href="/">{say(:go_home)}</a>
    }
  </main>
}

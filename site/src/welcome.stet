// What someone sees before they're let in: the sign-in form, and then a note that they have to
// wait.
import icons { Icon }
import messages
import ./layout { LanguageLink }
import ./sign_in { SignInForm }

table Say     | text: Literal? {
  title       | `Standing In Back Home`
  lead        | `Named to a post while you''re far away? Find a neighbor who will serve the term for you.`
  step_find   | `See who is willing, free and rested.`
  step_agree  | `You both agree, and the secretary approves.`
  step_credit | `You get the credit, and they get the rest period.`
  joined      | `You''ve joined`
  waiting     | `The secretary now has to find you on the town''s roll. Let them know that you''ve joined, and this page will open by itself.`
  sign_out    | `Sign out`
}

Say is translated

pub view Welcome() {
  <div class="row"><span class="end"><LanguageLink/></span></div>
  <div class="welcome">
    <div class="stack">
      <h1>{say(:title)}</h1>
      <p class="lead">{say(:lead)}</p>
      <ol>
        <li><span class="seal"><Icon name={icons.users}/></span>{say(:step_find)}</li>
        <li><span class="seal"><Icon name={icons.handshake}/></span>{say(:step_agree)}</li>
        <li><span class="seal"><Icon name={icons.award}/></span>{say(:step_credit)}</li>
      </ol>
    </div>
    <SignInForm/>
  </div>
}

pub view Waiting() {
  task live { await Server.follow_changes() }

  <div class="card stack sign-in">
    <h1>{say(:joined)}</h1>
    <p>{say(:waiting)}</p>
    <div><button on.click={Server.sign_out("/")}>{say(:sign_out)}</button></div>
  </div>
}

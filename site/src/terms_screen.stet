// The terms that are under way or still to come.
import icons { Icon }
import messages
import ../../src/account
import ../../src/terms
import ./common { Heading }
import ./layout { Shell }
import ./naming_forms { NamingDialog }
import ./term_list { TermList }

table Say            | text: Literal? {
  title              | `Terms`
  lead               | `Who has been named, and who is serving, now and in the time to come.`
  name_someone       | `Name someone`
  all(count: Int)    | `All ({count})`
  vacant(count: Int) | `Not covered ({count})`
  no_terms           | `Nobody has been named to a coming term.`
  all_covered        | `Every term is covered.`
}

Say is translated

view TermsScreen(edit only_vacant: Bool = false) at "/terms" in Shell {
  live me = await Server.account.me()
  live current = await Server.terms.current()
  live vacant = @current.filter(term => not term.vacancies.is_empty())
  var is_naming = false

  <Heading title={say(:title)} lead={say(:lead)}>
    if @me.is_secretary {
      <button class="primary" on.click={@is_naming = true}>
        <Icon name={icons.plus}/>
        {say(:name_someone)}
      </button>
    }
  </Heading>
  if @current.is_empty() {
    <p class="empty">{say(:no_terms)}</p>
  } else {
    <div class="row">
      <div class="segmented" role="group">
        <button aria-pressed={not @only_vacant} on.click={@only_vacant = false}>
          {say(:all(@current.size))}
        </button>
        <button aria-pressed={@only_vacant} on.click={@only_vacant = true}>
          {say(:vacant(@vacant.size))}
        </button>
      </div>
    </div>
    if @only_vacant and @vacant.is_empty() {
      <p class="empty">{say(:all_covered)}</p>
    } else {
      <TermList summaries={if @only_vacant { @vacant } else { @current }} today={@me.today}/>
    }
  }
  if @is_naming { <NamingDialog on.close={@is_naming = false}/> }
}

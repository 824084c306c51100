// One term: who was named, and who serves it.
import messages
import time { Date }
import ../../src/account
import ../../src/arrangements
import ../../src/matching
import ../../src/terms { Outlook, Stint, Summary, Tally }
import ./arrangement_card { ArrangementCard }
import ./candidates { Candidates }
import ./common { Heading, HomeLabel, PersonLink }
import ./correction_forms { Corrections }
import ./layout { Shell }
import ./term_list { Coverage, Credit }
import ./timeline { Track }
import ./vacancy { StepBackButtons, Vacancy }

table Say                            | text: Literal? {
  from_book                          | `Copied from the town''s book.`
  short_of_rest(name: Text)          | `This was settled, but by the records as they are now, {name} starts it without a full rest.`
  arrangements                       | `Arrangements`
  only_three                         | `Only the holder, the stand-in and the secretary can see these.`
  named                              | `Named`
  gets_credit                        | `Gets the credit when the term ends, if more than half of it was served.`
  covered(served: Int, counted: Int) | `{served, number} of {counted, plural, one {# day} other {# days}} covered.`
  short_by(count: Int)               | `{count, plural, one {# more is} other {# more are}} needed for the credit.`
  too_few_left                       | `Too few days are left to earn the credit.`
  serving                            | `Serves`
  served                             | `Served`
  nobody_yet                         | `Nobody yet`
  nobody                             | `Nobody`
  rests_until(day: Date)             | `Then rests through {day, date, medium}.`
}

Say is translated

view TermScreen(id: Text) at "/terms/{id}" in Shell {
  live me = await Server.account.me()
  live overview = await Server.terms.one(id)
  live options = await Server.matching.options(id)
  live cards = await Server.arrangements.for_term(id)
  live term = @overview.summary

  <Heading title={@term.post} lead={common.span_text(@term.span)}><Coverage term={@term}/></Heading>
  <TermCard term={@term} outlook={@overview.outlook} duties={@overview.duties} today={@me.today}/>
  for stint in @term.stints if stint.is_short_of_rest and @term.stage is not :ended {
    <p class="alert warning">{say(:short_of_rest(stint.server.name))}</p>
  }
  if not @overview.step_back_from.is_empty() {
    <StepBackButtons term={@term} service_ids={@overview.step_back_from}/>
  }
  if not @term.vacancies.is_empty() { <Vacancy term={@term} options={@options}/> }
  if not @cards.is_empty() {
    <section>
      <hgroup><h2>{say(:arrangements)}</h2><p>{say(:only_three)}</p></hgroup>
      for card in @cards key card.current.id { <ArrangementCard card={card}/> }
    </section>
  }
  if @options.candidates is some(found) {
    <Candidates term_id={id} candidates={found} may_ask={@options.may_ask}/>
  }
  if @overview.may_correct { <Corrections term={@term}/> }
}

view TermCard(term: Summary, outlook: Outlook?, duties: Str, today: Date) {
  <div class="card term-card">
    <div class="pair">
      <div class="side holder">
        <h2>{say(:named)}</h2>
        <PersonLink id={term.holder.id} name={term.holder.name}/>
        <small>
          <HomeLabel home={if term.is_holder_abroad { :abroad } else { :in_town }}/>
        </small>
        if term.stage is :ended {
          <Credit term={term}/>
        } else {
          <small>{say(:gets_credit)}</small>
        }
      </div>
      <div class="side servers">
        <h2>
          {say(if term.stage is :ended { :served } else { :serving })}
        </h2>
        for stint in term.stints {
          <StintLines stint={stint} rest={rest_after_last_part(term, stint)}/>
        }
        if term.stints.is_empty() {
          <p class="muted">
            {say(if term.stage is :ended { :nobody } else { :nobody_yet })}
          </p>
        }
      </div>
    </div>
    <Track bars={timeline.term_bars(term)} scale={term.span} today={today}/>
    if outlook is some(ahead) { <Progress tally={term.tally} outlook={ahead}/> }
    if not duties.is_blank() { <p class="duties muted">{duties}</p> }
  </div>
}

view Progress(tally: Tally, outlook: Outlook) {
  <p class="progress">
    {say(:covered(tally.served, tally.counted))}
    match outlook {
      :enough => {}
      :short_by(count) => " {say(:short_by(count))}"
      :too_few_left => " {say(:too_few_left)}"
    }
  </p>
}

// The same end as an arrangement's card gives, since the rest after a last part has nothing to run
// on through. It's none for an earlier part, or if the town has no rest.
fn rest_after_last_part(term: Summary, stint: Stint) -> Date? {
  is_last = term.stints.last_where(it => it.server.id == stint.server.id)?.id == stint.id
  if is_last and stint.span.last < stint.rest_runs_through { stint.rest_runs_through } else { none }
}

view StintLines(stint: Stint, rest: Date?) {
  <div class="side stint">
    <PersonLink id={stint.server.id} name={stint.server.name}/>
    <small>{common.span_text(stint.span)}</small>
    if stint.basis is :from_book { <small>{say(:from_book)}</small> }
    if rest is some(last) { <small>{say(:rests_until(last))}</small> }
  </div>
}

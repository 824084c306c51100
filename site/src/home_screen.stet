// The first screen, which begins with whatever is waiting for this person.
import icons { Icon }
import locale
import messages
import time { Date }
import ../../src/account
import ../../src/agenda { OwnVacancy, Personal }
import ../../src/arrangements { Card }
import ./arrangement_card { ArrangementCard }
import ./common { Heading }
import ./desk { SetUp, Watchlist }
import ./layout { Shell }
import ./newcomers { Newcomers }
import ./person_record { StandingLabel }
import ./term_list { TermSection }

table Say                  | text: Literal? {
  hello(name: Text)        | `Hello, {name}`
  today(day: Text)         | `In Oaxaca it''s {day}.`
  credits(count: Int)      | `{count, plural, =0 {No posts credited yet} one {# post credited} other {# posts credited}}`
  my_turn                  | `Waiting for your answer`
  waiting                  | `Waiting for others`
  stand_in_abroad          | `A stand-in now lives abroad`
  stand_in_abroad_lead     | `They are still down to serve, until someone ends their service.`
  all_clear                | `Nothing is waiting for your answer.`
  named_to(post: Text)     | `You''ve been named {post}`
  still_needed(days: Text) | `Someone is still needed for {days}.`
  free(count: Int)         | `{count, plural, =0 {No willing resident is} one {# willing resident is} other {# willing residents are}} free for all of the days.`
  partly_free(count: Int)  | `{count, plural, =0 {None is} one {# is} other {# are}} free for just some of them.`
  find                     | `Find a stand-in`
  see_term                 | `See the term`
  commitments              | `Your terms`
  could_cover              | `You could stand in`
  could_cover_lead         | `These holders are abroad, and you''re free and rested for their terms, or for the days shown.`
  would_you                | `Would you serve for someone who is away? Say which posts you would cover, and they can ask you.`
  choose_posts             | `Choose posts`
}

Say is translated

view HomeScreen() at "/" in Shell {
  live me = await Server.account.me()
  live mine = await Server.agenda.mine()

  <Heading title={say(:hello(@me.name))} lead={say(:today(locale.date(@me.today, :full)))}>
    if @mine.personal is some(own) {
      <a class="own-standing" href="/roll/{own.member.entry.id}">
        if own.member.standing is not :free { <StandingLabel member={own.member}/> }
        <span class="with-icon"><Icon name={icons.award}/>{say(:credits(own.member.credits))}</span>
      </a>
    }
  </Heading>
  if @mine.desk is some(desk) {
    <SetUp still_to_do={desk.still_to_do}/>
    <Newcomers/>
  }
  for vacancy in @mine.personal?.vacancies else [] key vacancy.term.id {
    <VacancyCard vacancy={vacancy}/>
  }
  if @mine.my_turn.is_empty() {
    <p class="with-icon muted"><Icon name={icons.circle_check}/>{say(:all_clear)}</p>
  }
  <CardSection class="my-turn" title={say(:my_turn)} cards={@mine.my_turn}/>
  <CardSection class="waiting" title={say(:waiting)} cards={@mine.waiting}/>
  <TermSection
    class="stand-in-abroad"
    title={say(:stand_in_abroad)}
    lead={say(:stand_in_abroad_lead)}
    summaries={@mine.stand_in_abroad}
    today={@me.today}
  />
  if @mine.desk is some(desk) { <Watchlist desk={desk} today={@me.today}/> }
  if @mine.personal is some(own) { <OwnTerms own={own} today={@me.today}/> }
}

view VacancyCard(vacancy: OwnVacancy) {
  live term = vacancy.term

  <div class="card row call-to-act">
    <hgroup>
      <h2>{say(:named_to(@term.post))}</h2>
      <p>{common.span_text(@term.span)}</p>
      if @term.vacancies != [@term.span] {
        <p class="still-needed">{say(:still_needed(common.spans_text(@term.vacancies)))}</p>
      }
      if @term.is_holder_abroad {
        <p class="free-count">
          "{say(:free(vacancy.free_count))} {say(:partly_free(vacancy.partly_free_count))}"
        </p>
      }
    </hgroup>
    <a class="button primary end" href="/terms/{@term.id}">
      {say(if @term.is_holder_abroad { :find } else { :see_term })}
    </a>
  </div>
}

view CardSection(title: Str, cards: [Card], ...section) {
  if not cards.is_empty() {
    <section ...>
      <h2>{title}</h2>
      for card in cards key card.current.id { <ArrangementCard card={card}/> }
    </section>
  }
}

view OwnTerms(own: Personal, today: Date) {
  <TermSection
    class="commitments"
    title={say(:commitments)}
    summaries={own.commitments}
    today={today}
  />
  <TermSection
    class="could-cover"
    title={say(:could_cover)}
    lead={say(:could_cover_lead)}
    summaries={own.could_cover.map(it => it.term)}
    free_runs={Map.of(own.could_cover, it => (it.term.id, it.runs))}
    today={today}
  />
  if own.member.entry.home is :in_town and not own.has_chosen_posts {
    <div class="row notice">
      <Icon name={icons.hand_helping}/>
      <p>{say(:would_you)}</p>
      <a class="button end" href="/posts">{say(:choose_posts)}</a>
    </div>
  }
}

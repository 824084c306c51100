// One term: who was named, and who serves it.
import messages
import time { Date }
import ../../src/account
import ../../src/terms { Stint, Summary }
import ./layout { Shell }
import ./parts { Heading, HomeLabel, PersonLink }
import ./term_list { Coverage }
import ./timeline { Track }

table Say                | text: Literal? {
  named                  | `Named`
  gets_credit            | `The credit for the post is theirs.`
  serving                | `Serves`
  served                 | `Served`
  nobody_yet             | `Nobody yet`
  nobody                 | `Nobody`
  rests_until(day: Date) | `The rest is theirs, through {day, date, medium}.`
}

Say is translated

view TermScreen(id: Text) at "/terms/{id}" in Shell {
  live me = await Server.account.me()
  live overview = await Server.terms.one(id)
  live term = @overview.summary

  <Heading title={@term.post} lead={parts.span_text(@term.span)}><Coverage term={@term}/></Heading>
  <div class="card term-card">
    <div class="pair">
      <div class="side holder">
        <h2>{say(:named)}</h2>
        <PersonLink id={@term.holder.id} name={@term.holder.name}/>
        <small>
          <HomeLabel home={if @term.is_holder_abroad { :abroad } else { :in_town }}/>
        </small>
        <small>{say(:gets_credit)}</small>
      </div>
      <div class="side servers">
        <h2>
          {say(if @term.stage is :ended { :served } else { :serving })}
        </h2>
        for stint in @term.stints { <StintLines stint={stint}/> }
        if @term.stints.is_empty() {
          <p class="muted">
            {say(if @term.stage is :ended { :nobody } else { :nobody_yet })}
          </p>
        }
      </div>
    </div>
    <Track bars={timeline.term_bars(@term)} scale={@term.span} today={@me.today}/>
    if not @overview.duties.is_blank() { <p class="duties muted">{@overview.duties}</p> }
  </div>
}

view StintLines(stint: Stint) {
  <div class="side stint">
    <PersonLink id={stint.server.id} name={stint.server.name}/>
    <small>{parts.span_text(stint.span)}</small>
    if stint.rests_until > stint.span.last { <small>{say(:rests_until(stint.rests_until))}</small> }
  </div>
}

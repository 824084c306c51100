// A person's record: how they stand today, the posts that they have held and the terms they've
// served.
import locale
import messages
import time { Date }
import ../../share/calendar { Span }
import ../../src/history { Member, Record, Standing }
import ../../src/terms { Stint, Summary }
import ./common
import ./term_list { Coverage, Credit }
import ./timeline { Bar, Legend, Track, Years }

table Say                              | text: Literal? {
  free                                 | `Free`
  serving                              | `Serving`
  resting                              | `Resting`
  until(day: Date)                     | `through {day, date, medium}`
  today                                | `Today`
  credits                              | `Posts credited`
  stood_in                             | `Terms as a stand-in`
  held                                 | `Named to`
  served                               | `Service and rest`
  for_holder(post: Text, holder: Text) | `{post}, for {holder}`
  in_person(post: Text)                | `{post}, in person`
  nothing_yet                          | `No terms yet.`
}

Say is translated

pub fn standing_text(standing: Standing) -> Text {
  match standing {
    :free => say(:free)
    :serving => say(:serving)
    :resting => say(:resting)
  }
}

pub view StandingLabel(member: Member) {
  <span
    class="status"
    class.primary={member.standing is :serving}
    class.success={member.standing is :resting}
  >
    {standing_text(member.standing)}
    if member.until is some(day) { " {say(:until(day))}" }
  </span>
}

pub view PersonRecord(record: Record, today: Date) {
  live id = record.member.entry.id
  live stood_in = record.served.count(term => {
    term.holder.id != @id and term.stints.any(it => it.server.id == @id and it.span.first <= today)
  })

  <dl class="stats">
    <div>
      <dt>{say(:today)}</dt>
      <dd>{standing_text(record.member.standing)}</dd>
      if record.member.until is some(day) { <dd>{say(:until(day))}</dd> }
    </div>
    <div><dt>{say(:credits)}</dt><dd>{locale.number(record.member.credits)}</dd></div>
    <div><dt>{say(:stood_in)}</dt><dd>{locale.number(@stood_in)}</dd></div>
  </dl>
  if record.held.is_empty() and record.served.is_empty() {
    <p class="empty">{say(:nothing_yet)}</p>
  }
  if not record.held.is_empty() {
    <section class="held">
      <h2>{say(:held)}</h2>
      <ul class="list">
        for term in record.held.reversed() {
          <li>
            <div>
              <a href="/terms/{term.id}">{term.post}</a><small>{common.span_text(term.span)}</small>
            </div>
            <Coverage term={term}/>
            if term.stage is not :upcoming { <Credit term={term}/> }
          </li>
        }
      </ul>
    </section>
  }
  if not record.served.is_empty() {
    <Services person_id={@id} served={record.served} today={today}/>
  }
}

view Services(person_id: Text, served: [Summary], today: Date) {
  live own = served.flat_map(term => term.stints.filter(stint => stint.server.id == person_id))
  live scale = timeline.scale_for(@own.map(with_rest), today)

  <section class="served">
    <h2>{say(:served)}</h2>
    <div class="timeline">
      <Years scale={@scale}/>
      <ul>
        for term in served.reversed() {
          for stint in term.stints.reversed() if stint.server.id == person_id {
            <li>
              <div class="whole">
                <a href="/terms/{term.id}">
                  {say(
                    if term.holder.id == person_id {
                      :in_person(term.post)
                    } else {
                      :for_holder(term.post, term.holder.name)
                    }
                  )}
                </a>
                <small>{common.span_text(stint.span)}</small>
              </div>
              <Track
                bars={[
                  Bar { span: with_rest(stint), kind: :rest },
                  timeline.stint_bar(term, stint),
                ]}
                scale={@scale}
                today={today}
              />
            </li>
          }
        }
      </ul>
      <Legend kinds={[:in_person, :stand_in, :rest]}/>
    </div>
  </section>
}

fn with_rest(stint: Stint) -> Span {
  Span { first: stint.span.first, last: stint.rest_runs_through }
}

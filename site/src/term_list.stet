// A list of terms, each with who was named, who serves and its place on a timeline.
import locale
import messages
import time { Date }
import ../../share/calendar { Span }
import ../../src/terms { Summary }
import ./common
import ./timeline { Legend, Track, Years }

table Say                                | text: Literal? {
  needs_stand_in                         | `Needs a stand-in`
  needs_someone                          | `Needs someone to serve`
  nobody_served                          | `Nobody served`
  credited                               | `Credited`
  under_way                              | `Under way`
  no_credit                              | `No credit`
  days_served(served: Int, counted: Int) | `{served, number} of {counted, plural, one {# day} other {# days}} served`
  in_person                              | `In person`
  stand_in(names: Text)                  | `Stand-in: {names}`
}

Say is translated

// `free_runs` has the days that the reader could serve, by the term's id.
pub view TermList(summaries: [Summary], today: Date, free_runs: Map<Text, List<Span>> = Map()) {
  live scale = timeline.scale_for(summaries.map(term => term.span), today)

  <div class="timeline">
    <Years scale={@scale}/>
    <ul>
      for term in summaries {
        <li>
          <div>
            <a href="/terms/{term.id}">"{term.post} · {term.holder.name}"</a>
            <small>{common.span_text(term.span)}</small>
            if free_runs.get(term.id) is some(runs) and runs != [term.span] {
              <small class="free-days">{common.free_text(runs)}</small>
            }
          </div>
          <Coverage term={term}/>
          <Track bars={timeline.term_bars(term)} scale={@scale} today={today}/>
        </li>
      }
    </ul>
    <Legend kinds={[:in_person, :stand_in, :vacant]}/>
  </div>
}

// A list under a heading, or nothing if it would be empty.
pub view TermSection(
  title: Str,
  lead: Str = "",
  summaries: [Summary],
  today: Date,
  free_runs: Map<Text, List<Span>> = Map(),
  ...section,
) {
  if not summaries.is_empty() {
    <section ...>
      <hgroup>
        <h2>{title}</h2>
        if not lead.is_empty() { <p>{lead}</p> }
      </hgroup>
      <TermList summaries={summaries} today={today} free_runs={free_runs}/>
    </section>
  }
}

// Says in a few words how a term is covered.
pub view Coverage(term: Summary) {
  live others = term.stints.map(stint => stint.server).filter(who => who.id != term.holder.id)
  live stand_ins = Map.of(@others, who => (who.id, who.name)).values()

  if not term.vacancies.is_empty() {
    <span class="badge warning">
      {say(if term.is_holder_abroad { :needs_stand_in } else { :needs_someone })}
    </span>
  } else if term.stints.is_empty() {
    <span class="badge">{say(:nobody_served)}</span>
  } else if @stand_ins.is_empty() {
    <span class="badge">{say(:in_person)}</span>
  } else {
    <span class="badge primary stand-ins">{say(:stand_in(locale.list(@stand_ins)))}</span>
  }
}

// Says whether the holder of a term that has begun has the credit for it. If it has ended with
// days unserved, this gives the count too.
pub view Credit(term: Summary) {
  if term.is_credited {
    <span class="badge success">{say(:credited)}</span>
  } else {
    <span class="badge">
      {say(if term.stage is :ended { :no_credit } else { :under_way })}
    </span>
  }
  if term.stage is :ended and term.tally.served < term.span.day_count() {
    " "
    <small class="days-served muted">
      {say(:days_served(term.tally.served, term.tally.counted))}
    </small>
  }
}

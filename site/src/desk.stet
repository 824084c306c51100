// The secretary's part of the first screen.
import icons { Icon }
import messages
import time { Date }
import ../../src/agenda { Desk, SetUpStep }
import ./term_list { TermSection }

table Say            | text: Literal? {
  set_up             | `Set up the town''s records`
  rest_period        | `Enter the town''s name and the rest period`
  posts              | `Enter the posts`
  roll               | `Put people on the roll`
  terms              | `Record who has been named`
  done               | `Done`
  uncovered          | `Still to be covered`
  short_of_rest      | `Settled without a full rest`
  short_of_rest_lead | `These were settled before the rest period or the history changed. They stand unless you correct them.`
}

Say is translated

pub view SetUp(still_to_do: [SetUpStep]) {
  if not still_to_do.is_empty() {
    <div class="card stack set-up">
      <h2>{say(:set_up)}</h2>
      <ol class="list">
        for step in SetUpStep.all key step {
          <li>
            <div>
              match step {
                :rest_period => <a href="/town">{say(:rest_period)}</a>
                :posts => <a href="/posts">{say(:posts)}</a>
                :roll => <a href="/roll">{say(:roll)}</a>
                :terms => <a href="/terms">{say(:terms)}</a>
              }
            </div>
            if not still_to_do.has(step) {
              <span class="badge success"><Icon name={icons.check}/>{say(:done)}</span>
            }
          </li>
        }
      </ol>
    </div>
  }
}

pub view Watchlist(desk: Desk, today: Date) {
  <TermSection class="uncovered" title={say(:uncovered)} summaries={desk.uncovered} today={today}/>
  <TermSection
    class="short-of-rest"
    title={say(:short_of_rest)}
    lead={say(:short_of_rest_lead)}
    summaries={desk.short_of_rest}
    today={today}
  />
}

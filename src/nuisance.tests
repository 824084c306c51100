// Ana and Beto keep taking whichever steps are open to a member, all on one day. However long they
// go on, they mustn't fill anyone's mailbox or screen.
import calls { ExportCall, Seen }
import random
import server/scenarios { checkpoint, wait }
import ../share/calendar { Span, day, whole_year }
import ./arrangements
import ./arranging
import ./cast { Actor, Cast, mailed, name_for, would_cover }
import ./in_person
import ./main { play }
import ./posts

type Step = ask | offer | agree | back_out | serve | step_back | tick_post

// It doesn't matter whether the step is refused.
fn try_step(step: Step, caller: Actor, cast: Cast, term: Str, days: Span) {
  client = copy caller.client
  newest = client.send(Server.arrangements.for_term(term)).first().map(card => card.current)
  match step {
    :ask => _ = client.post_call(Server.arranging.ask(term, cast.beto.id, days, "Please?"))
    :offer => _ = client.post_call(Server.arranging.offer(term, days, "I could."))
    :agree => _ = client.post_call(Server.arranging.agree(newest?.id else return))
    :back_out => _ = client.post_call(Server.arranging.back_out(Seen.of(newest else return), "No"))
    :serve => _ = client.post_call(Server.in_person.serve(term, days))
    :step_back => for stint in caller.term(term).stints.filter(it => it.span.overlaps(days)) {
      _ = client.post_call(Server.in_person.step_back(stint.id))
    }
    :tick_post => for is_willing in [false, true] {
      _ = client.post_call(Server.posts.set_willing(cast.topil, is_willing))
    }
  }
}

test "whatever two members do in a day, they cause few emails and few rows" (seed: u32)
    with scenarios {
  set_time_limit(5m)
  play(() => {
    cast = Cast()
    term = name_for(cast.rosa, cast.ana, cast.topil, 2028)
    would_cover(cast.beto, cast.topil)
    wait(30s)  // for the mail that says that Ana was named
    (since, members) = (checkpoint(), [copy cast.ana, copy cast.beto])
    var rng = random.new(seed)
    for _ in 0..400 {
      // Half of the steps are for the whole term, and half for one day of it.
      one_day = day("2028-01-01").plus_days(rng.below(366)) else panic("a date")
      days = if rng.below(2) == 0 {
        whole_year(2028)
      } else {
        Span { first: one_day, last: one_day }
      }

      try_step(Step.all[rng.below(Step.all.size)], members[rng.below(2)], cast, term, days)
    }

    everyone_mailed = mailed(since)
    for name in Set.of(everyone_mailed) { expect everyone_mailed.count(it => it == name) <= 10 }
    expect 0 < cast.rosa.client.send(Server.arrangements.for_term(term)).size <= 10
    expect cast.rosa.term(term).stints.size <= 5
  })
}

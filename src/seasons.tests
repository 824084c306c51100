// Plays months of the town's life, with steps of every kind drawn at random, on both the server and
// plain_town.tests. After each step, the two have to agree on whether it was allowed, on what it
// warned of and on what people are shown, and whoever it affects has to have been mailed.
import calls { CallError, ExportCall, Seen }
import random
import server/scenarios { Checkpoint, becomes_true, checkpoint, wait }
import ../share/calendar { Span }
import ./account { signed_in }
import ./arrangements
import ./arranging
import ./cast {
  Actor, Cast, actor, copy_from_book, move_home, name_during, replace_account, save_phone, set_rest,
}
import ./corrections
import ./history
import ./in_person
import ./main { play }
import ./matching
import ./plain_town { Days, Person, PlainTown, date_of }
import ./posts
import ./terms

// How often each is drawn, and whether the model can ever refuse it.
table Step       | weight: Int | may_be_refused: Bool {
  name_holder    | 10          | true
  copy_book      | 1           | true
  tick_post      | 4           | true
  propose        | 12          | true
  agree          | 16          | true
  approve        | 14          | true
  turn_down      | 3           | true
  back_out       | 3           | true
  serve          | 3           | true
  step_back      | 3           | true
  cut_short      | 3           | true
  strike_service | 1           | false
  strike_term    | 1           | true
  move_last_day  | 4           | true
  move_home      | 2           | false
  change_rest    | 1           | false
  new_account    | 1           | false
  let_days_pass  | 7           | false
}

const names: List<Text> = ["Ana", "Beto", "Cira", "Dani", "Eva"]

// The lists have the server's side of what the model numbers.
type Season {
  model: PlainTown,
  rng: random.Rng,
  rosa: Actor,
  topil: Text,
  actors: List<Actor>,
  term_ids: List<Text> = [],
  deal_ids: List<Text> = [],
  caller: Int? = none,  // who took the last step, unless it was the secretary
  warned_of: Int = 0,   // the days in the last step's warning
}

fn Season.new(seed: Int) -> Season {
  Cast { rosa, ana, beto, cira, topil } = Cast()
  set_rest(rosa, 1)
  people = [true, false, false, true, false].map(is_abroad => Person { is_abroad })
  season = Season {
    model: PlainTown { people, rest_months: 1 },
    rng: random.new(seed),
    rosa,
    topil,
    actors: [ana, beto, cira, actor("Dani", :abroad), actor("Eva", :in_town)],
  }

  for person, someone in season.actors { save_phone(someone, season.login(person)) }
  season
}

// The name of this person's current account, which is also the phone that it has saved.
fn Season.login(self, person: Int) -> Text {
  account = @model.people[person].account
  if account == 0 { copy names[person] } else { "{names[person]}{account}" }
}

// What a scene calls a mail to their current account.
fn Season.mail_to(self, person: Int) -> Text {
  is_invited = @model.people[person].account == 0  // `invited` lowers an address's capitals.
  mailbox = if is_invited { @login(person).lower_ascii() } else { @login(person) }
  "MAIL {mailbox}@example.com"
}

fn span_of(days: Days) -> Span {
  Span { first: date_of(days.first), last: date_of(days.last) }
}

// Returns the call's result, or none if it was refused. Any other failure fails the test.
fn attempt<T>(call: fn() -> T fails CallError) -> T? {
  call() catch e {
    expect e.kind is :invalid | :forbidden
    return none
  }
}

fn Season.correct(edit self, correction: fn(Int) -> ExportCall<()>) -> ()? {
  @warned_of = try attempt(() => @rosa.insists(correction))
  ()
}

// ## Drawing what a step is about

fn Season.coin(edit self) -> Bool { @rng.below(2) == 0 }

// Mostly draws one that's likely to be accepted, since a refusal leads nowhere new.
fn Season.one_of(edit self, possible: [Int], likely: [Int]) -> Int? {
  pool = if likely.is_empty() or @rng.below(5) == 0 { possible } else { likely }
  if pool.is_empty() { none } else { pool[@rng.below(pool.size)] }
}

fn numbers(count: Int) -> List<Int> { List.filled_by(count, i => i) }

fn Season.a_person(edit self, is_abroad: Bool) -> Int {
  all = numbers(names.size)
  @one_of(all, all.filter(it => @model.people[it].is_abroad == is_abroad)) else panic("someone")
}

fn Season.live_terms(self) -> List<Int> {
  numbers(@model.terms.size).filter(term => not @model.terms[term].is_struck)
}

fn Season.a_term(edit self) -> Int? {
  all = @live_terms()
  likely = all.filter(
    term => not @model.vacancies(term).is_empty()
      and @model.people[@model.terms[term].holder].is_abroad
  )
  @one_of(all, likely)
}

fn Season.a_deal(edit self, is_likely: fn(arrangements.Status) -> Bool) -> Int? {
  all = numbers(@model.deals.size).filter(it => not @model.terms[@model.deals[it].term].is_struck)
  likely = all.filter(it => is_likely(@model.status(@model.deals[it])))
  if likely.is_empty() and @rng.below(4) > 0 { none } else { @one_of(all, likely) }
}

fn Season.a_service(edit self) -> (Int, terms.Stint)? {
  all = numbers(@model.services.size)
  number = try @one_of(all, all.filter(it => @model.services[it].days.last >= @model.today))
  service = @model.services[number]
  stints = @rosa.term(@term_ids[service.term]).stints
  (
    number,
    copy (stints.first_where(it => it.span == span_of(service.days)) else panic("it's listed")),
  )
}

fn Season.some_days(edit self, from: Int) -> Days {
  first = from + @rng.below(if @coin() { 15 } else { 90 })
  Days { first, last: first + @rng.below(25) }
}

// Mostly some or all of a stretch that needs someone, but sometimes a day too many.
fn Season.a_part(edit self, term: Int) -> Days {
  stretches = @model.vacancies(term)
  var days = stretches.get(@rng.below(max(stretches.size, 1))) else @model.terms[term].days
  if @coin() { days.first += @rng.below(days.last - days.first + 1) }
  if @coin() { days.last -= @rng.below(days.last - days.first + 1) }
  if @rng.below(12) == 0 { days.first -= 1 }
  if @rng.below(12) == 0 { days.last += 1 }
  days
}

// ## The steps

// Returns whether the model allowed it and whether the server did, or none if there was nothing to
// take it on.
fn Season.take(edit self, step: Step) -> (Bool, Bool)? {
  @caller = none
  @warned_of = 0
  match step {
    :name_holder | :copy_book => @add_term(step)
    :propose | :serve | :strike_term => @act_on_term(step)
    :agree | :approve | :turn_down | :back_out => @act_on_deal(step)
    :step_back | :cut_short | :strike_service => @act_on_service(step)
    :move_last_day => @move_a_handover()
    :tick_post => {
      (person, is_willing) = (@rng.below(names.size), @rng.below(5) > 0)
      sent =
        attempt(() => @actors[person].client.send(Server.posts.set_willing(@topil, is_willing)))
      (@model.set_willing(person, is_willing), sent is not none)
    }
    :move_home | :change_rest | :new_account | :let_days_pass => {
      @change_the_town(step)
      (true, true)
    }
  }
}

fn Season.add_term(edit self, step: Step) -> (Bool, Bool) {
  (holder, server) = (@a_person(true), @a_person(false))

  // Half of the terms from the book are from around the start day.
  days = @some_days(
    if step is :name_holder { @model.today - 8 } else if @coin() { @model.today - 50 } else { -20 }
  )
  (is_allowed, id) = if step is :copy_book {
    (
      @model.copy_from_book(holder, server, days),
      attempt(() => copy_from_book(@rosa, @actors[holder], @actors[server], @topil, span_of(days))),
    )
  } else {
    (
      @model.name(holder, days),
      attempt(() => name_during(@rosa, @actors[holder], @topil, span_of(days))),
    )
  }

  if id is some(added) { @term_ids.push(added) }
  (is_allowed, id is not none)
}

fn Season.act_on_term(edit self, step: Step) -> (Bool, Bool)? {
  agreed = @model.services.filter(it => it.deal is not none).map(it => it.term)
  term =
    try (if step is :strike_term and @coin() { @one_of(@live_terms(), agreed) } else { @a_term() })
  (id, holder) = (copy @term_ids[term], copy @actors[@model.terms[term].holder])
  if step is :strike_term {
    sent = @correct(days => Server.corrections.strike_term(id, "A slip", warned_of: days))
    return (@model.strike_term(term), sent is not none)
  }

  (is_by_holder, days) = (@coin(), @a_part(term))
  if is_by_holder { @caller = @model.terms[term].holder }
  if step is :serve {
    caller = if is_by_holder { holder } else { copy @rosa }
    sent = attempt(() => caller.serves(id, span_of(days)))
    return (@model.serve_in_person(term, days, not is_by_holder), sent is not none)
  }

  everyone = numbers(names.size)
  resident = try @one_of(
    everyone,
    everyone.filter(it => not @model.people[it].is_abroad and @model.is_free(it, term, days)),
  )
  if not is_by_holder { @caller = resident }
  made = attempt(() => if is_by_holder {
    holder.asks(@actors[resident], id, part: span_of(days))
  } else {
    @actors[resident].offers(id, part: span_of(days))
  })

  if made is some(deal_id) { @deal_ids.push(deal_id) }
  (@model.propose(term, resident, days, is_by_holder), made is not none)
}

fn Season.move_a_handover(edit self) -> (Bool, Bool)? {
  all = @live_terms()
  served_to_the_end = all.filter(term => {
    end = @model.terms[term].days.last
    end >= @model.today and @model.services.any(it => it.term == term and it.days.last == end)
  })

  term = try (if @coin() { @a_term() } else { @one_of(all, served_to_the_end) })
  added = if @rng.below(6) == 0 { 90 + @rng.below(3) } else { @rng.below(20) - 1 }
  (rosa, id, last) = (copy @rosa, copy @term_ids[term], @model.terms[term].days.last + added)
  sent = @correct(days => rosa.moving(id, date_of(last), warned_of: days))
  (@model.move_last_day(term, last), sent is not none)
}

fn Season.act_on_deal(edit self, step: Step) -> (Bool, Bool)? {
  number = try @a_deal(status => match step {
    :agree => status is :awaits_holder | :awaits_stand_in
    :back_out => status is :approved | :awaits_secretary
    else => status is :awaits_secretary
  })

  (deal, id) = (copy @model.deals[number], copy @deal_ids[number])
  is_by_holder = if step is :agree and @rng.below(8) > 0 {
    deal.holder_yes is none
  } else {
    @coin()
  }

  person = if is_by_holder { @model.holder_of(deal) } else { deal.stand_in }
  side = copy @actors[person]
  if step is :agree | :back_out { @caller = person }
  (is_allowed, sent) = match step {
    :agree => (@model.agree(number, is_by_holder), attempt(() => side.agrees(id)))
    :approve => (@model.approve(number), attempt(() => @rosa.approves(id)))
    :turn_down => (
      @model.end(number, :by_secretary),
      attempt(() => @rosa.client.send(Server.arranging.refuse(id, ""))),
    )
    else => (
      @model.end(number, if is_by_holder { :by_holder } else { :by_stand_in }),
      attempt(() => side.backs_out(@term_ids[deal.term], id)),
    )
  }

  (is_allowed, sent is not none)
}

fn Season.act_on_service(edit self, step: Step) -> (Bool, Bool)? {
  (number, stint) = try @a_service()
  (service, seen) = (copy @model.services[number], Seen.of(stint))
  if step is :step_back { @caller = service.server }
  last = service.days.first - 1 + @rng.below(service.days.last - service.days.first + 2)
  (is_allowed, sent) = match step {
    :step_back => (
      @model.step_back(number),
      attempt(() => @actors[service.server].client.send(Server.in_person.step_back(stint.id))),
    )
    :cut_short => (
      @model.cut_short(number, last),
      @correct(days => Server.corrections.cut_short(seen, date_of(last), "Ill", warned_of: days)),
    )
    else => (
      @model.strike_service(number),
      @correct(days => Server.corrections.strike_service(seen, "Ill", warned_of: days)),
    )
  }

  (is_allowed, sent is not none)
}

fn Season.change_the_town(edit self, step: Step) {
  // Whichever side is larger tends to lose someone, so that both keep some people.
  person = @a_person(@model.people.count(it => it.is_abroad) > 2)
  match step {
    :move_home => {
      @model.people[person].is_abroad = not @model.people[person].is_abroad
      move_home(@actors[person], if @model.people[person].is_abroad { :abroad } else { :in_town })
    }
    :change_rest => {
      @model.rest_months = @rng.below(3)
      set_rest(@rosa, @model.rest_months)
    }
    :new_account => {
      @caller = person  // They have no account at the moment that their requests end.
      (to_old_account, since) = (@mail_to(person), checkpoint())
      @model.replace_account(person)
      @actors[person] = replace_account(@rosa, @actors[person], @login(person))
      expect becomes_true(20s, () => since.outgoing_calls(to_old_account).size == 1)
      save_phone(@actors[person], @login(person))
    }
    else => @let_pass(if @coin() { 1 } else { 1 + @rng.below(15) })
  }
}

// A session lasts 30 days, so everyone signs in again.
fn Season.let_pass(edit self, days: Int) {
  @model.today += days
  wait(24h * days, jumps: 1)
  @rosa.client = signed_in("Rosa")
  for person in 0..names.size { @actors[person].client = signed_in(@login(person)) }
}

// ## What people are shown

fn Season.compare_roll(self) {
  shown = @rosa.client.send(Server.history.members())
  for person, name in names {
    member = shown.first_where(it => it.entry.name == name) else panic("they're on the roll")
    (standing, until) = @model.standing(person)
    expect (member.standing, member.until) == (standing, until.map(date_of))
    expect member.credits == @model.credits(person)
  }
}

fn Season.compare_terms(self) {
  (begun, current) =
    (@rosa.client.send(Server.history.all_terms()), @rosa.client.send(Server.terms.current()))
  expect begun.size == @live_terms().count(it => @model.terms[it].days.first <= @model.today)
  expect current.size == @live_terms().count(it => @model.terms[it].days.last >= @model.today)
  listed = begun + current
  for term in @live_terms() {
    shown = listed.first_where(it => it.id == @term_ids[term]) else panic("it's listed")
    services = @model.services.filter(it => it.term == term).sorted_by(it => it.days.first)
    expect shown.holder.name == names[@model.terms[term].holder]
    expect shown.stints.map(it => (copy it.server.name, it.span))
      == services.map(it => (copy names[it.server], span_of(it.days)))
    expect shown.stints.map(it => it.rest_runs_through)
      == services.map(it => date_of(@model.rests_through(it)))
    expect shown.vacancies == @model.vacancies(term).map(span_of)
    expect (shown.tally.served, shown.tally.counted) == @model.tally(term)
    expect shown.is_credited == @model.is_credited(term)
  }
}

fn Season.compare_candidates(self, term: Int) {
  holder = @model.terms[term].holder
  shown = @actors[holder].client.send(Server.matching.options(@term_ids[term])).candidates
  open = @model.vacancies(term)
  expect (shown is not none) == (@model.people[holder].is_abroad and not open.is_empty())
  candidates = shown else return
  willing = numbers(names.size)
    .filter(it => @model.people[it].is_willing and not @model.people[it].is_abroad)
  expect candidates.map(it => copy it.who.name).sorted() == willing.map(it => copy names[it])
  for person in willing {
    candidate = candidates.first_where(it => it.who.name == names[person]) else panic("it's listed")
    runs = @model.free_runs(person, term)
    expect candidate.runs == runs.map(span_of) and (candidate.obstacle is none) == (runs == open)
  }
}

fn Season.compare_cards(self, term: Int, person: Int) {
  shown = @actors[person].client.send(Server.arrangements.for_term(@term_ids[term])).reversed()
  theirs = numbers(@model.deals.size).filter(it => {
    deal = @model.deals[it]
    deal.term == term and (deal.stand_in == person or @model.holder_of(deal) == person)
  })

  expect shown.map(card => copy card.current.id) == theirs.map(it => copy @deal_ids[it])
  for at, number in theirs {
    (deal, (has_holders, has_stand_ins)) = (copy @model.deals[number], @model.shows_phones(number))
    expect shown[at].current.status == @model.status(deal)
    expect shown[at].holder_contact.phone
      == if has_holders { @login(@model.holder_of(deal)) } else { "" }
    expect shown[at].stand_in_contact.phone
      == if has_stand_ins { @login(deal.stand_in) } else { "" }
  }
}

// What has become of each request that was open before a part was settled.
fn Season.compare_requests(self, before: PlainTown) {
  for number, deal in before.deals {
    if not before.is_open(deal) { continue }
    shown = @rosa.card(@term_ids[deal.term], @deal_ids[number])
    expect shown.current.status == @model.status(@model.deals[number])
  }
}

// Whoever's affairs someone else has changed is mailed, and so is the secretary when it's theirs to
// check.
fn Season.expect_mail(self, before: PlainTown, since: Checkpoint) {
  for person in 0..names.size {
    if @caller == person or @model.affairs(person) == before.affairs(person) { continue }
    expect becomes_true(20s, () => not since.outgoing_calls(@mail_to(person)).is_empty())
  }

  due = @model.mails_to_secretary() - before.mails_to_secretary()
  expect becomes_true(20s, () => since.outgoing_calls("MAIL rosa@example.com").size >= due)
  wait(2s)  // so that none of this step's mail is taken for the next one's
  expect since.outgoing_calls("MAIL rosa@example.com").size == due
}

// Returns each step that was taken and whether it was allowed, the kinds that were warned of, and
// the town at the end.
fn play_season(seed: Int, step_count: Int) -> (List<(Step, Bool)>, Set<Step>, PlainTown) {
  var season = Season(seed), taken = List<(Step, Bool)>(), warned = Set<Step>()
  deck = Step.all.flat_map(step => List.filled(step.weight, step))
  for _ in 0..step_count {
    step = deck[season.rng.below(deck.size)]
    (before, since) = (copy season.model, checkpoint())
    (by_model, by_server) = season.take(step) else continue
    expect (step, by_server) == (step, by_model)
    expect (step, season.warned_of) == (step, season.model.warning_since(before))
    taken.push((step, by_model))
    if season.warned_of > 0 { warned.add(step) }
    if step is not :let_days_pass { season.expect_mail(before, since) }
    if by_model and step is :approve | :serve | :name_holder | :move_last_day {
      season.compare_requests(before)
    }

    season.compare_roll()
    season.compare_terms()
    if season.a_term() is some(term) {
      season.compare_candidates(term)
      expect season.rosa.client.send(Server.terms.one(season.term_ids[term])).outlook
        == season.model.outlook(term)
    }

    if season.a_deal(status => status is not :ended(_) | :lapsed) is some(number) {
      deal = copy season.model.deals[number]
      for person in [deal.stand_in, season.a_person(true)] {
        season.compare_cards(deal.term, person)
      }
    }
  }

  (taken, warned, season.model)
}

test "as days pass and plans change, the server agrees with the model" (seed: u32) with scenarios {
  set_time_limit(5m)
  play(() => { _ = play_season(seed, 250) })
}

test "a long season has every kind of step, both accepted and refused" with scenarios {
  set_time_limit(5m)
  play(() => {
    (taken, warned, town) = play_season(4, 700)
    endings = town.deals.filter_map(deal => deal.ending)
    expect endings.has(:superseded) and endings.has(:not_free)
    expect Step.all.filter(step => not taken.has((step, true))) == []
    expect Step.all.filter(step => step.may_be_refused and not taken.has((step, false))) == []
    expect Step.all.filter(step => warned.has(step))
      == [:cut_short, :strike_service, :strike_term, :move_last_day]
  })
}

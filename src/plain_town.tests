// A slow, plain model of the town, written from NOTES.md. It goes a day at a time, and calls none
// of the server's code. Each step returns whether it's allowed. People, terms and deals are
// numbered.
import time { Date }
import ./arrangements { Status }
import ./history { Standing }
import ./records { Ending }
import ./terms { Outlook }

// Day 0 is 2027-03-01, when a scene starts. It's the town's start day.
pub fn date_of(day: Int) -> Date {
  Date { year: 2027, month: 3, day: 1 }.plus_days(day) else panic("a date")
}

pub data Days { first: Int, last: Int }

fn Days.has(self, day: Int) -> Bool { @first <= day and day <= @last }
fn Days.shares_a_day(self, other: Days) -> Bool { @all().any(day => other.has(day)) }
fn Days.all(self) -> List<Int> { List.filled_by(@last - @first + 1, i => @first + i) }

// `account` goes up by one whenever they're given a new one.
pub data Person { is_abroad: Bool, is_willing: Bool = false, account: Int = 0 }
pub data Term { holder: Int, days: Days, is_struck: Bool = false }
pub data Service { term: Int, server: Int, days: Days, deal: Int? = none }

// Each yes is the account that gave it.
pub data Deal {
  term: Int,
  stand_in: Int,
  days: Days,
  made_on: Int,
  holder_yes: Int? = none,
  stand_in_yes: Int? = none,
  is_approved: Bool = false,
  ending: Ending? = none,
}

pub data PlainTown {
  people: List<Person>,
  rest_months: Int,
  today: Int = 0,
  terms: List<Term> = [],
  services: List<Service> = [],
  deals: List<Deal> = [],
  // each term whose holder abroad said they'd serve, and the day
  homecomings: List<(Int, Int)> = [],
}

// ## Who is free, and what each person is shown

// A rest goes on until the date on which it began comes round that many times.
fn PlainTown.rests_until(self, last_served: Int) -> Int {
  start = date_of(last_served + 1)
  rested_on = (start.year * 12 + start.month + @rest_months, Int(start.day))
  var day = last_served
  loop {
    next = date_of(day + 1)
    if (next.year * 12 + next.month, Int(next.day)) >= rested_on { return day }
    day += 1
  }
}

fn PlainTown.is_covered(self, term: Int, day: Int) -> Bool {
  @services.any(it => it.term == term and it.days.has(day))
}

fn PlainTown.serves_on(self, person: Int, day: Int) -> Bool {
  @services.any(it => it.server == person and it.days.has(day))
}

fn PlainTown.terms_held_on(self, person: Int, day: Int) -> List<Int> {
  List.filled_by(@terms.size, term => term).filter(term => {
    not @terms[term].is_struck and @terms[term].holder == person and @terms[term].days.has(day)
  })
}

pub fn PlainTown.is_free(self, person: Int, term: Int, days: Days) -> Bool {
  for day in days.all() {
    if @serves_on(person, day) { return false }
    if @terms_held_on(person, day).any(own => own != term and not @is_covered(own, day)) {
      return false
    }
  }

  @services.filter(it => it.server == person and it.term != term).all(other => {
    if other.days.first < days.first {
      @rests_until(other.days.last) < days.first
    } else {
      @rests_until(days.last) < other.days.first
    }
  })
}

// Groups days that are in order into unbroken runs.
fn runs_of(days: [Int]) -> List<Days> {
  days.filter(day => not days.has(day - 1)).map(first => {
    var last = first
    while days.has(last + 1) { last += 1 }
    Days { first, last }
  })
}

fn PlainTown.uncovered(self, term: Int) -> List<Int> {
  @terms[term].days.all().filter(day => day >= @today and not @is_covered(term, day))
}

pub fn PlainTown.vacancies(self, term: Int) -> List<Days> { runs_of(@uncovered(term)) }

pub fn PlainTown.free_runs(self, person: Int, term: Int) -> List<Days> {
  runs_of(@uncovered(term).filter(day => @is_free(person, term, Days { first: day, last: day })))
}

fn PlainTown.is_a_part(self, term: Int, days: Days) -> Bool {
  days.all().all(day => @uncovered(term).has(day))
}

// How many of its days were served, and how many count.
pub fn PlainTown.tally(self, term: Int) -> (Int, Int) {
  days = @terms[term].days
  counted = days.all().filter(day => day >= 0 or not days.has(0) or @is_covered(term, day))
  (counted.count(day => @is_covered(term, day)), counted.size)
}

pub fn PlainTown.is_credited(self, term: Int) -> Bool {
  (served, counted) = @tally(term)
  @terms[term].days.last < @today and served > counted - served
}

// This covers one more day at a time, until the credit would be earned.
pub fn PlainTown.outlook(self, term: Int) -> Outlook? {
  if @terms[term].days.last < @today { return none }
  (served, counted) = @tally(term)
  for more in 0..=@uncovered(term).size {
    if served + more > counted - served - more {
      return if more == 0 { :enough } else { :short_by(more) }
    }
  }

  :too_few_left
}

pub fn PlainTown.credits(self, person: Int) -> Int {
  List
    .filled_by(@terms.size, term => term)
    .count(term => @terms[term].holder == person and @is_credited(term))
}

// These two go on from a service for as long as its term has its server serving, or else resting.
pub fn PlainTown.serves_through(self, service: Service) -> Int {
  last_of_run(service.days.last, @parts_like(service))
}

pub fn PlainTown.rests_through(self, service: Service) -> Int {
  with_rests = @parts_like(service).map(it => Days { ..it, last: @rests_until(it.last) })
  last_of_run(service.days.last, with_rests)
}

fn PlainTown.parts_like(self, service: Service) -> List<Days> {
  @services.filter(it => it.term == service.term and it.server == service.server).map(it => it.days)
}

fn last_of_run(from: Int, taken: [Days]) -> Int {
  var day = from
  while taken.any(it => it.has(day + 1)) { day += 1 }
  day
}

pub fn PlainTown.standing(self, person: Int) -> (Standing, Int?) {
  own = @services.filter(it => it.server == person and it.days.first <= @today)
  if own.first_where(it => it.days.has(@today)) is some(now) {
    return (:serving, @serves_through(now))
  }

  until = own.map(it => @rests_through(it)).max() else return (:free, none)
  if until < @today { (:free, none) } else { (:resting, until) }
}

pub fn PlainTown.status(self, deal: Deal) -> Status {
  if deal.ending is some(ending) { return :ended(ending) }
  match (deal.is_approved, deal.days.last < @today, deal.holder_yes, deal.stand_in_yes) {
    (true, _, _, _) => :approved
    (_, true, _, _) => :lapsed
    (_, _, none, _) => :awaits_holder
    (_, _, _, none) => :awaits_stand_in
    else => :awaits_secretary
  }
}

pub fn PlainTown.holder_of(self, deal: Deal) -> Int { @terms[deal.term].holder }

pub fn PlainTown.is_open(self, deal: Deal) -> Bool {
  not @terms[deal.term].is_struck
    and @status(deal) is :awaits_holder | :awaits_stand_in | :awaits_secretary
}

// Whether this deal's card has the holder's phone, and whether it has the stand-in's.
pub fn PlainTown.shows_phones(self, number: Int) -> (Bool, Bool) {
  deal = @deals[number]
  stands = @services.any(it => it.deal == number and @today <= it.days.last) or @is_open(deal)
  (
    stands and deal.holder_yes == @people[@holder_of(deal)].account,
    stands and deal.stand_in_yes == @people[deal.stand_in].account,
  )
}

// All that has been settled for someone, or is open between them and another.
pub data Affairs { terms: List<Term>, services: List<Service>, requests: List<(Int, Days)> }

pub fn PlainTown.affairs(self, person: Int) -> Affairs {
  Affairs {
    terms: @terms.filter(it => it.holder == person),
    services: @services.filter(it => it.server == person or @terms[it.term].holder == person),
    requests: @deals
      .filter(it => @is_open(it) and (it.stand_in == person or @holder_of(it) == person))
      .map(it => (it.term, it.days)),
  }
}

// How many emails the secretary should have had in all.
pub fn PlainTown.mails_to_secretary(self) -> Int {
  Set.of(@homecomings).size
    + @deals.count(it => it.holder_yes is not none and it.stand_in_yes is not none)
}

// ## Naming and serving

pub fn PlainTown.name(edit self, holder: Int, days: Days) -> Bool {
  if days.last < @today or days.all().any(day => not @terms_held_on(holder, day).is_empty()) {
    return false
  }

  (term, is_abroad) = (@terms.size, @people[holder].is_abroad)
  if not is_abroad and not @is_free(holder, term, days) { return false }
  @terms.push(Term { holder, days })
  if not is_abroad { @cover(Service { term, server: holder, days }) }
  true
}

pub fn PlainTown.copy_from_book(edit self, holder: Int, server: Int, days: Days) -> Bool {
  if days.first >= 0 { return false }
  if days.all().any(
    day => day >= @today or @serves_on(server, day) or not @terms_held_on(holder, day).is_empty()
  ) {
    return false
  }

  @services.push(Service { term: @terms.size, server, days })
  @terms.push(Term { holder, days })
  true
}

pub fn PlainTown.serve_in_person(edit self, term: Int, days: Days, is_by_secretary: Bool) -> Bool {
  holder = @terms[term].holder
  if not @is_a_part(term, days) { return false }
  if (is_by_secretary and @people[holder].is_abroad) or not @is_free(holder, term, days) {
    return false
  }

  own_parts =
    @services.filter(it => it.term == term and it.deal is none).map(it => it.days) + [days]
  if own_parts.count(it => it.first > @today) > 5 { return false }
  if @people[holder].is_abroad { @homecomings.push((term, @today)) }
  @cover(Service { term, server: holder, days })
  true
}

fn PlainTown.cover(edit self, service: Service) {
  @services.push(service)
  @close_requests(service)
}

// What this part alone rules out is what a town with nothing else in it wouldn't allow.
fn PlainTown.close_requests(edit self, service: Service) {
  alone = PlainTown { people: @people, rest_months: @rest_months, services: [service] }
  for number in 0..@deals.size {
    deal = copy @deals[number]
    if not @is_open(deal) { continue }
    if deal.term == service.term {
      if deal.days.shares_a_day(service.days) { @deals[number].ending = :superseded }
    } else if not alone.is_free(deal.stand_in, deal.term, @days_left(deal)) {
      @deals[number].ending = :not_free
    }
  }
}

pub fn PlainTown.step_back(edit self, number: Int) -> Bool {
  Service { server, days, deal, .. } = copy @services[number]
  if deal is not none or not @people[server].is_abroad or days.first <= @today { return false }
  @services.remove(number)
  true
}

pub fn PlainTown.set_willing(edit self, person: Int, is_willing: Bool) -> Bool {
  if @people[person].is_abroad { return false }
  @people[person].is_willing = is_willing
  true
}

// ## Arrangements

fn PlainTown.can_go_ahead(self, deal: Deal) -> Bool {
  @people[@holder_of(deal)].is_abroad
    and not @people[deal.stand_in].is_abroad
    and @is_free(deal.stand_in, deal.term, @days_left(deal))
}

fn PlainTown.days_left(self, deal: Deal) -> Days {
  Days { first: max(deal.days.first, @today), last: deal.days.last }
}

pub fn PlainTown.propose(
  edit self,
  term: Int,
  stand_in: Int,
  days: Days,
  is_by_holder: Bool,
) -> Bool {
  deal = Deal { term, stand_in, days, made_on: @today }
  if not @is_a_part(term, days) { return false }
  if not @can_go_ahead(deal) or (is_by_holder and not @people[stand_in].is_willing) { return false }
  theirs = @deals.filter(it => it.term == term and it.stand_in == stand_in)
  if theirs.any(it => @is_open(it) and it.days.shares_a_day(days))
      or theirs.count(it => it.made_on == @today) == 5 {
    return false
  }

  @deals.push(deal)
  @sign(@deals.size - 1, is_by_holder)
  true
}

fn PlainTown.sign(edit self, number: Int, is_by_holder: Bool) {
  if is_by_holder {
    @deals[number].holder_yes = @people[@holder_of(@deals[number])].account
  } else {
    @deals[number].stand_in_yes = @people[@deals[number].stand_in].account
  }
}

pub fn PlainTown.agree(edit self, number: Int, is_by_holder: Bool) -> Bool {
  deal = copy @deals[number]
  if not @is_open(deal) { return false }
  if (if is_by_holder { deal.holder_yes } else { deal.stand_in_yes }) is not none { return true }
  if not @can_go_ahead(deal) { return false }
  waiting = @deals.filter(it => it.term == deal.term and @status(it) is :awaits_secretary)
  if waiting.any(it => it.days.shares_a_day(deal.days)) { return false }
  @sign(number, is_by_holder)
  true
}

pub fn PlainTown.approve(edit self, number: Int) -> Bool {
  deal = copy @deals[number]
  if @status(deal) is not :awaits_secretary or not @can_go_ahead(deal) { return false }

  @deals[number].is_approved = true
  @cover(Service { term: deal.term, server: deal.stand_in, days: @days_left(deal), deal: number })
  true
}

pub fn PlainTown.end(edit self, number: Int, ending: Ending) -> Bool {
  is_to_come = @services.any(it => it.deal == number and @today < it.days.first)
  if not @is_open(@deals[number]) and (ending is :by_secretary or not is_to_come) { return false }
  @services.retain(it => it.deal != number)
  @deals[number].ending = ending
  true
}

pub fn PlainTown.replace_account(edit self, person: Int) {
  @people[person].account += 1
  for number in 0..@deals.size {
    deal = copy @deals[number]
    has_agreed = (deal.holder_yes is not none and @holder_of(deal) == person)
      or (deal.stand_in_yes is not none and deal.stand_in == person)
    if has_agreed and @is_open(deal) { @deals[number].ending = :unlinked }
  }
}

// ## Corrections

// The number of days that whoever changed the town from `before` had to be warned of, or else 0.
pub fn PlainTown.warning_since(self, before: PlainTown) -> Int {
  for term, was in before.terms {
    added = @terms[term].days.last - was.days.last
    if added > 90 { return added }
  }

  before.services.sum(was => was.days.all()
    .count(day => { day < before.today and not @serves_on(was.server, day) }))
}

pub fn PlainTown.cut_short(edit self, number: Int, last: Int) -> Bool {
  edit days = @services[number].days
  if not days.has(last) or last == days.last { return false }
  days.last = last
  true
}

pub fn PlainTown.move_last_day(edit self, term: Int, last: Int) -> Bool {
  Term { holder, days, .. } = copy @terms[term]
  if days.last < @today or last <= days.last { return false }
  added = Days { first: days.last + 1, last }
  if added.all().any(day => not @terms_held_on(holder, day).is_empty()) { return false }

  in_person =
    @services.find_where(it => it.term == term and it.deal is none and it.days.has(days.last))
  if in_person is some(number) {
    if not @is_free(holder, term, added) { return false }
    @services[number].days.last = last
    @close_requests(Service { term, server: holder, days: added })
  }

  @terms[term].days.last = last
  true
}

pub fn PlainTown.strike_service(edit self, number: Int) -> Bool {
  if @services.remove(number).deal is some(deal) { @deals[deal].ending = :by_secretary }
  true
}

pub fn PlainTown.strike_term(edit self, term: Int) -> Bool {
  if @services.any(it => it.term == term and it.deal is not none) { return false }
  @services.retain(it => it.term != term)
  @terms[term].is_struck = true
  true
}

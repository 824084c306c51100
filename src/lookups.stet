// The ways of finding rows that several modules share.
part of state

pub fn State.arrangements_for(self, term_id: Str) -> List<(Text, Arrangement)> {
  @arrangements.all_with_key(it => it.term, term_id).to_list()
}

pub fn State.arrangements_with_stand_in(self, person_id: Str) -> List<(Text, Arrangement)> {
  @arrangements.all_with_key(it => it.stand_in, person_id).to_list()
}

pub fn State.open_arrangements(self, term_id: Str, today: Date) -> List<Arrangement> {
  claim every id: Text {
    if @arrangements.row(id) is some(request)
        and request.term_id == term_id
        and request.is_open(today) {
      result.has(request)
    }
  }

  @arrangements_for(term_id).map(row => row.1).filter(it => it.is_open(today))
}

// Nobody is named until the town has chosen its rest period, so the 0 never decides anything.
pub fn State.rest_months(self) -> records.RestMonths {
  claim if @town is some(town) { result == town.rest_months }

  @town?.rest_months else 0
}

pub fn State.start_day(self) -> Date? { @town?.start_day }

pub fn State.terms_held_by(self, person_id: Str) -> List<(Text, Term)> {
  claim result == @terms.entries().filter(row => row.1.holder_id == person_id)

  held = @terms.all_with_key(it => it.holder, person_id).to_list()
  spec theirs = @terms.entries().filter(row => row.1.holder_id == person_id)
  prove every row in held { theirs.has(row) }
  prove theirs.strictly_sorted((a, b) => a.0 < b.0)
  prove held.strictly_sorted((a, b) => a.0 < b.0)
  proof same_members_sorted(held, theirs, (a, b) => a.0 < b.0)
  held
}

pub fn State.services_by(self, person_id: Str) -> List<(Text, Service)> {
  // The rules and the mutations both call this, so only these claims would notice a missing row.
  claim every (id, service) in result {
    @services.row(id) == service and service.server_id == person_id
  }

  claim every id: Text {
    if @services.row(id) is some(service) and service.server_id == person_id {
      result.has((id, service))
    }
  }

  @services.all_with_key(it => it.server, person_id).to_list()
}

pub fn State.services_in(self, term_id: Str) -> List<(Text, Service)> {
  claim every (id, service) in result {
    @services.row(id) == service and service.term_id == term_id
  }

  claim every id: Text {
    if @services.row(id) is some(service) and service.term_id == term_id {
      result.has((id, service))
    }
  }

  @services.all_with_key(it => it.term, term_id).to_list()
}

pub fn State.account_of(self, person_id: Str) -> Text? {
  claim if result is some(account_id) {
    @links.row(account_id) == person_id
  } else {
    every account_id: Text { @links.row(account_id) != person_id }
  }

  @links.find(it => it.person, person_id).map(found => found.0)
}

pub fn State.name_of(self, person_id: Str) -> Text {
  @roll.get(person_id)?.name else panic("a person who is in the records isn't removed")
}

// The name on the roll, or else the one that the account gave.
pub fn State.name_of_account(self, account_id: Str) -> Text {
  if @links.get(account_id) is some(id) { @name_of(id) } else { @names.get(account_id) else "" }
}

pub fn State.signature(self, account_id: Str, at: Moment) -> Signature {
  Signature { account_id, at, name: @name_of_account(account_id) }
}

pub fn State.signer_name(self, signature: Signature) -> Text {
  signature.name
    else @old_signers.get(signature.account_id)
    else @name_of_account(signature.account_id)
}

// The ids of those who would cover this post, still live in town, and have an account to answer by.
pub fn State.residents_willing(self, post_id: Str) -> List<Text> {
  claim every id: Text {
    result.has(id) == availability.would_cover(self, id, post_id)
  }

  @willing.all()
    .under(post_id)
    .keys()
    .map(key => key.1)
    .filter(id => @lives_in_town(id) and @account_of(id) is not none)
}

pub fn State.lives_in_town(self, person_id: Str) -> Bool { @roll.get(person_id)?.home == :in_town }

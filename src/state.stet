// What the server saves. Rows are held in memory, and each change is synced to a log on disk before
// the reply is sent. records.stet has the rows' types, and rules.stet what every change must obey.
import server/members
import server/saved_state
import server/store
import ./records { Name, Person, Post, Town }
import ./roles { Role }
import ./rules

pub type State {
  pub town: Town? = none,
  pub names: store.Table<Text, Name> = store.Table(),  // what each account calls itself, by its id
  pub roll: store.Table<Text, Person> = store.Table(),

  // The id of the person on the roll that each account belongs to, by the account's id.
  pub links: store.Table<Text, Text, store.InMemory, LinkIndexes> = store.Table(),
  pub posts: store.Table<Text, Post> = store.Table(),

  // When each person said that they would cover a post, by the post's id and theirs.
  pub willing: store.Table<(Text, Text), Moment> = store.Table(),
}

pub State is store.Tables

pub data LinkIndexes { person: store.Index<Text> }

pub LinkIndexes is store.Indexes<Text, Text> {
  fn add_keys(edit self, _account_id: Text, person_id: Text) { @person.add_unique(person_id) }
}

pub fn State.account_of(self, person_id: Str) -> Text? {
  @links.find(it => it.person, person_id).map(found => found.0)
}

pub fn State.name_of(self, person_id: Str) -> Text {
  @roll.get(person_id)?.name else panic("a person who is in the records isn't removed")
}

// The ids of those who would cover this post, and still live in town.
pub fn State.residents_willing(self, post_id: Str) -> List<Text> {
  @willing.all().under(post_id).keys().map(key => key.1).filter(id => @lives_in_town(id))
}

pub fn State.lives_in_town(self, person_id: Str) -> Bool { @roll.get(person_id)?.home == :in_town }

pub const database = saved_state.Database<State>.new()

// Users sign in with an email address that they've shown is theirs. Their session is in a cookie.
pub const store_options: saved_state.Options = saved_state.Options {
  members: members.Options {
    token_transport: :cookie,
    names: :confirmed_emails,
    top_role: Role.admin.rank(),  // So that an admin who leaves can be removed by another.
  },
}

pub State is saved_state.Stored {
  keeps_members = true
  keeps_jobs = true
  staff_role = Role.secretary.rank()  // The lowest rank for an export that takes `Staff`.

  // This runs after every change, whichever mutation, job or sign-up made it. If a rule is broken,
  // nothing is saved.
  fn rules(before: State, after: State, edit tx: saved_state.Tx) {
    // A new table won't compile until it's listed here. Give it a rule first.
    State { town: _, names: _, roll: _, links: _, posts: _, willing: _ } = after
    is_secretary = tx.role >= Role.secretary.rank()

    tx.guard_rule(
      "only the secretary can set someone else's name",
      is_secretary or rules.only_own_name(before, after, tx.user_id),
    )

    kept_records = tx.keeps_rule(
      "only the secretary changes the town's records",
      is_secretary or rules.records_are_untouched(before, after),
    )
    proved require kept_records

    tx.guard_rule(
      "nobody unlinks their own account",
      rules.keeps_own_link(before, after, tx.user_id),
    )

    tx.guard_rule(
      "only you say which posts you would cover",
      rules.only_own_willingness(before, after, tx.user_id),
    )
  }
}

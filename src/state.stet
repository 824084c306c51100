// What the server saves. Rows are held in memory, and each change is synced to a log on disk before
// the reply is sent. records.stet has the rows' types. `State.rules`, below, lists what every
// change must obey, and each rule is written in the *_rules.stet file for its subject.
part lookups

import time { Date }
import server/members
import server/private_rows { Private }
import server/saved_state
import server/store
import ../share/calendar
import ./amendment_rules
import ./arrangement_rules
import ./availability
import ./correction_rules
import ./move_rules
import ./permission_rules
import ./promises
import ./records {
  Amendment, Arrangement, Contact, Correction, Name, Notes, Person, Post, Service, Signature, Term,
  Town,
}
import ./roles { Role }
import ./service_rules
import ./settling
import ./signature_rules

pub type State {
  pub town: Town? = none,
  pub names: store.Table<Text, Name> = store.Table(),  // what each account calls itself, by its id
  pub roll: store.Table<Text, Person> = store.Table(),

  // The id of the person on the roll that each account belongs to, by the account's id.
  pub links: store.Table<Text, Text, store.InMemory, LinkIndexes> = store.Table(),
  pub posts: store.Table<Text, Post> = store.Table(),

  // When each person said that they would cover a post, by the post's id and theirs.
  pub willing: store.Table<(Text, Text), Moment> = store.Table(),
  pub terms: store.Table<Text, Term, store.InMemory, TermIndexes> = store.Table(),
  pub services: store.Table<Text, Service, store.InMemory, ServiceIndexes> = store.Table(),
  pub arrangements: store.Table<Text, Arrangement, store.InMemory, ArrangementIndexes> =
    store.Table(),
  pub notes: store.Table<Text, Private<Notes>> = store.Table(),  // by the id of their arrangement
  pub contacts: store.Table<Text, Private<Contact>> = store.Table(),  // by account id

  // The last day on which a holder abroad put themselves down in person, by the term's id.
  pub homecomings: store.Table<Text, Date> = store.Table(),

  // By the id of the term and their own.
  pub corrections: store.Table<(Text, Text), Correction> = store.Table(),

  // By the id of the account, person or post that each is about, and their own.
  pub amendments: store.Table<(Text, Text), Amendment> = store.Table(),

  // The name on each signature that was saved without one, by its account's id.
  pub old_signers: store.Table<Text, Text> = store.Table(),
}

pub State is store.Tables

pub data LinkIndexes { person: store.Index<Text> }

pub LinkIndexes is store.Indexes<Text, Text> {
  fn add_keys(edit self, _account_id: Text, person_id: Text) { @person.add_unique(person_id) }
}

pub data TermIndexes { holder: store.Index<Text>, post: store.Index<Text> }

pub TermIndexes is store.Indexes<Text, Term> {
  fn add_keys(edit self, _id: Text, term: Term) {
    @holder.add(term.holder_id)
    @post.add(term.post_id)
  }
}

pub data ServiceIndexes { server: store.Index<Text>, term: store.Index<Text> }

pub ServiceIndexes is store.Indexes<Text, Service> {
  fn add_keys(edit self, _id: Text, service: Service) {
    @server.add(service.server_id)
    @term.add(service.term_id)
  }
}

pub data ArrangementIndexes { term: store.Index<Text>, stand_in: store.Index<Text> }

pub ArrangementIndexes is store.Indexes<Text, Arrangement> {
  fn add_keys(edit self, _id: Text, arrangement: Arrangement) {
    @term.add(arrangement.term_id)
    @stand_in.add(arrangement.stand_in_id)
  }
}

pub const database = saved_state.Database<State>.new()

// Users sign in with an email address that they've shown is theirs. Their session is in a cookie.
pub const store_options: saved_state.Options = saved_state.Options {
  members: members.Options {
    token_transport: :cookie,
    names: :confirmed_emails,
    top_role: Role.admin.rank(),  // So that an admin who leaves can be removed by another.
  },
}

pub State is saved_state.Stored {
  keeps_members = true
  keeps_jobs = true
  staff_role = Role.secretary.rank()  // The lowest rank for an export that takes `Staff`.

  // This runs after every change, whichever mutation, job or sign-up made it. If a rule is broken,
  // nothing is saved. Each rule compares the State before the change with the State after it.
  fn rules(before: State, after: State, edit tx: saved_state.Tx) {
    // A new table won't compile until it's listed here. Give it a rule first.
    State {
      town: _,
      names: _,
      roll: _,
      links: _,
      posts: _,
      willing: _,
      terms: _,
      services: _,
      arrangements: _,
      notes: _,
      contacts: _,
      homecomings: _,
      corrections: _,
      amendments: _,
      old_signers: _,
    } = after

    is_secretary = tx.role >= Role.secretary.rank()
    today = calendar.today(tx.now)

    kept_own_name = tx.keeps_rule(
      "only the secretary can set someone else's name",
      is_secretary or permission_rules.only_own_name(before, after, tx.user_id),
    )
    proved require kept_own_name

    kept_records = tx.keeps_rule(
      "only the secretary changes the town's records",
      is_secretary or permission_rules.records_are_untouched(before, after),
    )
    proved require kept_records

    kept_start_day = tx.keeps_rule(
      "the start day is set once, to that day",
      permission_rules.start_day_is_fixed(before, after, today),
    )
    proved require kept_start_day

    kept_own_link = tx.keeps_rule(
      "nobody unlinks their own account",
      permission_rules.keeps_own_link(before, after, tx.user_id),
    )
    proved require kept_own_link

    kept_roles = tx.keeps_rule(
      "an account that's unlinked keeps no role",
      permission_rules.unlinked_accounts_keep_no_role(before, after, tx.members),
    )
    proved require kept_roles

    kept_own_posts = tx.keeps_rule(
      "only you say which posts you would cover",
      permission_rules.only_own_willingness(before, after, tx.user_id),
    )
    proved require kept_own_posts

    kept_own_contact = tx.keeps_rule(
      "only you say how to reach you",
      permission_rules.only_own_contact(before, after, tx.user_id),
    )
    proved require kept_own_contact

    kept_own_homecoming = tx.keeps_rule(
      "only a term's holder says that they're coming home for it",
      permission_rules.only_own_homecoming(before, after, tx.user_id, today),
    )
    proved require kept_own_homecoming

    kept_one_at_a_time = tx.keeps_rule(
      "nobody serves overlapping terms",
      service_rules.nobody_serves_twice(before, after),
    )
    proved require kept_one_at_a_time

    kept_one_server = tx.keeps_rule(
      "no term has two servers on one day",
      service_rules.no_term_is_served_twice(before, after),
    )
    proved require kept_one_server

    kept_rest =
      tx.keeps_rule("whoever serves gets to rest", service_rules.servers_rest(before, after))
    proved require kept_rest

    kept_agreement = tx.keeps_rule(
      "nobody serves unless it was agreed",
      service_rules.services_are_agreed(before, after, tx.user_id, is_secretary, today),
    )
    proved require kept_agreement

    kept_standing = tx.keeps_rule(
      "a stand-in's service goes when its arrangement does",
      arrangement_rules.ended_ones_have_no_service(before, after),
    )
    proved require kept_standing

    kept_own_word = tx.keeps_rule(
      "nobody agrees for someone else",
      arrangement_rules.each_signs_for_themselves(before, after, tx.user_id, is_secretary),
    )
    proved require kept_own_word

    kept_signers = tx.keeps_rule(
      "an unlinked account's agreement can't be approved",
      arrangement_rules.approvals_have_both_sides(before, after),
    )
    proved require kept_signers

    kept_queue = tx.keeps_rule(
      "no two arrangements that wait for the secretary share a day",
      arrangement_rules.waiting_ones_share_no_day(before, after, today),
    )
    proved require kept_queue

    kept_deal = tx.keeps_rule(
      "what was agreed never changes",
      arrangement_rules.deals_are_fixed(before, after),
    )
    proved require kept_deal

    kept_losses = tx.keeps_rule(
      "nothing is struck out without a correction that says so",
      correction_rules.losses_are_recorded(before, after, tx.user_id, today),
    )
    proved require kept_losses

    kept_terms = tx.keeps_rule(
      "a term never changes, except to end later",
      move_rules.terms_only_end_later(before, after),
    )
    proved require kept_terms

    kept_moves = tx.keeps_rule(
      "no last day is moved without a correction that gives both days",
      move_rules.moves_are_recorded(before, after),
    )
    proved require kept_moves

    kept_days = tx.keeps_rule(
      "moving a handover takes no day from anyone's service",
      move_rules.moves_take_no_day(before, after),
    )
    proved require kept_days

    kept_corrections = tx.keeps_rule(
      "a correction is never changed",
      after.corrections.all_old_rows(before.corrections, _ => false),
    )
    proved require kept_corrections

    kept_truth = tx.keeps_rule(
      "a correction says just what happened",
      correction_rules.corrections_are_true(before, after, tx.user_id, tx.now),
    )
    proved require kept_truth

    kept_distance = tx.keeps_rule(
      "nobody corrects a term of their own",
      correction_rules.nobody_corrects_their_own(before, after, tx.user_id),
    )
    proved require kept_distance

    kept_own_naming = tx.keeps_rule(
      "nobody names themselves to a term whose first day has passed",
      permission_rules.nobody_names_themselves_late(before, after, tx.user_id, today),
    )
    proved require kept_own_naming

    kept_unlinkings = tx.keeps_rule(
      "no account is unlinked without a public record",
      amendment_rules.unlinkings_are_recorded(before, after, tx.members),
    )
    proved require kept_unlinkings

    kept_names = tx.keeps_rule(
      "no name in the history changes without a public record",
      amendment_rules.renamings_are_recorded(before, after),
    )
    proved require kept_names

    kept_amendments = tx.keeps_rule(
      "an amendment says just what happened, and is never changed",
      amendment_rules.amendments_are_true(before, after, tx.user_id, tx.now),
    )
    proved require kept_amendments

    kept_old_signers = tx.keeps_rule(
      "an old signature keeps the name that it showed",
      signature_rules.old_signers_are_fixed(before, after),
    )
    proved require kept_old_signers

    // The `if` leaves out the tests that break a rule on purpose.
    if not tx.skips_proof {
      proved require if promises.hold(before, today) { promises.hold(after, today) }
      proved require settling.is_exact(before, after, today)
      proved require if promises.hold(before, today) {
        settling.moves_are_exact(before, after, today)
      }
    }
  }
}

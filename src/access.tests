import calls { Edit, ExportCall }
import server/access_test { Customer }
import server/scenarios { TestClient, anonymous, wait }
import server/two_worlds
import ../share/calendar { day, whole_year }
import ./account { joined, signed_in }
import ./arranging
import ./cast {
  Cast, actor, add_post, both_agree, copy_from_book, set_rest, name_for, replace_account,
  would_cover,
}
import ./contacts { Details }
import ./links
import ./main { play }
import ./naming
import ./people { id_of, invited }
import ./roll

// Members share the town's records, so this tests the roles: it fails if a newcomer can use
// anything but their own account, a member what's for the secretary, or a secretary what's for an
// admin. It finds each export by itself.
test "each route refuses those who may not use it" with scenarios {
  set_time_limit(5m)
  access_test.run(play, set_up_users, [:shared("/*")])
}

// This plays a scene twice, changing only a secret, and fails if any route then sends an outsider
// something different.
test "only the secretary can tell what a member's email address is" with scenarios {
  set_time_limit(5m)
  two_worlds.run(play, worlds => {
    (admin, (bo, _)) = (signed_in("admin"), invited("bo"))
    ann_id = admin.send(Server.roll.add(roll.Details { name: "Ann", home: :abroad }))
    _ = worlds.secretly_either(
      owner: admin,
      outsiders: [bo, anonymous()],
      () => admin.post_call(Server.people.invite(ann_id, "ann@example.com")),
      () => admin.post_call(Server.people.invite(ann_id, "amy@example.com")),
    )

    // The test can't make up these two calls by itself.
    past = whole_year(2020)
    named = naming.Naming { post_id: "", holder_id: ann_id, first: past.first, last: past.last }
    for outsider in [copy bo, anonymous()] {
      _ = outsider.post_call(Server.links.enroll("", roll.Details { name: "Ann", home: :abroad }))
      _ = outsider.post_call(Server.naming.copy_from_book(named, none))
    }
  })
}

// Cira has offered to stand in for Ana, who hasn't answered. Beto has an arrangement with her.
test "a phone is kept from anyone with whom its owner hasn't agreed" with scenarios {
  set_time_limit(5m)
  two_worlds.run(play, worlds => {
    Cast { rosa, ana, beto, cira, topil } = Cast()
    term = name_for(rosa, ana, topil, 2028)
    _ = (cira.offers(term), both_agree(ana, beto, term))
    _ = worlds.secretly_either(
      owner: ana.client,
      outsiders: [copy cira.client, joined("mal"), anonymous()],
      () => ana.client.post_call(
        Server.contacts.save(Edit.of(Details {}, Details { phone: "111" }))
      ),
      () => ana.client.post_call(
        Server.contacts.save(Edit.of(Details {}, Details { phone: "222" }))
      ),
    )
  })
}

// Beto's service was cut short. Cira's account agreed to another term, and has since been replaced.
test "a phone is kept from those whose arrangement no longer stands" with scenarios {
  set_time_limit(5m)
  two_worlds.run(play, worlds => {
    Cast { rosa, ana, beto, cira, topil } = Cast()
    term = name_for(rosa, ana, topil, 2027)
    rosa.approves(both_agree(ana, beto, term))
    rosa.cuts_short(term, day("2027-03-01"))
    _ = both_agree(ana, cira, name_for(rosa, ana, topil, 2028))
    second = replace_account(rosa, cira, "second")
    wait(24h)
    _ = worlds.secretly_either(
      owner: ana.client,
      outsiders: [copy beto.client, copy cira.client, second.client],
      () => ana.client.post_call(saving_place("Fresno")),
      () => ana.client.post_call(saving_place("Oxnard")),
    )
  })
}

fn saving_place(place: Str) -> ExportCall<Details> {
  Server.contacts.save(Edit.of(Details {}, Details { place }))
}

test "other members can't tell that a holder has asked someone" with scenarios {
  set_time_limit(5m)
  two_worlds.run(play, worlds => {
    Cast { rosa, ana, beto, cira, topil } = Cast()
    term = name_for(rosa, ana, topil, 2028)
    would_cover(beto, topil)
    asking = Server.arranging.ask(term, beto.id, ana.days(term), "4,000 pesos")
    _ = worlds.secretly(
      owner: ana.client,
      outsiders: [copy cira.client, anonymous()],
      () => ana.client.post_call(asking),
    )
    _ = cira.offers(term)
  })
}

// Each of these lists what a role may use after `except`, so that a new route is refused too.
const not_for_newcomers = """
  /_calls/* except /_calls/account/* /_calls/reset/* /_calls/session /_calls/sign_out
  /_calls/contacts/mine /_calls/contacts/save
  """

const only_for_admins = """
  /_calls/people/* except /_calls/people/list /_calls/people/invite /_calls/people/withdraw
  /_calls/people/set_disabled
  """

const only_for_secretaries: List<Text> = [
  "/_calls/people/*",
  "/_calls/links/*",
  "/_calls/naming/*",
  "/_calls/corrections/* except /_calls/corrections/list",
  "/_calls/contacts/of_person",
  "/_calls/arranging/approve",
  "/_calls/arranging/refuse",
  "/_calls/town/* except /_calls/town/decisions /_calls/town/start_day",
  "/_calls/roll/* except /_calls/roll/list",
  "/_calls/posts/* except /_calls/posts/list /_calls/posts/set_willing",
]

// This is called for each of two users, on one server. If the test can't make an export work, it
// prints a line to add here.
fn set_up_users(name: Str) -> Customer {
  (newcomer, admin) = (joined("new-{name}"), signed_in("admin"))
  signed_out = joined("old-{name}")
  expect signed_out.post("/_calls/sign_out", "").status() == 204
  ((clerk, _), (leaver, leaver_id)) =
    (invited("clerk-{name}", :secretary), invited("left-{name}", :secretary))
  admin.send(Server.people.set_disabled(leaver_id, true))
  _ = joined("far-{name}")
  far = roll.Details { name: "far-{name}", home: :abroad }
  admin.send(Server.links.enroll(id_of(admin, far.name), far))

  // Not an admin, since the test would repeat the one request that gives that role.
  (unlinked, unlinked_id) = invited("unlinked-{name}", :secretary)
  admin.send(Server.links.unlink(unlinked_id))
  Customer {
    people: members_with_terms(name),
    staff: [copy admin, copy clerk],
    staff_only: only_for_secretaries,
    refused: [
      (signed_out, "/_calls/account/me"),
      (newcomer, not_for_newcomers),
      (leaver, not_for_newcomers),
      (unlinked, not_for_newcomers),
      (clerk, only_for_admins),
    ],
  }
}

// Leaves a term at each stage, so that every route has something to work on.
fn members_with_terms(name: Str) -> List<TestClient> {
  (holder, resident) = (actor(name, :abroad), actor("home-{name}", :in_town))
  secretary = actor("desk-{name}", :in_town, :secretary)
  set_rest(secretary, 12)
  post = add_post(secretary, "Topil {name}")
  would_cover(resident, post)
  _ = copy_from_book(secretary, holder, resident, post, whole_year(2020))
  secretary.approves(both_agree(holder, resident, name_for(secretary, holder, post, 2028)))
  _ = both_agree(holder, resident, name_for(secretary, holder, post, 2030))
  _ = holder.asks(resident, name_for(secretary, holder, post, 2031), "From {name}")
  _ = name_for(secretary, holder, post, 2032)
  own = name_for(secretary, holder, post, 2034)
  holder.serves(own, holder.days(own))
  [holder.client, resident.client]
}

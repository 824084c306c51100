// These tests break each rule on purpose. The mutations never do, so nothing else would notice if a
// rule were weakened or removed.
import server/private_rows { Private }
import server/saved_state
import ../share/calendar { day, span, whole_year }
import ./records { Contact, Person, Term, Town }
import ./sample_town { refusal, refusal_from, sample, yalina }
import ./state { database }

test "only the secretary can set someone else's name" {
  expect refusal(each("ana", "sec"), db => db.names.put("ana", "Ana")) == ""
  expect refusal("beto", db => db.names.put("ana", "Ana")).contains("someone else's name")
}

test "only the secretary changes the rest period" {
  no_rest = Town { ..yalina(), rest_months: 0 }
  expect refusal("sec", db => { db.town = no_rest }) == ""
  expect refusal("ana", db => { db.town = no_rest }).contains("the town's records")
}

test "the start day never changes" {
  changed: Town? = each(
    some(Town { ..yalina(), start_day: day("1969-12-31") }),
    some(Town { ..yalina(), start_day: none }),
    none,
  )
  expect refusal("sec", db => { db.town = changed }).contains("start day")
}

test "a town starts on the day that it's entered, or else with its next term" {
  unstarted = Town { ..yalina(), start_day: none }
  expect refusal_from(State {}, "sec", db => { db.town = unstarted }).contains("start day")
  older = State { ..sample(), town: unstarted }
  term = Term { post_id: "topil", holder_id: "ana", span: whole_year(2030) }
  expect refusal_from(older, "sec", db => db.terms.put("new", term)).contains("start day")

  before = each(State {}, older)
  expect refusal_from(before, "sec", db => { db.town = yalina() }).contains("start day")
  from_today = Town { ..yalina(), start_day: day("1969-12-31") }
  expect refusal_from(before, "sec", db => { db.town = from_today }) == ""
}

test "only the secretary changes the roll, or says whose an account is" {
  moved = Person { name: "beto", home: :abroad }
  expect refusal("sec", db => db.roll.put("beto", moved)) == ""
  expect refusal("beto", db => db.roll.put("beto", moved)).contains("the town's records")
  expect refusal("mal", db => db.links.put("mal", "nobody")).contains("the town's records")
}

test "nobody unlinks their own account" {
  expect refusal("sec", db => db.links.remove("ana")) == ""
  expect refusal("sec", db => db.links.remove("sec")).contains("their own account")
}

test "an account that's unlinked or handed on keeps no role" {
  var tx = saved_state.fake_tx("sec", Moment.epoch())
  id = members.add_account(edit tx, "dani", members.no_password(), database).to_member().id
  role = each(Role.all)
  members.set_role(edit tx, id, role.rank(), members.allowed_by_app(), database)
  var linked = sample()
  linked.links.put(id, "dani")
  expect unlinked_accounts_keep_no_role(sample(), linked, tx.members)

  var after = copy linked
  if each(true, false) { after.links.remove(id) } else { after.links.put(id, "eva") }
  expect unlinked_accounts_keep_no_role(linked, after, tx.members) == (role is :member)
}

test "only the secretary changes the posts and the terms" {
  expect refusal("ana", db => db.terms.remove("anas")).contains("the town's records")
  expect refusal("beto", db => db.posts.remove("topil")).contains("the town's records")
}

test "nobody names themselves to a term whose first day has passed" {
  late = Term { post_id: "topil", holder_id: "sec", span: span("1969-12-30", "1970-12-31") }
  expect refusal("sec", db => db.terms.put("new", late)).contains("names themselves")
  allowed = each(
    Term { ..late, holder_id: "cira" },
    Term { ..late, span: span("1969-12-31", "1970-12-31") },
  )
  expect refusal("sec", db => db.terms.put("new", allowed)) == ""
}

test "only you say which posts you would cover" {
  (beto, cira): ((Text, Text), (Text, Text)) = (("topil", "beto"), ("topil", "cira"))
  expect refusal("cira", db => db.willing.put(cira, Moment.epoch())) == ""
  expect refusal(each("beto", "sec"), db => db.willing.put(cira, Moment.epoch())).contains("cover")
  expect refusal(each("cira", "sec"), db => db.willing.remove(beto)).contains("cover")
}

test "only you say how to reach you" {
  contact = Private("ana", Contact { phone: "555", place: "" })
  expect refusal("ana", db => db.contacts.put("ana", contact)) == ""
  expect refusal(each("beto", "sec"), db => db.contacts.put("ana", contact)).contains("reach you")
}

test "only a term's holder says that they're coming home for it, and only for today" {
  today = day("1969-12-31")
  expect refusal("ana", db => db.homecomings.put("anas", today)) == ""
  expect refusal(each("beto", "sec"), db => db.homecomings.put("anas", today))
    .contains("coming home")
  expect refusal("ana", db => db.homecomings.put("anas", day("1970-01-01"))).contains("coming home")
}

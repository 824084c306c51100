// The people and the town that scenes begin with. A scene starts on Monday 2027-03-01.
import calls { Edit }
import server/scenarios { TestClient }
import ../share/calendar { Span, whole_year }
import ./account { signed_in }
import ./naming
import ./people { invited }
import ./posts
import ./records { Home }
import ./roles { Role }
import ./roll
import ./town

// `id` is their id on the roll.
pub type Actor { pub client: TestClient, pub id: Text, pub account_id: Text }

// Ana lives abroad. Beto and Cira live in town, as does Rosa, the secretary. The rest period is 12
// months, and the one post is Topil.
pub type Cast { pub rosa: Actor, pub ana: Actor, pub beto: Actor, pub cira: Actor, pub topil: Text }

pub fn Cast.new() -> Cast {
  rosa = actor("Rosa", :in_town, :secretary)
  set_rest(rosa, 12)
  Cast {
    ana: actor("Ana", :abroad),
    beto: actor("Beto", :in_town),
    cira: actor("Cira", :in_town),
    topil: add_post(rosa, "Topil"),
    rosa,
  }
}

pub fn actor(name: Str, home: Home, role: Role = :member) -> Actor {
  (client, account_id) = invited(name, role)
  id = client.send(Server.account.me()).person_id else panic("an invitation links the account")
  someone = Actor { client, id, account_id }
  move_home(someone, home)
  someone
}

pub fn move_home(someone: Actor, home: Home) {
  admin = signed_in("admin")
  entry = admin.send(Server.roll.one(someone.id))
  was = roll.Details { name: entry.name, home: entry.home }
  _ = admin.send(Server.roll.update(someone.id, Edit.of(was, roll.Details { ..was, home })))
}

pub fn set_rest(secretary: Actor, rest_months: Int) {
  was = secretary.client.send(Server.town.decisions())
  chosen = town.Decisions { name: "Yalina", rest_months }
  _ = secretary.client.send(Server.town.save(Edit.of(was, some(chosen))))
}

pub fn add_post(secretary: Actor, name: Str) -> Text {
  secretary.client.send(Server.posts.add(posts.Details { name, duties: "" }))
}

pub fn would_cover(resident: Actor, post_id: Str) {
  resident.client.send(Server.posts.set_willing(post_id, true))
}

// Names someone to a post for a calendar year, and returns the term's id.
pub fn name_for(secretary: Actor, holder: Actor, post_id: Str, year: Int) -> Text {
  name_during(secretary, holder, post_id, whole_year(year))
}

pub fn name_during(secretary: Actor, holder: Actor, post_id: Str, span: Span) -> Text {
  named = naming.Naming { post_id, holder_id: holder.id, first: span.first, last: span.last }
  secretary.client.send(Server.naming.name_holder(named))
}

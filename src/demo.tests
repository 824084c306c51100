// A town with a few years of records, for trying the screens at a realistic size. In `stet eval`,
// `demo()` gives its people.
import calls { Edit }
import test_tabs { css, role }
import server/scenarios
import ../share/calendar { span, whole_year }
import ./account { joined, signed_in }
import ./cast {
  Actor, actor, both_agree, copy_from_book, name_during, name_for, set_rest, would_cover,
}
import ./contacts
import ./main { play }
import ./posts
import ./records
import ./roles
import ./roll

pub type Demo { pub secretary: Actor, pub holder: Actor, pub resident: Actor, pub term: Text }

fn person(first_name: Str, surnames: Str, home: records.Home, role: roles.Role = :member) -> Actor {
  someone = actor(first_name, home, role)
  was = roll.Details { name: first_name, home }
  renamed = roll.Details { name: "{first_name} {surnames}", home }
  _ = signed_in("admin").send(Server.roll.update(someone.id, Edit.of(was, renamed)))
  someone
}

fn post(secretary: Actor, name: Str, duties: Str, months: Int = 12) -> Text {
  secretary.client.send(Server.posts.add(posts.Details { name, duties, months }))
}

pub fn demo() -> Demo {
  rosa = person("Rosalba", "Méndez Ríos", :in_town, :secretary)
  set_rest(rosa, 24)
  topil = post(
    rosa,
    "Topil",
    "Carries the authorities' messages, and keeps order at assemblies and fiestas.",
  )
  water = post(rosa, "Comité de agua potable", "Looks after the spring, the tank and the pipes.")
  mayordomo =
    post(rosa, "Mayordomo del templo", "Opens and cares for the church, and prepares the fiesta.")
  works = post(rosa, "Regidor de obras", "Calls the tequio and oversees the town's works.", 18)

  ana = person("Anastasia", "Cruz Bautista", :abroad)
  efren = person("Efren", "Luna Santiago", :abroad)
  lucio = person("Lucio", "Hernández Pérez", :abroad)
  beto = person("Alberto", "Ramírez López", :in_town)
  cira = person("Cirila", "Martínez Gómez", :in_town)
  dani = person("Daniel", "Velasco Ruiz", :in_town)
  flor = person("Florencia", "Aquino Morales", :in_town)
  goyo = person("Gregorio", "Matías Chávez", :in_town)
  _ = joined("Ximena")
  for resident in [copy beto, copy cira, copy dani, copy flor, copy goyo] {
    would_cover(resident, topil)
  }

  for resident in [copy beto, copy flor] { would_cover(resident, water) }

  _ = copy_from_book(rosa, ana, beto, topil, whole_year(2022))
  _ = copy_from_book(rosa, beto, beto, water, whole_year(2018))
  _ = copy_from_book(rosa, efren, cira, mayordomo, whole_year(2026))
  _ = name_during(rosa, dani, works, span("2027-01-01", "2028-06-30"))
  rosa.approves(
    both_agree(lucio, goyo, name_during(rosa, lucio, water, span("2027-07-01", "2028-06-30")))
  )
  _ = both_agree(efren, flor, name_for(rosa, efren, mayordomo, 2028))
  _ = name_for(rosa, lucio, topil, 2031)

  contact = contacts.Details { phone: "+1 213 555 0142", place: "Los Angeles, California" }
  _ = ana.client.send(Server.contacts.save(Edit.of(contacts.Details {}, contact)))
  term = name_for(rosa, ana, topil, 2028)
  _ = ana.asks(beto, term, "Compadre, could you help me again? I can send the same as last time.")
  Demo { secretary: rosa, holder: ana, resident: beto, term }
}

test "every screen opens for each kind of person, in a town with years of records"
    with scenarios, test_tabs {
  set_time_limit(2m)
  play(() => {
    town = demo()
    for someone in [copy town.secretary, copy town.holder, copy town.resident] {
      tab = someone.client.open_tab("/roll/{someone.id}")
      expect tab.is_visible("Posts credited")
      for link in ["Terms", "Posts", "People", "History"] {
        tab.click(role(:link, link))
        expect tab.texts(css("h1")) == [link]
      }
    }
  })
}

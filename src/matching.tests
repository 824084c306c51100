import server/scenarios { wait }
import ../share/calendar { day, span, whole_year }
import ./cast {
  Cast, actor, add_post, copy_from_book, move_home, name_during, name_for, would_cover,
}
import ./main { play }
import ./people

with scenarios

test "the holder is told who is free and rested, and what keeps each of the others" {
  play(() => {
    Cast { rosa, ana, beto, cira, topil } = Cast()
    (dani, eva, fito) = (actor("Dani", :in_town), actor("Eva", :in_town), actor("Fito", :in_town))
    for resident in [copy beto, copy cira, copy dani, copy eva] { would_cover(resident, topil) }
    would_cover(fito, add_post(rosa, "Mayordomo"))
    _ = name_for(rosa, beto, topil, 2027)
    _ = name_during(rosa, cira, topil, span("2028-12-31", "2029-06-30"))
    _ = name_for(rosa, dani, topil, 2029)

    offered = ana.client.send(Server.matching.options(name_for(rosa, ana, topil, 2028)))
    found = offered.candidates else []
    expect found.map(it => it.who.name) == ["Cira", "Dani", "Eva", "Beto"]
    expect found[0].obstacle == :serving(span("2028-12-31", "2029-06-30"))
    expect found[1].obstacle == :serves_soon(day("2029-01-01"))
    expect found[2].obstacle is none
    expect found[3].obstacle == :resting(day("2028-12-31"))
  })
}

test "whoever has gone longest without serving comes first" {
  play(() => {
    Cast { rosa, ana, beto, cira, topil } = Cast()
    for resident in [copy beto, copy cira, copy rosa] { would_cover(resident, topil) }
    _ = name_during(rosa, beto, add_post(rosa, "Mayordomo"), span("2026-03-03", "2027-03-02"))
    _ = name_during(rosa, cira, topil, span("2026-03-02", "2027-03-01"))
    term = name_for(rosa, ana, topil, 2029)
    wait(48h)
    found = ana.client.send(Server.matching.options(term)).candidates else []
    expect found.map(it => it.who.name) == ["Rosa", "Cira", "Beto"]
    expect found.map(it => it.has_served_this_post) == [false, true, false]
  })
}

test "someone who is serving today isn't put first as never having served" {
  play(() => {
    Cast { rosa, ana, beto, cira, topil } = Cast()
    for resident in [copy beto, copy cira] { would_cover(resident, topil) }
    _ = (
      name_for(rosa, beto, topil, 2027),
      copy_from_book(rosa, cira, cira, topil, whole_year(2010)),
    )
    found = ana.client.send(Server.matching.options(name_for(rosa, ana, topil, 2029))).candidates
    expect (found else []).map(it => (copy it.who.name, it.last_served, it.has_served_this_post))
      == [("Cira", day("2010-12-31"), true), ("Beto", day("2027-03-01"), true)]
  })
}

test "a resident isn't told the candidates, and a disabled account isn't one" {
  play(() => {
    Cast { rosa, ana, beto, cira, topil } = Cast()
    term = name_for(rosa, ana, topil, 2028)
    would_cover(beto, topil)
    expect cira.client.send(Server.matching.options(term))
      == Options { choice: :offer, runs: [whole_year(2028)] }
    rosa.client.send(Server.people.set_disabled(beto.account_id, true))
    expect ana.client.send(Server.matching.options(term)).candidates?.size == 0
  })
}

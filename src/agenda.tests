import test_tabs { css }
import server/scenarios
import ../share/calendar { day, whole_year }
import ./account { signed_in }
import ./cast {
  Actor, Cast, actor, add_post, anas_term, both_agree, copy_from_book, in_2028,
  leave_two_partly_free, move_home, name_for, set_rest, the_admin, would_cover,
}
import ./main { play }
import ./screens { reads, still_needed }

with scenarios, test_tabs

test "a new secretary is led through setting up" {
  play(() => {
    expect signed_in("admin").open_tab("/").count(css(".set-up .badge")) == 0
    rosa = actor("Rosa", :in_town, :secretary)
    topil = add_post(rosa, "Topil")
    expect rosa.client.open_tab("/").texts(css(".set-up li")) == [
      "Enter the town's name and the rest period",
      "Enter the posts Done",
      "Put people on the roll Done",
      "Record who has been named",
    ]
    set_rest(rosa, 12)
    _ = name_for(rosa, rosa, topil, 2028)
    expect not rosa.client.open_tab("/").is_visible("Set up the town's records")
  })
}

test "a holder is told how many are free, and only those who are free are told of the term" {
  play(() => {
    Cast { rosa, ana, beto, cira, topil } = Cast()
    for resident in [copy beto, copy cira] { would_cover(resident, topil) }
    _ = copy_from_book(rosa, ana, beto, topil, whole_year(2020))
    _ = (name_for(rosa, cira, topil, 2027), name_for(rosa, ana, topil, 2028))
    holder = ana.client.open_tab("/")
    expect holder.texts(css(".free-count"))
      == ["1 willing resident is free for all of the days. None is free for just some of them."]
    expect holder.is_visible("1 post credited")
    expect beto.client.open_tab("/").texts(css(".could-cover li a")) == ["Topil · Ana"]
    resting = cira.client.open_tab("/")
    expect resting.count(css(".could-cover")) == 0
    expect resting.texts(css(".commitments li a")) == ["Topil · Cira"]
    expect rosa.client.open_tab("/").texts(css(".uncovered li a")) == ["Topil · Ana"]
  })
}

test "those who are free for some of the days are counted apart, and are told which days" {
  play(() => {
    (cast, dani, term) = anas_term()
    leave_two_partly_free(cast)
    expect cast.ana.client.open_tab("/").texts(css(".free-count"))
      == ["1 willing resident is free for all of the days. 2 are free for just some of them."]
    expect could_cover(cast.beto) == ["Topil · Ana", "Free for Feb 1, 2028 – Dec 31, 2028"]
    expect could_cover(dani) == ["Topil · Ana"]

    cast.ana.serves(term, in_2028("01-01", "06-30"))
    expect cast.ana.client.open_tab("/").texts(css(".free-count"))
      == ["2 willing residents are free for all of the days. None is free for just some of them."]
    expect could_cover(cast.cira).is_empty()
    _ = dani.offers(term, part: in_2028("07-01", "09-30"))
    expect could_cover(dani) == ["Topil · Ana", "Free for Jul 1, 2028 – Dec 31, 2028"]
    _ = dani.offers(term, part: in_2028("10-01", "12-31"))
    expect could_cover(dani).is_empty()
  })
}

test "a holder is told which days still need someone, unless those are the whole term" {
  play(() => {
    (Cast { rosa, ana, beto, topil, .. }, _, term) = anas_term()
    expect still_needed(ana).is_empty()
    ana.serves(term, in_2028("04-01", "10-31"))
    expect still_needed(ana)
      == ["Someone is still needed for Jan 1, 2028 – Mar 31, 2028 and Nov 1, 2028 – Dec 31, 2028."]

    // Days that have passed need nobody.
    efren = actor("Efren", :abroad)
    _ = name_for(rosa, efren, topil, 2027)
    expect still_needed(efren) == ["Someone is still needed for Mar 1, 2027 – Dec 31, 2027."]

    rosa.cuts_short(name_for(rosa, beto, topil, 2028), day("2028-10-31"))
    expect beto.client.open_tab("/?lang=es").texts(css(".still-needed"))
      == ["Aún falta quien sirva en estas fechas: 1 nov 2028 – 31 dic 2028."]
  })
}

fn could_cover(resident: Actor) -> List<Text> {
  reads(resident, "/", ".could-cover li a, .could-cover .free-days")
}

test "an arrangement is in front of whoever has to answer it next" {
  play(() => {
    Cast { rosa, ana, beto, cira, topil } = Cast()
    _ = beto.offers(name_for(rosa, ana, topil, 2028))
    expect beto.client.open_tab("/").texts(css(".waiting h3")) == ["Beto for Ana"]
    for other in [copy rosa, copy cira] {
      expect other.client.open_tab("/").count(css(".arrangement")) == 0
    }

    holder = ana.client.open_tab("/")
    expect holder.texts(css(".my-turn h3")) == ["Beto for Ana"]
    holder.click("Agree")
    expect holder.texts(css(".waiting .badge")) == ["Waiting for the secretary"]
    rosa.client.open_tab("/").click("Approve")
    for side in [ana, beto] {
      expect side.client.open_tab("/").texts(css(".commitments .badge")) == ["Stand-in: Beto"]
    }
  })
}

test "a secretary's own arrangement is in front of the admin, and she can only withdraw it" {
  play(() => {
    (Cast { rosa, ana, .. }, _, term) = anas_term()
    _ = both_agree(ana, rosa, term)
    shown = ":is(.my-turn, .waiting) :is(h2, .badge, button)"
    expect rosa.client.open_tab("/").texts(css(shown))
      == ["Waiting for others", "Waiting for the secretary", "Withdraw"]
    expect the_admin().client.open_tab("/").texts(css(shown))
      == ["Waiting for your answer", "Waiting for you", "Approve", "Turn down"]
  })
}

test "a longer rest leaves what's settled standing, and the secretary is shown it" {
  play(() => {
    Cast { rosa, ana, beto, topil, .. } = Cast()
    _ = name_for(rosa, beto, topil, 2027)
    rosa.approves(both_agree(ana, beto, name_for(rosa, ana, topil, 2029)))
    expect rosa.client.open_tab("/").count(css(".short-of-rest")) == 0
    set_rest(rosa, 13)
    office = rosa.client.open_tab("/")
    expect office.texts(css(".short-of-rest li a")) == ["Topil · Ana"]
    office.click("Topil · Ana")
    expect office.has_text(css(".alert"), "Beto starts it without a full rest.")
  })
}

fn pointed_out_to(someone: Actor) -> List<Text> {
  reads(someone, "/", ".stand-in-abroad li a, .stand-in-abroad .badge")
}

test "a stand-in who moves abroad is pointed out to the secretary and the holder, until they're back" {
  play(() => {
    Cast { rosa, ana, beto, cira, topil } = Cast()
    term = name_for(rosa, ana, topil, 2028)
    rosa.approves(both_agree(ana, beto, term))
    rosa.renames(beto, "Alberto")
    move_home(beto, :abroad)
    for told in [copy rosa, copy ana] {
      expect pointed_out_to(told) == ["Topil · Ana", "Stand-in: Alberto"]
    }

    for other in [copy beto, copy cira] { expect pointed_out_to(other).is_empty() }
    expect ana.servers_of(term) == ["Alberto"]

    move_home(beto, :in_town)
    for someone in [rosa, ana, cira] { expect pointed_out_to(someone).is_empty() }
  })
}

test "that ends with their service, and a holder abroad who serves in person isn't pointed out" {
  play(() => {
    var cast = Cast()
    term = name_for(cast.rosa, cast.ana, cast.topil, 2027)
    cast.rosa.approves(both_agree(cast.ana, cast.beto, term))
    cast.rosa.cuts_short(term, day("2027-03-02"))
    _ = name_for(cast.rosa, cast.cira, cast.topil, 2027)
    move_home(cast.beto, :abroad)
    move_home(cast.cira, :abroad)
    cast.wait_until("2027-03-02")
    expect pointed_out_to(cast.rosa) == ["Topil · Ana", "Needs a stand-in"]
    cast.wait_until("2027-03-03")
    expect pointed_out_to(cast.rosa).is_empty()
  })
}

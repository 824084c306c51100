// A holder's credit goes by how many of the term's days were served. The start day is 2027-03-01.
import test_tabs { css }
import server/scenarios
import ../share/calendar { day, span }
import ./cast { Actor, Cast, anas_term, both_agree, in_2028, name_during, name_for }
import ./history
import ./main { play }
import ./records { Service, Town }
import ./sample_town { sample, yalina }
import ./screens { progress, reads }
import ./terms

with scenarios, test_tabs

// What the term's screen says of its holder's credit.
fn verdict(someone: Actor, term: Str) -> List<Text> {
  reads(someone, "/terms/{term}", ".holder .badge, .holder .days-served")
}

test "a holder who turns up for the last day of an empty year has no credit, and rests" {
  play(() => {
    var cast = Cast()
    term = name_for(cast.rosa, cast.ana, cast.topil, 2028)
    cast.wait_until("2028-12-31")
    cast.ana.serves(term, cast.ana.days(term))
    cast.wait_until("2029-01-01")
    ana = cast.cira.client.send(Server.history.of_person(cast.ana.id)).member
    expect ana.credits == 0 and ana.standing is :resting
    expect verdict(cast.cira, term) == ["No credit", "1 of 366 days served"]
  })
}

test "a holder who serves all but the last day has the credit" {
  play(() => {
    var cast = Cast()
    term = name_for(cast.rosa, cast.beto, cast.topil, 2028)
    cast.rosa.cuts_short(term, day("2028-12-30"))
    cast.wait_until("2029-01-01")
    expect cast.beto.member().credits == 1
    expect verdict(cast.cira, term) == ["Credited", "365 of 366 days served"]
  })
}

test "exactly half isn't enough, and one more day is, once the term has ended" {
  play(() => {
    (last, served, earned) = each(("2028-07-01", 183, 0), ("2028-07-02", 184, 1))
    var cast = Cast()
    term = name_for(cast.rosa, cast.ana, cast.topil, 2028)
    cast.rosa.approves(both_agree(cast.ana, cast.beto, term))
    cast.rosa.cuts_short(term, day(last))
    cast.wait_until("2028-12-31")
    expect cast.ana.member().credits == 0
    cast.wait_until("2029-01-01")
    expect cast.ana.member().credits == earned and cast.beto.member().credits == 0
    expect verdict(cast.cira, term)[1..] == ["{served} of 366 days served"]
  })
}

test "the days of everyone who served are added up" {
  play(() => {
    (approved_on, served, earned) = each(("2028-09-30", 91 + 93, 1), ("2028-10-01", 91 + 92, 0))
    var cast = Cast()
    term = name_for(cast.rosa, cast.ana, cast.topil, 2028)
    cast.rosa.approves(both_agree(cast.ana, cast.beto, term))
    cast.rosa.cuts_short(term, day("2028-03-31"))
    cast.wait_until(approved_on)
    cast.rosa.approves(both_agree(cast.ana, cast.cira, term))
    cast.wait_until("2029-01-01")
    expect cast.ana.member().credits == earned
    expect verdict(cast.cira, term)[1..] == ["{served} of 366 days served"]
  })
}

test "days before the start day that nobody is down for aren't counted" {
  play(() => {
    (approved_on, served) = each(("2027-03-11", 51), ("2027-03-01", 61))
    var cast = Cast()
    term = name_during(cast.rosa, cast.ana, cast.topil, span("2026-05-01", "2027-04-30"))
    cast.wait_until(approved_on)
    cast.rosa.approves(both_agree(cast.ana, cast.beto, term))
    expect progress(cast.cira, term) == ["{served} of 61 days covered."]
    cast.wait_until("2027-05-01")
    expect cast.ana.member().credits == 1
    expect verdict(cast.cira, term) == ["Credited", "{served} of 61 days served"]
  })
}

test "a term's screen says how many more days would earn the credit" {
  play(() => {
    (Cast { ana, cira, .. }, _, term) = anas_term()
    expect progress(cira, term) == ["0 of 366 days covered. 184 more are needed for the credit."]
    for (first, last, shown) in [
      ("07-01", "09-30", "92 of 366 days covered. 92 more are needed for the credit."),
      ("01-01", "03-31", "183 of 366 days covered. 1 more is needed for the credit."),
      ("12-31", "12-31", "184 of 366 days covered."),
    ] {
      ana.serves(term, in_2028(first, last))
      expect progress(cira, term) == [shown]
    }
  })
}

test "it says so until too few days are left, and says nothing once the term has ended" {
  play(() => {
    var (cast, _, term) = anas_term()
    id = both_agree(cast.ana, cast.beto, term, part: in_2028("03-01", "08-31"))
    cast.wait_until("2028-03-11")
    cast.rosa.approves(id)
    for (date, ending) in [
      ("2028-03-11", "10 more are needed for the credit."),
      ("2028-12-22", "10 more are needed for the credit."),
      ("2028-12-23", "Too few days are left to earn the credit."),
      ("2028-12-31", "Too few days are left to earn the credit."),
    ] {
      cast.wait_until(date)
      expect progress(cast.cira, term) == ["174 of 366 days covered. {ending}"]
    }

    cast.wait_until("2029-01-01")
    expect progress(cast.cira, term).is_empty()
  })
}

// An older release saved no start day, and a faulty one could have saved services that overlap.
test "a saved term's days are all counted unless it was under way on the start day, and once each" {
  var db = sample()
  for (id, days) in [
    ("2", span("2028-03-01", "2028-03-31")), ("3", span("2028-03-31", "2028-04-30")),
  ] {
    db.services.put(id, Service { term_id: "anas", server_id: "cira", span: days, basis: :agreed })
  }

  term = db.terms.get("anas") else panic("it's in the sample")
  for (start_day, counted) in [
    (none, 366),
    (some(day("2028-01-01")), 366),
    (some(day("2028-04-01")), 306),
    (some(day("2028-12-31")), 62),
    (some(day("2029-01-01")), 366),
  ] {
    db.town = Town { ..yalina(), start_day }
    shown = terms.summary(db, "anas", term, day("2029-01-01"))
    expect shown.tally == terms.Tally { served: 61, counted }
    expect shown.is_credited == (counted == 62)
  }
}

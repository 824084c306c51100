// Dates on a narrow screen. These measure the page, so they run in Chromium.
import calls { Seen }
import test_tabs { BrowserTab, css }
import server/scenarios
import ../share/calendar { day, span, whole_year }
import ./cast {
  Actor, Cast, anas_term, both_agree, copy_from_book, in_2028, name_during, name_for, the_admin,
  would_cover,
}
import ./corrections
import ./main { play }

with scenarios, test_tabs

test "the candidates' dates can be read whole, in Spanish at 360 px" {
  set_time_limit(2m)
  play(() => {
    (Cast { rosa, ana, beto, topil, .. }, dani, term) = anas_term()
    _ = copy_from_book(rosa, beto, beto, topil, whole_year(2020))
    danis = Seen.of(rosa.term(name_for(rosa, dani, topil, 2028)).stints[0])
    rosa.client.send(Server.corrections.strike_service(danis, "Ill"))
    tab = ana.client.open_tab("/terms/{term}?lang=es")
    tab.resize(360, 800)
    for words in [
      "Sirvió por última vez en diciembre de 2020",
      "Tiene su propio nombramiento, hasta el 31 dic 2028",
    ] {
      line = css("small", text: words)
      expect tab.is_visible(line) and not tab.overflows_horizontally(line)
    }

    expect not tab.overflows_horizontally(css("html"))
  })
}

// A town with a date in each place that can show one, beside long names. Returns the cast, and the
// ids of a term that's shared out and of one that has ended.
fn crowded_town() -> (Cast, Text, Text) {
  (cast, dani, term) = anas_term()
  Cast { rosa, ana, beto, cira, topil } = copy cast
  rosa.renames(rosa, "Rosalba Guadalupe Méndez Santiago de la Cruz")
  ended = copy_from_book(rosa, ana, cira, topil, span("2001-09-30", "2002-09-29"))
  rosa.cuts_short(ended, day("2002-09-28"))
  _ = name_during(rosa, dani, topil, span("2027-01-01", "2027-12-30"))
  rosa.moves(term, day("2029-01-28"))
  ana.serves(term, in_2028("01-01", "01-28"))
  for part in [in_2028("02-10", "03-28"), in_2028("09-20", "09-28")] {
    rosa.approves(both_agree(ana, beto, term, part: part))
  }

  _ = both_agree(ana, beto, term, part: in_2028("05-20", "05-28"))
  _ = ana.asks(cira, term, part: in_2028("11-20", "11-28"))
  _ = name_during(rosa, cira, topil, span("2029-12-20", "2036-12-28"))
  would_cover(rosa, topil)
  _ = name_during(the_admin(), rosa, topil, span("2029-01-29", "2029-09-28"))
  rosa.renames(beto, "Alberto Maximiliano Ramírez Hernández")
  rosa.renames_post(topil, "Comité de agua potable y alcantarillado")
  (cast, term, ended)
}

// The widths at which the page scrolls sideways, or something that shows a year is wider than its
// box or lies off the screen. A table's frame is left out, since it reaches into the margins.
fn widths_with_a_cut(tab: BrowserTab) -> List<Int> {
  dated = css("body :not(:has(td))", showing: "20")
  [360, 390, 480, 640, 768, 801, 840, 1024, 1280].filter(width => {
    tab.resize(width, 800)
    tab.overflows_horizontally(css("html"))
      or tab.overflows_horizontally(dated)
      or tab.bounding_boxes(dated).any(box => box.x < 0.0 or box.x + box.width > F64(width))
  })
}

test "no date is cut off, on any screen or form, at any width, in either language" {
  set_time_limit(5m)
  play(() => {
    (Cast { rosa, ana, beto, cira, .. }, term, ended) = crowded_town()
    language = each("es", "en")

    // Who opens which screen, and the buttons whose dialogs they then open in turn.
    screens: List<(Actor, Text, List<Str>)> = [
      (rosa, "/", []),
      (rosa, "/terms", []),
      (rosa, "/posts", []),
      (rosa, "/town", []),
      (rosa, "/roll", []),
      (rosa, "/history", ["main > header button"]),
      (rosa, "/terms/{ended}", []),
      (
        rosa,
        "/terms/{term}",
        [".fixes > :nth-child(3)", ".fixes > :nth-child(4)", ".fixes > :nth-last-child(2)"],
      ),
      (ana, "/", []),
      (ana, "/roll/{ana.id}", []),
      (ana, "/roll/{beto.id}", []),
      (ana, "/roll/{cira.id}", []),
      (ana, "/terms/{term}", [".vacancy button", ".free button"]),
      (cira, "/", []),
      (cira, "/terms/{term}", [".vacancy button", ".arrangement button:last-child"]),
    ]

    var cut = List<(Text, List<Int>)>()
    for (someone, path, buttons) in screens {
      tab = someone.client.open_tab("{path}?lang={language}")
      cut.push((path, widths_with_a_cut(tab)))
      for button in buttons {
        tab.click(css(button))
        expect tab.count(css("dialog")) == 1
        cut.push(("{path} {button}", widths_with_a_cut(tab)))
        tab.press("escape")
      }

      tab.close()
    }

    expect cut.filter(it => not it.1.is_empty()) == []
  })
}

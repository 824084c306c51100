// Dates on a narrow screen. These measure the page, so they run in Chromium.
import calls { Seen }
import test_tabs { css }
import server/scenarios
import ../share/calendar { whole_year }
import ./cast { Cast, copy_from_book, name_for }
import ./corrections
import ./main { play }
import ./sharing { anas_term }

with scenarios, test_tabs

test "the candidates' dates can be read whole, in Spanish at 360 px" {
  set_time_limit(2m)
  play(() => {
    (Cast { rosa, ana, beto, topil, .. }, dani, term) = anas_term()
    _ = copy_from_book(rosa, beto, beto, topil, whole_year(2020))
    danis = Seen.of(rosa.term(name_for(rosa, dani, topil, 2028)).stints[0])
    rosa.client.send(Server.corrections.strike_service(danis, "Ill"))
    tab = ana.client.open_tab("/terms/{term}?lang=es")
    tab.resize(360, 800)
    for words in [
      "Sirvió por última vez en diciembre de 2020",
      "Tiene su propio nombramiento, hasta el 31 dic 2028",
    ] {
      line = css("small", text: words)
      expect tab.is_visible(line) and not tab.overflows_horizontally(line)
    }

    expect not tab.overflows_horizontally(css("html"))
  })
}

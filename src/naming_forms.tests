// The last day that's suggested in the forms for naming someone and for copying from the book.
import test_tabs { BrowserTab, css }
import server/scenarios
import ../share/calendar { span }
import ./cast { Actor, Cast }
import ./main { play }
import ./terms

with scenarios, test_tabs

fn open_form(secretary: Actor, is_book: Bool = false) -> BrowserTab {
  office = secretary.client.open_tab(if is_book { "/history" } else { "/terms" })
  office.click(if is_book { "Copy from the book" } else { "Name someone" })
  office
}

test "a last day that was typed stays when the post and the first day change" {
  play(() => {
    rosa = Cast().rosa
    office = open_form(rosa)
    office.type("First day", "2028-01-01")
    office.type("Last day", "2028-06-30")
    office.type("Post", "Topil")
    office.type("First day", "2028-02-01")
    office.type("Who was named", "Beto")
    office.click("Record the naming")
    expect rosa.client.send(Server.terms.current()).map(it => it.span)
      == [span("2028-02-01", "2028-06-30")]
  })
}

test "a last day that was only suggested follows the first day" {
  play(() => {
    office = open_form(Cast().rosa)
    office.type("Post", "Topil")
    office.type("First day", "2028-01-01")
    expect office.value("Last day") == "2028-12-31"
    office.type("First day", "2028-02-01")
    expect office.value("Last day") == "2029-01-31"
  })
}

// The forms for naming someone and for copying from the book, and the last day that they suggest.
import random
import test_tabs { BrowserTab, css }
import server/scenarios
import ../share/calendar { span }
import ./cast { Actor, Cast, name_for }
import ./main { play }
import ./posts
import ./terms

with scenarios, test_tabs

fn open_form(secretary: Actor, is_book: Bool = false) -> BrowserTab {
  office = secretary.client.open_tab(if is_book { "/history" } else { "/terms" })
  office.click(if is_book { "Copy from the book" } else { "Name someone" })
  office
}

test "the secretary names a resident, who is then down to serve and to rest" {
  play(() => {
    office = Cast().rosa.client.open_tab("/terms")
    expect office.is_visible("Nobody has been named to a coming term.")
    office.click("Name someone")
    office.type("Post", "Topil")
    office.type("Who was named", "Beto")
    office.type("First day", "2028-01-01")
    expect office.value("Last day") == "2028-12-31"
    office.click("Record the naming")
    expect office.texts(css(".stint small"))
      == ["Jan 1, 2028 – Dec 31, 2028", "Then rests through Dec 31, 2029."]
  })
}

test "the page and the server's refusals can be read in Spanish" {
  play(() => {
    Cast { rosa, beto, topil, .. } = Cast()
    _ = name_for(rosa, beto, topil, 2027)
    office = rosa.client.open_tab("/terms")
    office.click("Español")
    office.click("Nombrar a alguien")
    office.type("Cargo", "Topil")
    office.type("A quién se nombró", "Beto")
    office.type("Primer día", "2028-01-01")
    office.click("Registrar el nombramiento")
    expect office.is_visible("Beto no habrá terminado su descanso para entonces.")
  })
}

test "a last day that was typed stays when the post and the first day change" {
  play(() => {
    rosa = Cast().rosa
    office = open_form(rosa)
    office.type("First day", "2028-01-01")
    office.type("Last day", "2028-06-30")
    office.type("Post", "Topil")
    office.type("First day", "2028-02-01")
    office.type("Who was named", "Beto")
    office.click("Record the naming")
    expect rosa.client.send(Server.terms.current()).map(it => it.span)
      == [span("2028-02-01", "2028-06-30")]
  })
}

test "a last day that was only suggested follows the first day" {
  play(() => {
    office = open_form(Cast().rosa)
    office.type("Post", "Topil")
    office.type("First day", "2028-01-01")
    expect office.value("Last day") == "2028-12-31"
    office.type("First day", "2028-02-01")
    expect office.value("Last day") == "2029-01-31"
  })
}

type Entry = post | first | last | same_last | clear_last | holder

// Each first day, and the last day that it suggests for Topil and for Fiscal.
const first_days: List<(Text, Text, Text)> = [
  ("2028-01-01", "2028-12-31", "2028-06-30"),
  ("2028-02-01", "2029-01-31", "2028-07-31"),
]

test "in any order, a typed last day stays, and any other follows the post and the first day" {
  set_time_limit(2m)
  play(() => {
    rosa = Cast().rosa
    _ = rosa.client.send(Server.posts.add(posts.Details { name: "Fiscal", duties: "", months: 6 }))
    office = open_form(rosa, is_book: each(false, true))
    var rng = random.new(each(0..6))
    var post: Int? = none
    var first: Int? = none
    var last = ""
    var is_typed = false
    for _ in 0..40 {
      entry = Entry.all[rng.below(Entry.all.size)]
      match entry {
        :post => {
          next = 1 - (post else rng.below(2))
          office.type(css("dialog select"), ["Topil", "Fiscal"][next])
          post = next
        }
        :first => {
          next = 1 - (first else rng.below(2))
          office.type("First day", first_days[next].0)
          first = next
        }
        :last | :same_last | :clear_last => {
          if entry is :last { last = "2028-0{3 + rng.below(7)}-15" }
          if entry is :clear_last { last = "" }
          office.type("Last day", last)
          is_typed = not last.is_empty()
        }
        :holder => office.type("Who was named", ["Ana", "Beto"][rng.below(2)])
      }

      if entry is :post | :first and not is_typed and (post, first) is (some(which), some(from)) {
        last = if which == 0 { first_days[from].1 } else { first_days[from].2 }
      }

      expect (entry, office.value("Last day")) == (entry, last)
    }
  })
}

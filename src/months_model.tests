// A small model of just who has room to serve, which counts in whole months, and a test that plays
// generated steps against it. The main model is plain_town.tests.
import calls { Seen }
import time { Date }
import server/scenarios
import ../share/calendar { Span }
import ./cast { Actor, Cast, both_agree, name_during, set_rest }
import ./main { play }
import ./corrections
import ./terms

type Month = Int where 0 <= it < 18  // counted from January 2028
type Length = Int where 1 <= it <= 6
type Rest = Int where 0 <= it <= 6

// The resident is named and serves in person, or else stands in for Ana. `is_undone` then strikes
// that term out.
data Step { is_beto: Bool, stands_in: Bool, first: Month, length: Length, is_undone: Bool }

// Who served which months, from `first` up to but not including `end`, and in whose name.
data Served { server: Text, holder: Text, first: Int, end: Int }

fn first_day(month: Int) -> Date {
  Date.of(2028 + month / 12, month % 12 + 1, 1) else panic("a date")
}

fn days_of(entry: Served) -> Span {
  Span {
    first: first_day(entry.first),
    last: first_day(entry.end).plus_days(-1) else panic("a date"),
  }
}

fn fits(book: [Served], entry: Served, rest: Int) -> Bool {
  book.all(other => {
    gap = max(other.first - entry.end, entry.first - other.end)
    (other.server != entry.server or gap >= rest) and (other.holder != entry.holder or gap >= 0)
  })
}

// Returns the term's id if the server accepted every call, and leaves nothing behind if it didn't.
fn attempt(town: Cast, resident: Actor, stands_in: Bool, days: Span) -> Text? {
  term = name_during(
    town.rosa,
    if stands_in { town.ana } else { resident },
    town.topil,
    days,
  ) catch e {
    expect e.kind is :invalid
    return none
  }

  if stands_in {
    town.rosa.approves(both_agree(town.ana, resident, term)) catch e {
      expect e.kind is :invalid
      strike_out(town.rosa, term)
      return none
    }
  }

  term
}

fn strike_out(secretary: Actor, term: Str) {
  for stint in secretary.term(term).stints {
    secretary.client.send(Server.corrections.strike_service(Seen.of(stint), "Undone"))
  }

  secretary.client.send(Server.corrections.strike_term(term, "Undone"))
}

test "a service is accepted just when the model has room for it" (rest: Rest, steps: [Step; 12])
    with scenarios {
  set_time_limit(5m)
  play(() => {
    town = Cast()
    set_rest(town.rosa, rest)
    var book = List<Served>()
    for step in steps {
      (resident, server) = if step.is_beto {
        (copy town.beto, "Beto")
      } else {
        (copy town.cira, "Cira")
      }

      holder = if step.stands_in { "Ana" } else { server }
      entry = Served { server, holder, first: step.first, end: step.first + step.length }
      accepted = attempt(town, resident, step.stands_in, days_of(entry))
      expect (accepted is not none) == fits(book, entry, rest)
      term = accepted else continue
      if step.is_undone { strike_out(town.rosa, term) } else { book.push(entry) }
    }

    shown = town.ana.client.send(Server.terms.current())
    expect shown
        .map(term => (term.span.first, term.holder.name, term.stints[0].server.name))
        .sorted()
      == book.map(entry => (first_day(entry.first), entry.holder, entry.server)).sorted()
  })
}

// The town's name, the rest period that its assembly has chosen, and its start day.
import calls { Edit }
import time { Date }
import server/backend { Staff, Tx, User }
import ../share/calendar
import ./access
import ./records { Name, RestMonths, Town }
import ./state { State }

pub data Decisions { name: Name, rest_months: RestMonths }

// This is none until the secretary has entered them.
export query decisions(user: User, db: State) -> Decisions? {
  _ = access.viewer(db, user)
  saved_decisions(db)
}

fn saved_decisions(db: State) -> Decisions? {
  db.town.map(town => Decisions { name: town.name, rest_months: town.rest_months })
}

export query start_day(user: User, db: State) -> Date? {
  _ = access.viewer(db, user)
  db.start_day()
}

export mutation save(
  _: Staff,
  edit db: State,
  edit tx: Tx,
  change: Edit<Decisions?>,
) -> Decisions? {
  chosen = change.over(saved_decisions(db))
    else fail calls.invalid("Enter the town's name and its rest period.")

  db.town = Town {
    name: chosen.name,
    rest_months: chosen.rest_months,
    start_day: if db.town is none { calendar.today(tx.now) } else { db.start_day() },
  }

  chosen
}

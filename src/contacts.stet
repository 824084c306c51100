// How to reach each person. access.stet says who may see that.
import calls { Edit }
import server/backend { Staff, User }
import server/private_rows { Private }
import ./access
import ./records { Contact, Phone, Place }
import ./state { State }

pub data Details { phone: Phone = "", place: Place = "" }

pub fn Details.new(contact: Contact?) -> Details {
  Details { phone: contact?.phone else "", place: contact?.place else "" }
}

export query mine(user: User, db: State) -> Details { Details(access.own_contact(db, user)) }

export mutation save(user: User, edit db: State, change: Edit<Details>) -> Details {
  details = change.over(Details(access.own_contact(db, user)))
  db.contacts.put(user.id, Private(user.id, Contact { phone: details.phone, place: details.place }))
  details
}

export query of_person(staff: Staff, db: State, person_id: Text) -> Details {
  account_id = db.account_of(person_id) else return Details {}
  Details(access.contact_for_secretary(db, staff, account_id))
}

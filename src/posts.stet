// The town's posts, and which of them each resident would cover for someone who is away.
import calls { Edit, Seen }
import server/backend { Staff, Tx, User }
import ./access
import ./public_record
import ./records { Duties, Name, TermMonths }
import ./state { State }

pub data Details { name: Name, duties: Duties, months: TermMonths = 12 }
pub data Post { key id: Text, details: Details }
pub data Listed { post: Post, willing_count: Int, is_willing: Bool }

export query list(user: User, db: State) -> List<Listed> {
  viewer = access.viewer(db, user)
  db.posts.all().map(row => {
    willing = db.residents_willing(row.key())
    Listed {
      post: Post { id: row.key(), details: Details(row.value()) },
      willing_count: willing.size,
      is_willing: willing.any(id => viewer.person_id == id),
    }
  })
}

fn Details.new(post: records.Post) -> Details {
  Details { name: post.name, duties: post.duties, months: post.months }
}

export mutation add(_: Staff, edit db: State, edit tx: Tx, details: Details) -> Text {
  id = tx.new_id()
  put(edit db, edit tx, id, details)
  id
}

export mutation update(
  _: Staff,
  edit db: State,
  edit tx: Tx,
  id: Text,
  change: Edit<Details>,
) -> Details {
  details = change.over(Details(access.post(db, id)))
  put(edit db, edit tx, id, details)
  details
}

fn put(edit db: State, edit tx: Tx, id: Str, details: Details) {
  for row in db.posts.all() {
    if row.key() != id and records.is_same_name(row.value().name, details.name) {
      fail calls.invalid("There's already a post with that name.", field: "name")
    }
  }

  Details { name, duties, months } = details
  if db.posts.get(id) is some(was) and was.name != name and has_terms(db, id) {
    public_record.add_amendment(edit db, edit tx, id, :post_renamed(was.name, name))
  }

  db.posts.put(id, records.Post { name, duties, months })
}

fn has_terms(db: State, id: Str) -> Bool { db.terms.count_by(it => it.post, id) > 0 }

export mutation remove(_: Staff, edit db: State, seen: Seen<Post>) {
  id = seen.value.id
  seen.check_unchanged(Post { id, details: Details(access.post(db, id)) })
  if has_terms(db, id) {
    fail calls.invalid("People have been named to this post, so it stays in the records.")
  }

  forget_willing(edit db, id)
  db.posts.remove(id)
}

fn forget_willing(edit db: State, post_id: Str) {
  for key in db.willing.all().under(post_id).keys() {
    invariant every other: (Text, Text) {
      db.willing.row(other) == (old db).willing.row(other)
        or (db.willing.row(other) is none and other.0 == post_id)
    }

    db.willing.remove(key)
  }
}

export mutation set_willing(
  user: User,
  edit db: State,
  edit tx: Tx,
  post_id: Text,
  is_willing: Bool,
) {
  person_id = access.resident_id(db, access.viewer(db, user))
  _ = access.post(db, post_id)
  if is_willing {
    db.willing.put((post_id, person_id), tx.now)
  } else {
    db.willing.remove((post_id, person_id))
  }
}

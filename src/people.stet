// The people in the book.
import fields
import server/backend { Staff, Tx, User }
import ./access
import ./state { Name, Person, State }

pub data Entry { key id: Text, name: Text }

pub Entry is fields.Fields

export query list(user: User, db: State) -> List<Entry> {
  access.everyone(db, access.viewer_for(db, user))
    .map((id, person) => Entry { id, name: person.name })
}

export mutation add(_: Staff, edit db: State, edit tx: Tx, name: Name) -> Text {
  id = tx.new_id()
  db.people.insert(id, Person { name })
  id
}

// The people in the book, and how to reach them.
import calls { Edit }
import fields
import server/backend { Staff, Tx, User }
import server/private_rows { Private }
import ./access
import ./access { Viewer }
import ./state { Contact, EmailText, Name, Person, Phone, PrivateNote, State }

pub data Entry { key id: Text, name: Text, is_away: Bool }

pub Entry is fields.Fields

export query list(user: User, db: State) -> List<Entry> {
  viewer = access.viewer_for(db, user)
  access.everyone(db, viewer)
    .map((id, person) => Entry { id, name: person.name, is_away: person.is_away })
}

// What an organizer writes down about someone.
pub data Details { name: Name, email: EmailText = "", phone: Phone = "", note: PrivateNote = "" }

// Only organizers get `details`.
pub data Profile { id: Text, name: Text, is_away: Bool, details: Details?, may_change: Bool }

export query profile(user: User, db: State, id: Text) -> Profile {
  viewer = access.viewer_for(db, user)
  person = access.person(db, viewer, id)
  Profile {
    id,
    name: person.name,
    is_away: person.is_away,
    details: if viewer.standing is :organizer { details_of(db, viewer, id) } else { none },
    may_change: viewer.speaks_for(id),
  }
}

fn details_of(db: State, viewer: Viewer, id: Str) -> Details {
  Contact { email, phone, note } = access.contact(db, viewer, id)
  Details { name: access.person(db, viewer, id).name, email, phone, note }
}

export mutation add(_: Staff, edit db: State, edit tx: Tx, details: Details) -> Text {
  id = tx.new_id()
  db.people.insert(id, Person { name: state.tidied(details.name) })
  save_contact(edit db, id, details)
  id
}

export mutation update(staff: Staff, edit db: State, id: Text, change: Edit<Details>) -> Details {
  viewer = access.staff_viewer(db, staff)
  details = change.over(details_of(db, viewer, id))
  db.people.put(id, Person { ..access.person(db, viewer, id), name: state.tidied(details.name) })
  save_contact(edit db, id, details)
  details_of(db, viewer, id)
}

fn save_contact(edit db: State, id: Str, details: Details) {
  Details { email, phone, note, .. } = details
  db.contacts.put(id, Private(id, Contact { email, phone, note }))
}

export mutation set_away(user: User, edit db: State, id: Text, is_away: Bool) {
  person = access.person_to_change(db, access.viewer_for(db, user), id)
  db.people.put(id, Person { ..person, is_away })
}

// The people in the book, and how to reach them.
import calls { Edit }
import time { Date }
import server/backend { Now, Staff, Tx, User }
import server/private_rows { Private }
import ./access
import ./access { Viewer }
import ./cards { Card }
import ./state { Contact, EmailText, Name, Person, Phone, Places, PrivateNote, State }
import ./training { Training }

pub data ListedPerson { key id: Text, name: Text, is_away: Bool, held: List<Card> }

export query list(user: User, db: State) -> List<ListedPerson> {
  viewer = access.viewer_for(db, user)
  access.everyone(db, viewer).map((id, person) => ListedPerson {
    id,
    name: person.name,
    is_away: person.is_away,
    held: access.entries_of(db, viewer, id).map(entry => Card(db, viewer, entry)),
  })
}

// What an organizer writes down about someone.
pub data Details { name: Name, email: EmailText = "", phone: Phone = "", note: PrivateNote = "" }

// Only organizers get `details`. A mender's `places` are for them and for organizers.
pub data Profile {
  id: Text,
  name: Text,
  is_away: Bool,
  details: Details?,
  places: Places?,
  may_change: Bool,
}

export query profile(user: User, db: State, id: Text) -> Profile {
  viewer = access.viewer_for(db, user)
  person = access.person(db, viewer, id)
  Profile {
    id,
    name: person.name,
    is_away: person.is_away,
    details: if viewer.standing is :organizer { details_of(db, viewer, id) } else { none },
    places: access.places_of(db, viewer, id),
    may_change: viewer.speaks_for(id),
  }
}

fn details_of(db: State, viewer: Viewer, id: Str) -> Details {
  Contact { email, phone, note } = access.contact(db, viewer, id)
  Details { name: access.person(db, viewer, id).name, email, phone, note }
}

export mutation add(
  _: Staff,
  edit db: State,
  edit tx: Tx,
  now: Now,
  details: Details,
  skill_ids: List<Text>,
) -> Text {
  (id, name) = (tx.new_id(), state.tidied(details.name))
  check_name_is_free(db, id, name)
  db.people.insert(id, Person { name })
  save_contact(edit db, id, details)
  add_interests(edit db, id, skill_ids, db.today(now))
  id
}

fn add_interests(edit db: State, person_id: Str, skill_ids: [Text], since: Date) {
  spec original = db.trainings
  for skill_id in skill_ids {
    // All that this does is add trainings with no steps, which no rule objects to.
    invariant every key: state.TrainingKey {
      identical(db.trainings.row(key), original.row(key))
        or (original.row(key) is none
          and key.0 == person_id
          and db.skills.has(key.1)
          and db.trainings.row(key) is some(added)
          and added.steps.is_empty()
          and added.vouched_by is none)
    }

    _ = access.skill(db, skill_id)
    if db.trainings.has((person_id, skill_id)) { continue }
    db.trainings.insert((person_id, skill_id), Training { since })
  }
}

export mutation update(
  _: Staff,
  edit db: State,
  edit tx: Tx,
  id: Text,
  change: Edit<Details>,
) -> Details {
  viewer = access.author_of(db, tx)
  saved = details_of(db, viewer, id)
  details = change.over(saved)
  name = state.tidied(details.name)
  if name != saved.name { check_name_is_free(db, id, name) }
  db.people.put(id, Person { ..access.person(db, viewer, id), name })
  save_contact(edit db, id, details)
  details_of(db, viewer, id)
}

// Menders tell learners apart only by name, and a visitor who was noted twice could count twice.
fn check_name_is_free(db: State, id: Str, name: Str) {
  if db.has_namesake(id, name) {
    fail calls.invalid(
      "That name is already in the book. If this is someone else, add an initial.",
      field: "name",
    )
  }
}

fn save_contact(edit db: State, id: Str, details: Details) {
  Details { email, phone, note, .. } = details
  db.contacts.put(id, Private(id, Contact { email, phone, note }))
}

export mutation set_away(user: User, edit db: State, id: Text, is_away: Bool) {
  person = access.person_to_change(db, access.viewer_for(db, user), id)
  db.people.put(id, Person { ..person, is_away })
}

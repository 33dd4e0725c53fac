// How many learners a mender can take at a session.
import calls { Edit }
import time { Date }
import zone
import server/backend { Tx, User }
import ./access
import ./state { Person, State }

pub type Places = state.Places

// The earliest session that isn't over at which this mender has more seated than `places`.
fn first_overbooked(db: State, today: Date, id: Str, places: Places) -> Date? {
  claim if result is some(day) { day >= today and db.seats_with(day, id) > places }
  claim every key: state.GuestKey {
    if key.0 >= today and db.seats.row(key)?.mender_id == id and db.seats_with(key.0, id) > places {
      result is some(first) and first <= key.0
    }
  }

  db.seats.all()
    .keys()
    .map(key => key.0)
    .filter(day => day >= today and db.seated_with(day, id) > places)
    .min()
}

export mutation update(
  _: User,
  edit db: State,
  edit tx: Tx,
  id: Text,
  change: Edit<Places>,
) -> Places {
  viewer = access.author_of(db, tx)
  mender = access.person_to_change(db, viewer, id)
  saved = access.places_of(db, viewer, id) else fail calls.forbidden("Only a mender can do that.")
  places = change.over(saved)
  if first_overbooked(db, db.today(tx.now), id, places) is some(day) {
    seated = db.seated_with(day, id).with_noun("learner", "learners")
    date = zone.format("%B %-d, %Y", day.start_of_day())
    fail calls.invalid("{mender.name} has {seated} seated on {date}, so can't have fewer places.")
  }

  db.people.put(id, Person { ..mender, places })
  places
}

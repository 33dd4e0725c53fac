// How many learners a mender can take at a session.
import calls { Edit }
import server/backend { Tx, User }
import ./access
import ./state { Person, State }

pub type Places = state.Places

export mutation update(
  _: User,
  edit db: State,
  edit tx: Tx,
  id: Text,
  change: Edit<Places>,
) -> Places {
  viewer = access.author_of(db, tx)
  mender = access.person_to_change(db, viewer, id)
  saved = access.places_of(db, viewer, id) else fail calls.forbidden("Only a mender can do that.")
  places = change.over(saved)
  db.people.put(id, Person { ..mender, places })
  places
}

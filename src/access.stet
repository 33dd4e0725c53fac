// Who may see and do what. Queries and mutations get their rows from these functions, and don't
// test the user themselves. An export that's only for organizers takes `Staff`.
import calls
import time { Date }
import server/backend { Staff, User }
import server/private_rows
import ./roles
import ./state { Contact, Person, Session, State }

pub type Standing = learner | organizer

// Who is asking. Only this module can make one, so no export can ask as someone else.
pub check Viewer { pub readonly person_id: Text, pub readonly standing: Standing }

pub fn viewer_for(db: State, user: User) -> Viewer {
  person_id = db.accounts.get(user.id) else fail calls.forbidden("You're no longer in the book.")
  Viewer {
    person_id,
    standing: if roles.with_rank(user.role) is :organizer { :organizer } else { :learner },
  }
}

pub fn staff_viewer(db: State, staff: Staff) -> Viewer { viewer_for(db, User.of_staff(staff)) }

// People make their own choices, and an organizer can make them on anyone's behalf.
pub fn Viewer.speaks_for(self, person_id: Str) -> Bool {
  @standing is :organizer or @person_id == person_id
}

fn Viewer.may_see(self, person_id: Str) -> Bool {
  @standing is not :learner or @person_id == person_id
}

pub fn Viewer.check_sees_everyone(self) {
  if @standing is :learner {
    fail calls.forbidden("Only menders and organizers can see that.")
  }
}

// ## People

pub fn person(db: State, viewer: Viewer, id: Str) -> Person {
  claim if succeeds { viewer.standing is not :learner or viewer.person_id == id }

  if viewer.may_see(id) and db.people.get(id) is some(found) { return found }
  fail calls.not_found("That person isn't in the book.")
}

pub fn everyone(db: State, viewer: Viewer) -> Map<Text, Person> {
  viewer.check_sees_everyone()
  db.people.all().to_map()
}

pub fn person_to_change(db: State, viewer: Viewer, id: Str) -> Person {
  found = person(db, viewer, id)
  if not viewer.speaks_for(id) {
    fail calls.forbidden("Only {found.name} or an organizer can do that.")
  }

  found
}

pub fn contact(db: State, viewer: Viewer, person_id: Str) -> Contact {
  claim succeeds == (viewer.standing is :organizer)

  if viewer.standing is not :organizer { fail calls.forbidden("Only organizers can see that.") }
  stored = db.contacts.get(person_id) else return Contact {}
  stored.read(private_rows.read_as(person_id)) else Contact {}
}

// ## Sessions

pub fn all_sessions(db: State, viewer: Viewer) -> Map<Date, Session> {
  viewer.check_sees_everyone()
  db.sessions.all().to_map()
}

// Who is coming to a session.
import calls
import time { Date }
import unicode
import server/backend { Now, Tx, User }
import ./access
import ./access { Viewer }
import ./sessions
import ./state { State }

pub type Answer = state.Answer

// `skills` are those that they're coming to mend or to practice.
pub data Guest { key id: Text, name: Text, skills: List<Text>, answer: Answer?, may_answer: Bool }

pub data Attendance { menders: List<Guest> = [], learners: List<Guest> = [] }

// Every current mender is listed, and anyone else who has answered.
export query for_day(user: User, db: State, now: Now, day: Date) -> Attendance {
  viewer = access.viewer_for(db, user)
  everyone = access.everyone(db, viewer).map((id, person) => (copy id, copy person.name))
  is_open = sessions.find(db, day, now).timing is not :past
  var found = Attendance {}
  for (id, name) in everyone.sorted_by(it => unicode.name_key(it.1)) {
    covered = access.entries_of(db, viewer, id).filter(entry => entry.covers())
    guest = Guest {
      id,
      name,
      skills: covered.map(entry => entry.skill),
      answer: access.answer_of(db, viewer, day, id),
      may_answer: is_open and viewer.speaks_for(id),
    }

    if not covered.is_empty() {
      found.menders.push(guest)
    } else if guest.answer is not none {
      found.learners.push(guest)
    }
  }

  found
}

// `given` is none to take an answer back.
export mutation answer(
  _: User,
  edit db: State,
  edit tx: Tx,
  day: Date,
  person_id: Text,
  given: Answer?,
) {
  _ = access.person_to_change(db, access.author_of(db, tx), person_id)
  sessions.check_not_over(db, day, tx.now)
  if given is some(choice) {
    db.answers.put((day, person_id), choice)
  } else {
    db.answers.remove((day, person_id))
  }
}

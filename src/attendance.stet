// Who is coming to a session.
import calls
import time { Date }
import server/backend { Now, Tx, User }
import ./access
import ./access { Viewer }
import ./entries { Entry }
import ./sessions
import ./state { State }

pub type Answer = state.Answer

// `skills` are those that they're coming to mend or to practice. `mender` is whom a learner
// is seated with.
pub data Guest {
  key id: Text,
  name: Text,
  skills: List<Text> = [],
  mender: Text? = none,
  answer: Answer?,
  may_answer: Bool,
}

pub data Attendance { menders: List<Guest> = [], learners: List<Guest> = [] }

// Every current mender is listed, and anyone who was invited or has answered. A mender who was
// invited to learn another skill is in both lists.
export query for_day(user: User, db: State, now: Now, day: Date) -> Attendance {
  viewer = access.viewer_for(db, user)
  everyone = access.everyone(db, viewer)
  invited = access.invitations_to(db, viewer, day)
  is_open = sessions.find(db, day, now).timing is not :past
  var found = Attendance {}
  for id, person in everyone {
    mender_id = if is_open { access.mender_of(db, viewer, day, id) } else { none }
    guest = Guest {
      id,
      name: person.name,
      mender: mender_id.map(it => everyone[it].name),
      answer: access.answer_of(db, viewer, day, id),
      may_answer: is_open and viewer.speaks_for(id),
    }

    found.add(day, guest, access.entries_of(db, viewer, id), invited.get(id)?.skill_id)
  }

  // Today's menders may not have been menders then.
  if not is_open { found.menders.retain(guest => guest.answer is not none) }
  found.menders.sort_by(guest => state.name_order(guest.name))
  found.learners.sort_by(guest => state.name_order(guest.name))
  found
}

fn Attendance.add(edit self, day: Date, guest: Guest, held: [Entry], invited_for: Text?) {
  kept_up = held.filter(entry => not entry.training.is_put_aside)
  mends = kept_up.filter(entry => entry.training.could_teach_at(day))
  practices = held.filter(entry => entry.skill_id == invited_for).map(entry => entry.skill)

  // A mender who has answered is still one if they take a break, unless it's to learn something.
  is_mender = if guest.answer is none {
    mends.any(entry => entry.covers())
  } else if kept_up.is_empty() {
    held.any(entry => entry.training.could_teach_at(day))
  } else {
    not mends.is_empty()
  }

  if is_mender {
    @menders.push(Guest { ..guest, skills: mends.map(entry => entry.skill), mender: none })
  }

  if invited_for is not none or (not is_mender and guest.answer is not none) {
    @learners.push(Guest { ..guest, skills: practices })
  }
}

// `given` is none to take an answer back.
export mutation answer(
  _: User,
  edit db: State,
  edit tx: Tx,
  day: Date,
  person_id: Text,
  given: Answer?,
) {
  spec may_answer = (old db).accounts.row((old tx).user_id) == person_id
    or access.standing_of(old db, (old tx).user_id, (old tx).role) == :organizer
  claim succeeds
    == (may_answer
      and (old db).people.row(person_id) is not none
      and sessions.is_upcoming(old db, old tx.now, day))
  claim if succeeds {
    db.answers.row((day, person_id)) == given
      and db.answers.differs_only_at(old db.answers, (day, person_id))
      and identical(db, State { ..old db, answers: db.answers })
  }

  _ = access.person_to_change(db, access.author_of(db, tx), person_id)
  sessions.check_not_over(db, day, tx.now)
  if given is some(choice) {
    db.answers.put((day, person_id), choice)
  } else {
    db.answers.remove((day, person_id))
  }
}

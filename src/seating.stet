// Who sits with whom.
import calls
import time { Date }
import server/backend { Staff, Tx }
import ./access
import ./coverage
import ./invitations
import ./sessions
import ./state { Seat, State, TrainingKey }

// Whether the book says that this mender is free for this learner, in this skill.
pub spec fn is_free(db: State, day: Date, learner: TrainingKey, mender_id: Str) -> Bool {
  mender_id != learner.0
    and coverage.part_in(db, mender_id, learner.1) == :mender
    and db.answers.row((day, mender_id)) != :not_coming
    and db.people.row(mender_id) is some(mender)
    and db.seats_with(day, mender_id) < mender.places
}

// Whether the book says that this person needs a mender at this session.
pub spec fn is_in_need(db: State, day: Date, person_id: Str) -> Bool {
  invitation = db.invitations.row((day, person_id)) else return false
  db.seats.row((day, person_id)) is none
    and db.answers.row((day, person_id)) != :not_coming
    and invitations.could_practice(db, day, (person_id, invitation.skill_id))
}

pub fn needs_mender(db: State, day: Date, person_id: Str) -> Bool {
  claim result == is_in_need(db, day, person_id)

  invitation = db.invitations.get((day, person_id)) else return false
  training = db.trainings.get((person_id, invitation.skill_id)) else return false
  person = db.people.get(person_id) else return false
  training.is_active(person.is_away)
    and training.is_ready_for(day)
    and db.answers.get((day, person_id)) != :not_coming
    and not db.seats.has((day, person_id))
}

// Seats someone who needs a mender, or moves someone who is seated.
export mutation seat(
  _: Staff,
  edit db: State,
  edit tx: Tx,
  day: Date,
  person_id: Text,
  mender_id: Text,
) {
  spec key = (day, person_id)
  claim if access.standing_of(old db, old tx.user_id, old tx.role) == :organizer {
    succeeds
      == (sessions.is_upcoming(old db, old tx.now, day)
        and (old db).people.row(person_id) is not none
        and (is_in_need(old db, day, person_id) or (old db).seats.row(key) is not none)
        and (old db).invitations.row(key) is some(invitation)
        and is_free(old db, day, (person_id, invitation.skill_id), mender_id))
  }

  claim if succeeds {
    db.seats.row(key) == Seat { mender_id }
      and db.seats.differs_only_at(old db.seats, key)
      and identical(db, State { ..old db, seats: db.seats })
  }

  claim identical(tx, old tx)  // So no letter is queued.

  viewer = access.author_of(db, tx)
  (learner, mender) = (access.person(db, viewer, person_id), access.person(db, viewer, mender_id))
  sessions.check_not_over(db, day, tx.now)
  invitation = db.invitations.get((day, person_id))
    else fail calls.invalid("{learner.name} isn't invited to that session.")
  if not (db.seats.has((day, person_id)) or needs_mender(db, day, person_id)) {
    fail calls.invalid("{learner.name} doesn't need a mender at that session.")
  }

  if mender_id == person_id or not db.will_teach(day, (mender_id, invitation.skill_id)) {
    fail calls.invalid("{mender.name} can't teach {learner.name} at that session.")
  }

  if db.seated_with(day, mender_id) >= mender.places {
    fail calls.invalid("{mender.name} has no place left at that session.")
  }

  db.seats.put((day, person_id), Seat { mender_id })
}

// What's true of the book as a whole, however it came to be. `State.invariants` in rules.stet
// proves that every change keeps it so, and that a new release doesn't start on a book
// that isn't.
part of state

pub spec fn State.is_sound(self) -> Bool {
  @has_no_stray_trainings()
    and @bears_out_every_step()
    and @has_no_stray_guests()
    and @has_no_stray_details()
}

pub proof fn new_book_is_sound() { claim State {}.is_sound() and State {}.has_sound_seats() }

spec fn State.has_no_stray_trainings(self) -> Bool {
  every key: TrainingKey {
    if @trainings.row(key) is not none {
      @people.row(key.0) is not none and @skills.row(key.1) is not none
    }
  }
}

// Every step is at a session that's in the book. Its mender is someone else, who is qualified in
// that skill, and already was by that session.
spec fn State.bears_out_every_step(self) -> Bool {
  every key: TrainingKey {
    if @trainings.row(key) is some(learner) {
      every step in learner.steps {
        @sessions.row(step.session) is not none
          and step.mender_id != key.0
          and @trainings.row((step.mender_id, key.1)) is some(mender)
          and mender.could_teach_at(step.session)
      }
    }
  }
}

// An invitation or an answer belongs to a session and a person that are in the book.
spec fn State.has_no_stray_guests(self) -> Bool {
  every key: (Date, Text) {
    if @invitations.row(key) is not none or @answers.row(key) is not none {
      @sessions.row(key.0) is not none and @people.row(key.1) is not none
    }
  }
}

// Someone who isn't in the book has no contact details there, and no sign-in.
spec fn State.has_no_stray_details(self) -> Bool {
  every id: Text {
    (@contacts.row(id) is none or @people.row(id) is not none)
      and if @accounts.row(id) is some(person_id) { @people.row(person_id) is not none }
  }
}

// This is apart from `is_sound`, since a mutation may leave it false until `release_seats` has run.
pub spec fn State.has_sound_seats(self) -> Bool {
  every key: SeatKey {
    if @seats.row(key) is some(seat) {
      @is_sound_seat(key, seat)
        and @people.row(seat.mender_id) is some(mender)
        and @seats_with(key.0, seat.mender_id) <= mender.places
    }
  }
}

pub spec fn State.seats_with(self, day: Date, mender_id: Str) -> Int {
  @seats.rows_with(it => it.mender, (day, mender_id)).size()
}

// A seat belongs to an invitation. Its mender is someone else, who covers that skill, and its
// learner didn't have the skill before that session. Neither has said no, is away or has put the
// skill aside.
pub spec fn State.is_sound_seat(self, key: SeatKey, seat: Seat) -> Bool {
  (day, learner_id) = key
  invitation = @invitations.row(key) else return false
  mender = @trainings.row((seat.mender_id, invitation.skill_id)) else return false
  learner = @trainings.row((learner_id, invitation.skill_id)) else return false
  seat.mender_id != learner_id
    and (mender.vouched_by is not none or mender.steps.size == 3)
    and learner.vouched_by is none
    and (learner.steps.size < 3 or learner.steps[2].session >= day)
    and not (mender.is_put_aside or learner.is_put_aside)
    and @is_expected(day, seat.mender_id)
    and @is_expected(day, learner_id)
}

spec fn State.is_expected(self, day: Date, person_id: Str) -> Bool {
  @people.row(person_id)?.is_away == false and @answers.row((day, person_id)) != :not_coming
}

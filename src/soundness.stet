// What's true of the book as a whole, however it came to be. `State.invariants` in rules.stet
// proves that every change keeps it so, and that a new release doesn't start on a book
// that isn't.
part of state

pub spec fn State.is_sound(self) -> Bool {
  @has_no_stray_trainings()
    and @bears_out_every_step()
    and @has_no_stray_guests()
    and @has_no_stray_details()
}

pub proof fn new_book_is_sound() { claim State {}.is_sound() }

spec fn State.has_no_stray_trainings(self) -> Bool {
  every key: TrainingKey {
    if @trainings.row(key) is not none {
      @people.row(key.0) is not none and @skills.row(key.1) is not none
    }
  }
}

// Every step is at a session that's in the book. Its mender is someone else, who is qualified in
// that skill, and already was by that session.
spec fn State.bears_out_every_step(self) -> Bool {
  every key: TrainingKey {
    if @trainings.row(key) is some(learner) {
      every step in learner.steps {
        @sessions.row(step.session) is not none
          and step.mender_id != key.0
          and @trainings.row((step.mender_id, key.1)) is some(mender)
          and mender.could_teach_at(step.session)
      }
    }
  }
}

// An invitation or an answer belongs to a session and a person that are in the book.
spec fn State.has_no_stray_guests(self) -> Bool {
  every key: (Date, Text) {
    if @invitations.row(key) is not none or @answers.row(key) is not none {
      @sessions.row(key.0) is not none and @people.row(key.1) is not none
    }
  }
}

// Someone who isn't in the book has no contact details there, and no sign-in.
spec fn State.has_no_stray_details(self) -> Bool {
  every id: Text {
    (@contacts.row(id) is none or @people.row(id) is not none)
      and if @accounts.row(id) is some(person_id) { @people.row(person_id) is not none }
  }
}

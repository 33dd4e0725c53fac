// What's true of the book as a whole, however it came to be. `State.invariants` in rules.stet
// proves that every change keeps it so, and that a server doesn't start on a book that isn't.
part of state

pub spec fn State.is_sound(self) -> Bool { @has_no_stray_trainings() and @bears_out_every_step() }

pub proof fn new_book_is_sound() { claim State {}.is_sound() }

spec fn State.has_no_stray_trainings(self) -> Bool {
  every key: TrainingKey {
    if @trainings.row(key) is not none {
      @people.row(key.0) is not none and @skills.row(key.1) is not none
    }
  }
}

// Every step is at a session that's in the book. Its mender is someone else, who is qualified in
// that skill, and already was by that session.
spec fn State.bears_out_every_step(self) -> Bool {
  every key: TrainingKey {
    if @trainings.row(key) is some(learner) {
      every step in learner.steps {
        @sessions.row(step.session) is not none
          and step.mender_id != key.0
          and @trainings.row((step.mender_id, key.1)) is some(mender)
          and mender.could_teach_at(step.session)
      }
    }
  }
}

// What's true of the book as a whole, however it came to be. `State.invariants` in rules.stet
// proves that every change keeps it so, and that a new release doesn't start on a book
// that isn't.
part of state

pub spec fn State.is_sound(self) -> Bool {
  @has_no_stray_trainings()
    and @bears_out_every_step()
    and @has_no_stray_guests()
    and @has_no_stray_details()
}

pub proof fn new_book_is_sound() { claim State {}.is_sound() and State {}.has_sound_seats() }

spec fn State.has_no_stray_trainings(self) -> Bool {
  every key: TrainingKey {
    if @trainings.row(key) is not none {
      @people.row(key.0) is not none and @skills.row(key.1) is not none
    }
  }
}

// Every step is at a session that's in the book. Its mender is someone else, who is qualified in
// that skill, and already was by that session.
spec fn State.bears_out_every_step(self) -> Bool {
  every key: TrainingKey {
    if @trainings.row(key) is some(learner) {
      every step in learner.steps {
        @sessions.row(step.session) is not none
          and step.mender_id != key.0
          and @trainings.row((step.mender_id, key.1)) is some(mender)
          and mender.could_teach_at(step.session)
      }
    }
  }
}

// An invitation or an answer belongs to a session and a person that are in the book.
spec fn State.has_no_stray_guests(self) -> Bool {
  every key: GuestKey {
    if @invitations.row(key) is not none or @answers.row(key) is not none {
      @sessions.row(key.0) is not none and @people.row(key.1) is not none
    }
  }
}

// Someone who isn't in the book has no contact details there, and no sign-in.
spec fn State.has_no_stray_details(self) -> Bool {
  every id: Text {
    (@contacts.row(id) is none or @people.row(id) is not none)
      and if @accounts.row(id) is some(person_id) { @people.row(person_id) is not none }
  }
}

// This is apart from `is_sound`, since a mutation may leave it false until `release_seats` has run.
pub spec fn State.has_sound_seats(self) -> Bool {
  opaque

  @has_no_stray_seats() and @overbooks_nobody()
}

spec fn State.has_no_stray_seats(self) -> Bool {
  every key: GuestKey {
    if @seats.row(key) is some(seat) { @is_sound_seat(key, seat) }
  }
}

spec fn State.overbooks_nobody(self) -> Bool {
  every key: GuestKey {
    if @seats.row(key) is some(seat) { @is_within_places(key.0, seat.mender_id) }
  }
}

// Whether this mender has a place for everyone who is seated with them.
spec fn State.is_within_places(self, day: Date, mender_id: Str) -> Bool {
  @people.row(mender_id) is some(mender) and @seats_with(day, mender_id) <= mender.places
}

pub spec fn State.seats_with(self, day: Date, mender_id: Str) -> Int {
  @seats_under(day, mender_id).size()
}

spec fn State.seats_under(self, day: Date, mender_id: Str) -> SpecMap<GuestKey, Seat> {
  @seats.contents().filter((key, seat) => key.0 == day and seat.mender_id == mender_id)
}

// A seat belongs to an invitation. Its mender is someone else, who covers that skill, and its
// learner didn't have the skill before that session. Neither has said no, is away or has put the
// skill aside.
pub spec fn State.is_sound_seat(self, key: GuestKey, seat: Seat) -> Bool {
  (day, learner_id) = key
  invitation = @invitations.row(key) else return false
  mender = @trainings.row((seat.mender_id, invitation.skill_id)) else return false
  learner = @trainings.row((learner_id, invitation.skill_id)) else return false
  seat.mender_id != learner_id
    and (mender.vouched_by is not none or mender.steps.size == 3)
    and learner.vouched_by is none
    and (learner.steps.size < 3 or learner.steps[2].session >= day)
    and not (mender.is_put_aside or learner.is_put_aside)
    and @is_available(day, seat.mender_id)
    and @is_available(day, learner_id)
}

// Whether they aren't away, and haven't said no to this session.
spec fn State.is_available(self, day: Date, person_id: Str) -> Bool {
  @people.row(person_id)?.is_away == false and @answers.row((day, person_id)) != :not_coming
}

// ## Counting seats

// If seats were only taken away, no mender has more than they had.
proof fn no_mender_gains(before: State, after: State) {
  require every key: GuestKey {
    after.seats.row(key) is none or after.seats.row(key) == before.seats.row(key)
  }

  claim every day: Date, id: Text { after.seats_with(day, id) <= before.seats_with(day, id) }

  prove every day: Date, id: Text { after.seats_with(day, id) <= before.seats_with(day, id) } by {
    part_is_no_larger(after.seats_under(day, id), before.seats_under(day, id))
  }
}

// If one seat was given or moved, only its mender has more than they had, and just one more.
proof fn one_mender_gains(before: State, after: State, key: GuestKey, seat: Seat) {
  require after.seats.row(key) == seat and after.seats.differs_only_at(before.seats, key)
  claim after.seats_with(key.0, seat.mender_id) <= before.seats_with(key.0, seat.mender_id) + 1
  claim every day: Date, id: Text {
    (day == key.0 and id == seat.mender_id)
      or after.seats_with(day, id) <= before.seats_with(day, id)
  }

  part_is_no_larger(
    after.seats_under(key.0, seat.mender_id),
    before.seats_under(key.0, seat.mender_id).with_entry(key, seat),
  )
  prove every day: Date, id: Text {
    (day == key.0 and id == seat.mender_id)
      or after.seats_with(day, id) <= before.seats_with(day, id)
  } by {
    if not (day == key.0 and id == seat.mender_id) {
      part_is_no_larger(after.seats_under(day, id), before.seats_under(day, id))
    }
  }
}

// If one day's seats went to another, each mender has no more there than they had on the first.
pub proof fn seats_move_together(before: State, after: State, from: Date, to: Date) {
  require every key: GuestKey {
    after.seats.row(key) is none
      or after.seats.row(key) == before.seats.row(if key.0 == to { (from, key.1) } else { key })
  }

  claim every day: Date, id: Text {
    after.seats_with(day, id) <= before.seats_with(if day == to { from } else { day }, id)
  }

  prove every day: Date, id: Text {
    after.seats_with(day, id) <= before.seats_with(if day == to { from } else { day }, id)
  } by {
    source = if day == to { from } else { day }
    pigeonhole(
      after.seats_under(day, id).keys(),
      key => (source, key.1),
      before.seats_under(source, id).keys(),
    )
  }
}

proof fn part_is_no_larger(part: SpecMap<GuestKey, Seat>, whole: SpecMap<GuestKey, Seat>) {
  require every key: GuestKey { not part.has(key) or whole.has(key) }
  claim part.size() <= whole.size()

  pigeonhole(part.keys(), key => key, whole.keys())
}

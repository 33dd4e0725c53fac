// What a seat rests on, and how it goes once that's gone. No mutation takes a seat away: rules.stet
// calls `release_seats` at the end of every change, so none can forget to.
part of state

pub fn State.seated_with(self, day: Date, mender_id: Str) -> Int {
  claim result == min(@seats_with(day, mender_id), 1 << 50)

  count = @seats.count_by(it => it.mender, (day, mender_id))
  proof {
    (found, seated) =
      (@seats.rows_with(it => it.mender, (day, mender_id)), @seats_under(day, mender_id))
    part_is_no_larger(found, seated)
    part_is_no_larger(seated, found)
  }

  count
}

// Whether they currently cover this skill, and haven't said no to this session.
pub fn State.will_teach(self, day: Date, mender: TrainingKey) -> Bool {
  person = @people.get(mender.0) else return false
  @trainings.get(mender)?.covers(person.is_away) == true
    and @answers.get((day, mender.0)) != :not_coming
}

// Seats or moves a learner. It's for the caller to see that the mender is free.
pub fn State.give_seat(edit self, key: GuestKey, seat: Seat) {
  claim identical(self, State { ..old self, seats: @seats })
  claim @seats.row(key) == seat and @seats.differs_only_at(old @seats, key)
  claim if (old self).has_sound_seats()
      and (old self).is_sound_seat(key, seat)
      and @people.row(seat.mender_id) is some(mender)
      and (old self).seats_with(key.0, seat.mender_id) < mender.places {
    @has_sound_seats()
  }

  claim if (old self).seats.row(key) is none {
    every day: Date, id: Text { @seats_with(day, id) >= (old self).seats_with(day, id) }
  }

  spec before = self
  @seats.put(key, seat)
  proof {
    one_mender_gains(before, self, key, seat)
    if before.seats.row(key) is none { no_mender_gains(self, before) }
  }
}

// A step at this very session keeps the seat, even if it's their last.
pub fn State.will_practice(self, day: Date, learner: TrainingKey) -> Bool {
  training = @trainings.get(learner) else return false
  person = @people.get(learner.0) else return false
  training.is_active(person.is_away)
    and (not training.is_qualified() or training.steps.any(step => step.session >= day))
    and @answers.get((day, learner.0)) != :not_coming
}

fn State.bears_out_seat(self, key: GuestKey, seat: Seat) -> Bool {
  claim result == @is_sound_seat(key, seat)

  (day, learner_id) = key
  invitation = @invitations.get(key) else return false
  seat.mender_id != learner_id
    and @will_teach(day, (seat.mender_id, invitation.skill_id))
    and @will_practice(day, (learner_id, invitation.skill_id))
}

// A proof only knows what `all_changes` finds between two states of the same change.
spec fn are_of_one_change(before: State, after: State) -> Bool {
  after.people.has_same_origin(before.people)
    and after.trainings.has_same_origin(before.trainings)
    and after.invitations.has_same_origin(before.invitations)
    and after.answers.has_same_origin(before.answers)
    and after.seats.has_same_origin(before.seats)
}

// That much can be told from the people alone, even after a `remove_range` in another table.
spec fn erases_someone(before: State, after: State) -> Bool {
  after.people.has_same_origin(before.people) and any id: Text {
    before.people.row(id) is not none and after.people.row(id) is none
  }
}

// Whether anything has changed that a seat rests on. Other changes needn't look at the seats.
fn could_cost_a_seat(before: State, after: State) -> Bool {
  claim result or (after.time_zone == before.time_zone and not erases_someone(before, after))
  claim if not result and are_of_one_change(before, after) {
    (every id: Text {
      before.people.row(id) is none or after.people.row(id) == before.people.row(id)
    })
      and every key: GuestKey, seat: Seat {
        if before.is_sound_seat(key, seat) { after.is_sound_seat(key, seat) }
      }
  }

  not (after.people.all_changes(before.people, (_, was, _) => was is none)
    and after.trainings.all_changes(before.trainings, (_, was, _) => was is none)
    and after.answers.all_changes(before.answers, (_, _, now) => now != :not_coming)
    and after.invitations.all_changes(
      before.invitations,
      (_, was, now) => was is none or was?.skill_id == now?.skill_id,
    )
    and after.time_zone == before.time_zone)
}

// Removes the seats that nothing bears out after this change, and those at sessions before `today`.
fn release_seats(before: State, edit after: State, today: Date) {
  claim identical(after, State { ..old after, seats: after.seats })
    and after.seats.has_same_origin(old after.seats)
  claim every key: GuestKey {
    after.seats.row(key) == (old after).seats.row(key)
      or (after.seats.row(key) is none
        and (old after).seats.row(key) is some(seat)
        and (key.0 < today or not after.is_sound_seat(key, seat)))
  }

  claim after.time_zone == before.time_zone
    or every key: GuestKey { after.seats.row(key) is none or key.0 >= today }
  claim if (old after).has_sound_seats()
      or (before.has_sound_seats() and leaves_room(before, old after, today)) {
    after.has_sound_seats()
  }

  if not could_cost_a_seat(before, after) { return }
  spec original = after
  after.remove_lost_seats(today)
  proof no_mender_gains(original, after)
}

// Whether a change gave no seat, and left every mender enough places from `today` on.
spec fn leaves_room(before: State, after: State, today: Date) -> Bool {
  (are_of_one_change(before, after) or erases_someone(before, after))
    and identical(after.seats, before.seats)
    and every key: GuestKey {
      if key.0 >= today
          and before.seats.row(key) is some(seat)
          and before.people.row(seat.mender_id) is some(was)
          and after.people.row(seat.mender_id) is some(now) {
        now.places == was.places or before.seats_with(key.0, seat.mender_id) <= now.places
      }
    }
}

fn State.remove_lost_seats(edit self, today: Date) {
  claim identical(self, State { ..old self, seats: @seats }) and @seats.has_same_origin(old @seats)
  claim every key: GuestKey {
    if (old self).seats.row(key) is some(seat)
        and key.0 >= today
        and (old self).is_sound_seat(key, seat) {
      @seats.row(key) == seat
    } else {
      @seats.row(key) is none
    }
  }

  lost =
    @seats.all().to_list().filter(((key, seat)) => key.0 < today or not @bears_out_seat(key, seat))
  for (key, _) in lost { @seats.remove(key) }
}

// ## For `State.invariants`

fn bears_out_every_seat(before: State, after: State) -> Bool {
  claim if after.has_sound_seats() { result }
  claim if result and are_of_one_change(before, after) and before.has_sound_seats() {
    after.has_no_stray_seats()
  }

  if could_cost_a_seat(before, after) {
    return after.seats.all().to_list().all(((key, seat)) => after.bears_out_seat(key, seat))
  }

  after.seats.all_changes(before.seats, (key, _, now) => {
    seat = now else return true
    after.bears_out_seat(key, seat)
  })
}

fn has_places_for_every_seat(before: State, after: State) -> Bool {
  claim if after.has_sound_seats() { result }
  claim if result
      and are_of_one_change(before, after)
      and before.has_sound_seats()
      and after.has_no_stray_seats() {
    after.has_sound_seats()
  }

  has_same_places = after.people.all_changes(
    before.people,
    (_, was, now) => was is none or was?.places == now?.places,
  )
  if has_same_places and after.seats.all_changes(before.seats, (_, _, now) => now is none) {
    proof {
      if are_of_one_change(before, after) { no_mender_gains(before, after) }
    }

    return true
  }

  after.seats.all().to_list().all(((key, seat)) => after.keeps_within_places(key.0, seat))
}

fn State.keeps_within_places(self, day: Date, seat: Seat) -> Bool {
  claim result == @is_within_places(day, seat.mender_id)

  @people.get(seat.mender_id) is some(mender) and @seated_with(day, seat.mender_id) <= mender.places
}

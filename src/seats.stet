// What a seat rests on, and how it goes once that's gone. No mutation takes a seat away: rules.stet
// calls `release_seats` at the end of every change, so none can forget to.
part of state

pub fn State.seated_with(self, day: Date, mender_id: Str) -> Int {
  @seats.count_by(it => it.mender, (day, mender_id))
}

// Whether they currently cover this skill, and haven't said no to this session.
pub fn State.will_teach(self, day: Date, mender: TrainingKey) -> Bool {
  person = @people.get(mender.0) else return false
  @trainings.get(mender)?.covers(person.is_away) == true
    and @answers.get((day, mender.0)) != :not_coming
}

// A step at this very session keeps the seat, even if it's their last.
fn State.will_practice(self, day: Date, learner: TrainingKey) -> Bool {
  training = @trainings.get(learner) else return false
  person = @people.get(learner.0) else return false
  training.is_active(person.is_away)
    and (not training.is_qualified() or training.steps.any(step => step.session >= day))
    and @answers.get((day, learner.0)) != :not_coming
}

fn State.bears_out_seat(self, key: SeatKey, seat: Seat) -> Bool {
  claim result == @is_sound_seat(key, seat)

  (day, learner_id) = key
  invitation = @invitations.get(key) else return false
  seat.mender_id != learner_id
    and @will_teach(day, (seat.mender_id, invitation.skill_id))
    and @will_practice(day, (learner_id, invitation.skill_id))
}

fn State.has_places_for(self, day: Date, seat: Seat) -> Bool {
  @people.get(seat.mender_id) is some(mender) and @seated_with(day, seat.mender_id) <= mender.places
}

// Whether anything has changed that a seat rests on. Other changes needn't look at the seats.
fn could_cost_a_seat(before: State, after: State) -> Bool {
  not (after.people.all_changes(before.people, (_, was, _) => was is none)
    and after.trainings.all_changes(before.trainings, (_, was, _) => was is none)
    and after.answers.all_changes(before.answers, (_, _, now) => now != :not_coming)
    and after.invitations.all_changes(
      before.invitations,
      (_, was, now) => was is none or was?.skill_id == now?.skill_id,
    )
    and after.time_zone == before.time_zone)
}

// Removes the seats that nothing bears out, and those at sessions before `today`.
fn State.release_seats(edit self, today: Date) {
  claim identical(self, State { ..old self, seats: @seats })
  claim every key: SeatKey {
    if (old self).seats.row(key) is some(seat)
        and key.0 >= today
        and (old self).is_sound_seat(key, seat) {
      @seats.row(key) == seat
    } else {
      @seats.row(key) is none
    }
  }

  lost =
    @seats.all().to_list().filter(((key, seat)) => key.0 < today or not @bears_out_seat(key, seat))
  for (key, _) in lost { @seats.remove(key) }
}

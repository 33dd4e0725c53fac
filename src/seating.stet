// Who sits with whom.
import calls
import time { Date }
import server/backend { Staff, Tx }
import ./access
import ./access { Viewer }
import ./attendance { Answer }
import ./coverage
import ./invitations
import ./sessions
import ./state { Seat, State, TrainingKey }

// Whether the book says that this mender is free for this learner, in this skill.
pub spec fn is_free(db: State, day: Date, learner: TrainingKey, mender_id: Str) -> Bool {
  mender_id != learner.0 and has_place_left(db, day, learner.1, mender_id)
}

pub spec fn has_place_left(db: State, day: Date, skill_id: Str, mender_id: Str) -> Bool {
  coverage.part_in(db, mender_id, skill_id) == :mender
    and db.answers.row((day, mender_id)) != :not_coming
    and db.people.row(mender_id) is some(mender)
    and db.seats_with(day, mender_id) < mender.places
}

// Whether `chosen` is the book's choice for someone who is learning this skill, or is none because
// nobody is free.
pub spec fn is_choice(db: State, day: Date, skill_id: Str, chosen: Text?) -> Bool {
  id = chosen else return every other: Text { not has_place_left(db, day, skill_id, other) }
  has_place_left(db, day, skill_id, id) and every other: Text {
    not (has_place_left(db, day, skill_id, other) and goes_before(db, day, other, id))
  }
}

spec fn goes_before(db: State, day: Date, one: Str, other: Str) -> Bool {
  said_yes = db.answers.row((day, one)) == :coming
  if said_yes != (db.answers.row((day, other)) == :coming) { return said_yes }
  (ours, theirs) = (db.seats_with(day, one), db.seats_with(day, other))
  if ours != theirs { return ours < theirs }
  db.people.row(one) is some(first)
    and db.people.row(other) is some(second)
    and state.name_order(first.name) < state.name_order(second.name)
}

// Whether this mender could take one more learner in this skill.
fn can_take_one(db: State, day: Date, skill_id: Str, mender_id: Str) -> Bool {
  claim result == has_place_left(db, day, skill_id, mender_id)

  db.people.get(mender_id) is some(mender)
    and db.seated_with(day, mender_id) < mender.places
    and db.will_teach(day, (mender_id, skill_id))
}

pub data Choice { id: Text, name: Text }

// The book's choice. It's the same for every learner of the skill, since none of them covers it.
pub fn choice_in(db: State, day: Date, skill_id: Str) -> Choice? {
  claim is_choice(db, day, skill_id, result?.id)
  claim if result is some(it) { db.people.row(it.id)?.name == it.name }

  free_in(db, day, skill_id).min_by(
    it => (
      db.answers.get((day, it.id)) != :coming,
      db.seated_with(day, it.id),
      state.name_order(it.name),
    )
  )
}

fn free_in(db: State, day: Date, skill_id: Str) -> List<Choice> {
  claim every it in result {
    has_place_left(db, day, skill_id, it.id) and db.people.row(it.id)?.name == it.name
  }

  claim every id: Text {
    not has_place_left(db, day, skill_id, id) or any it in result { it.id == id }
  }

  qualified = db.trainings.all_with_key(it => it.qualified_in, skill_id).keys()
  prove every id: Text {
    not has_place_left(db, day, skill_id, id) or qualified.has((id, skill_id))
  }

  qualified
    .filter(key => can_take_one(db, day, skill_id, key.0))
    .filter_map(key => db.people.get(key.0).map(mender => Choice { id: key.0, name: mender.name }))
}

// Whether `name` is that of the book's choice, or is none because nobody is free.
pub spec fn names_choice(db: State, day: Date, skill_id: Str, name: Text?) -> Bool {
  opaque

  if name is none { return is_choice(db, day, skill_id, none) }
  any id: Text {
    is_choice(db, day, skill_id, id) and db.people.row(id)?.name == name
  }
}

// The name of the book's choice in each skill, by the skill's id.
pub fn choices_by_skill(db: State, day: Date) -> Map<Text, Text?> {
  claim every id: Text {
    db.skills.row(id) is none or (result.has(id) and names_choice(db, day, id, result[id]))
  }

  var choices = Map<Text, Text?>()
  ids = db.skills.all().keys()
  for done, id in ids {
    invariant every i in 0..done {
      choices.has(ids[i]) and names_choice(db, day, ids[i], choices[ids[i]])
    }

    choices[id] = name_of_choice(db, day, id)
  }

  choices
}

fn name_of_choice(db: State, day: Date, skill_id: Str) -> Text? {
  claim names_choice(db, day, skill_id, result)

  choice_in(db, day, skill_id)?.name
}

// Whether the book says that this person needs a mender at this session.
pub spec fn is_in_need(db: State, day: Date, person_id: Str) -> Bool {
  invitation = db.invitations.row((day, person_id)) else return false
  db.seats.row((day, person_id)) is none
    and db.answers.row((day, person_id)) != :not_coming
    and invitations.could_practice(db, day, (person_id, invitation.skill_id))
}

pub fn needs_mender(db: State, day: Date, person_id: Str) -> Bool {
  claim result == is_in_need(db, day, person_id)

  invitation = db.invitations.get((day, person_id)) else return false
  training = db.trainings.get((person_id, invitation.skill_id)) else return false
  person = db.people.get(person_id) else return false
  training.is_active(person.is_away)
    and training.is_ready_for(day)
    and db.answers.get((day, person_id)) != :not_coming
    and not db.seats.has((day, person_id))
}

// Someone who covers a skill, as they stand for one session. `free_in` has the ids of the skills in
// which they could take one more learner.
pub data Mender {
  key id: Text,
  name: Text,
  skills: List<Text>,
  answer: Answer?,
  places_left: Int,
  free_in: List<Text>,
}

// By name.
pub fn menders_at(db: State, viewer: Viewer, day: Date) -> List<Mender> {
  claim succeeds == (viewer.standing is not :learner)

  by_person =
    access.all_entries(db, viewer).filter(it => it.covers()).group_by(it => copy it.person_id)
  by_person.map((id, covered) => Mender {
    id,
    name: covered[0].person.name,
    skills: covered.map(it => it.skill),
    answer: access.answer_of(db, viewer, day, id),
    places_left: covered[0].person.places - db.seated_with(day, id),
    free_in: covered.map(it => it.skill_id).filter(skill_id => can_take_one(db, day, skill_id, id)),
  })
}

// Seats someone who needs a mender, or moves someone who is seated.
export mutation seat(
  _: Staff,
  edit db: State,
  edit tx: Tx,
  day: Date,
  person_id: Text,
  mender_id: Text,
) {
  spec key = (day, person_id)
  claim if access.standing_of(old db, old tx.user_id, old tx.role) == :organizer {
    succeeds
      == (sessions.is_upcoming(old db, old tx.now, day)
        and (old db).people.row(person_id) is not none
        and (is_in_need(old db, day, person_id) or (old db).seats.row(key) is not none)
        and (old db).invitations.row(key) is some(invitation)
        and is_free(old db, day, (person_id, invitation.skill_id), mender_id))
  }

  claim if succeeds {
    db.seats.row(key) == Seat { mender_id }
      and db.seats.differs_only_at(old db.seats, key)
      and identical(db, State { ..old db, seats: db.seats })
  }

  claim if (old db).has_sound_seats() { db.has_sound_seats() }
  claim identical(tx, old tx)  // So no letter is queued.

  viewer = access.author_of(db, tx)
  (learner, mender) = (access.person(db, viewer, person_id), access.person(db, viewer, mender_id))
  sessions.check_not_over(db, day, tx.now)
  invitation = db.invitations.get((day, person_id))
    else fail calls.invalid("{learner.name} isn't invited to that session.")
  if not (db.seats.has((day, person_id)) or needs_mender(db, day, person_id)) {
    fail calls.invalid("{learner.name} doesn't need a mender at that session.")
  }

  if mender_id == person_id or not db.will_teach(day, (mender_id, invitation.skill_id)) {
    fail calls.invalid("{mender.name} can't teach {learner.name} at that session.")
  }

  if db.seated_with(day, mender_id) >= mender.places {
    fail calls.invalid("{mender.name} has no place left at that session.")
  }

  db.give_seat((day, person_id), Seat { mender_id })
}

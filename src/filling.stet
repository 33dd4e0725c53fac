// Filling a session's places in one go.
import calls { Seen }
import time { Date }
import server/backend { Now, Staff, Tx, User }
import ./access
import ./access { Viewer }
import ./entries { Entry }
import ./invitations
import ./letters
import ./ranking
import ./seating
import ./sessions
import ./state { GuestKey, Invitation, Seat, State, TrainingKey }

// One line of a plan. `is_new` says that it invites this learner as well as seating them.
pub data Placement {
  key person_id: Text,
  person: Text,
  skill_id: Text,
  skill: Text,
  mender_id: Text,
  mender: Text,
  is_new: Bool,
}

// Whether this line has the book's names, and says what became of its learner.
spec fn Placement.is_done(self, was: State, now: State, day: Date) -> Bool {
  key = (day, @person_id)
  was.people.row(@person_id)?.name == @person
    and was.people.row(@mender_id)?.name == @mender
    and was.skills.row(@skill_id)?.name == @skill
    and was.seats.row(key) is none
    and now.seats.row(key) == Seat { mender_id: @mender_id }
    and now.invitations.row(key)?.skill_id == @skill_id
    and @is_new == (was.invitations.row(key) is none)
    and (@is_new or now.invitations.row(key) == was.invitations.row(key))
}

// Whether the book has changed by every line of this plan, and in no other way.
spec fn does_just(plan: [Placement], was: State, now: State, day: Date) -> Bool {
  identical(now, State { ..was, invitations: now.invitations, seats: now.seats })
    and now.invitations.has_same_origin(was.invitations)
    and now.seats.has_same_origin(was.seats)
    and plan.all_distinct(it => it.person_id)
    and (every it in plan { it.is_done(was, now, day) })
    and every key: GuestKey {
      (now.seats.row(key) == was.seats.row(key)
          and now.invitations.row(key) == was.invitations.row(key))
        or (key.0 == day and any it in plan { it.person_id == key.1 })
    }
}

// Whether no mender is free for anyone who needs one, or who is in the ranking.
spec fn wastes_no_place(db: State, day: Date) -> Bool {
  opaque

  every key: TrainingKey, mender_id: Text {
    is_in_need =
      seating.is_in_need(db, day, key.0) and db.invitations.row((day, key.0))?.skill_id == key.1
    if is_in_need or invitations.could_be_asked(db, day, key) {
      not seating.is_free(db, day, key, mender_id)
    }
  }
}

// A plan is what `fill` does to a copy of the book.
export query plan(staff: Staff, db: State, now: Now, day: Date) -> List<Placement> {
  sessions.check_not_over(db, day, now)
  var draft = copy db

  // allow(lost-edit): Only the list of what was done is wanted.
  fill(edit draft, access.viewer_for(db, User.of_staff(staff)), day)
}

// This is refused, and so saves nothing, unless what it does is the plan that was `seen`.
export mutation carry_out(
  _: Staff,
  edit db: State,
  edit tx: Tx,
  day: Date,
  seen: Seen<List<Placement>>,
) {
  claim if succeeds {
    sessions.is_upcoming(old db, old tx.now, day) and does_just(seen.value, old db, db, day)
  }

  claim if succeeds and (old db).has_sound_seats() {
    db.has_sound_seats() and wastes_no_place(db, day)
  }

  sessions.check_not_over(db, day, tx.now)
  viewer = access.author_of(db, tx)
  done = fill(edit db, viewer, day)
  seen.check_unchanged(done)
  for it in done {
    if it.is_new { letters.queue(db, edit tx, :invited, day, it.person_id) }
  }
}

fn fill(edit db: State, viewer: Viewer, day: Date) -> List<Placement> {
  claim succeeds == (viewer.standing is not :learner)
  claim if succeeds { does_just(result, old db, db, day) }
  claim if succeeds and (old db).has_sound_seats() {
    db.has_sound_seats() and wastes_no_place(db, day)
  }

  spec original = db
  waiting = waiting_in_order(db, viewer, day)
  var done = List<Placement>()
  for at, entry in waiting {
    invariant identical(db, State { ..original, invitations: db.invitations, seats: db.seats })
    invariant does_just(done, original, db, day)
    invariant if original.has_sound_seats() { db.has_sound_seats() }
    invariant every i in 0..at { is_dealt_with(db, day, waiting[i].key()) }

    if place(edit db, day, entry) is some(placement) { done.push(placement) }
  }

  done
}

// The learners who could come: first those who are invited, and then the others. Each lot is in the
// order that the ranking would give them.
fn waiting_in_order(db: State, viewer: Viewer, day: Date) -> List<Entry> {
  claim succeeds == (viewer.standing is not :learner)
  claim if succeeds {
    every it in result { it.is_in(db) and could_come(db, day, it.key()) }
  }

  claim if succeeds {
    every key: TrainingKey {
      not could_come(db, day, key) or any it in result { it.key() == key }
    }
  }

  ranked = ranking.rank(access.all_entries(db, viewer), day, Set())
  prove every key: TrainingKey {
    not could_come(db, day, key) or any it in ranked { it.entry.key() == key }
  }

  ranked
    .map(it => it.entry)
    .filter(it => db.answers.get((day, it.person_id)) != :not_coming)
    .sorted_by(it => not db.invitations.has((day, it.person_id)))
}

spec fn could_come(db: State, day: Date, key: TrainingKey) -> Bool {
  invitations.could_practice(db, day, key) and db.answers.row((day, key.0)) != :not_coming
}

spec fn is_dealt_with(db: State, day: Date, key: TrainingKey) -> Bool {
  db.seats.row((day, key.0)) is not none
    or (db.invitations.row((day, key.0)) is some(invitation) and invitation.skill_id != key.1)
    or every id: Text { not seating.has_place_left(db, day, key.1, id) }
}

// Seats this learner with the book's choice, and invites them if need be. It does nothing if they
// have a seat, are invited for another skill, or nobody is free.
fn place(edit db: State, day: Date, entry: Entry) -> Placement? {
  proved require entry.is_in(db) and could_come(db, day, entry.key())
  spec key = (day, entry.person_id)
  claim identical(db, State { ..old db, invitations: db.invitations, seats: db.seats })
  claim db.seats.differs_only_at(old db.seats, key)
    and db.invitations.differs_only_at(old db.invitations, key)
  claim if result is some(it) {
    it.person_id == entry.person_id
      and it.is_done(old db, db, day)
      and seating.is_choice(old db, day, it.skill_id, it.mender_id)
  } else {
    identical(db, old db)
  }

  claim if (old db).has_sound_seats() { db.has_sound_seats() }
  claim is_dealt_with(db, day, entry.key())
  claim every other: TrainingKey {
    if is_dealt_with(old db, day, other) { is_dealt_with(db, day, other) }
  }

  Entry { person_id, person, skill_id, skill, .. } = entry
  invitation = db.invitations.get((day, person_id))
  if db.seats.has((day, person_id))
      or (invitation is not none and invitation?.skill_id != skill_id) {
    return none
  }

  mender = try seating.choice_in(db, day, skill_id)
  if invitation is none {
    db.invitations.insert((day, person_id), Invitation(skill_id))
  }

  prove if (old db).has_sound_seats() { db.has_sound_seats() }
  db.give_seat((day, person_id), Seat { mender_id: mender.id })
  Placement {
    person_id,
    person: person.name,
    skill_id,
    skill,
    mender_id: mender.id,
    mender: mender.name,
    is_new: invitation is none,
  }
}

// Inviting learners back, which is the organizer's job.
import calls { Seen }
import time { Date }
import server/backend { Now, Staff, Tx, User }
import ./access
import ./access { Viewer }
import ./attendance { Answer }
import ./cards { Card }
import ./coverage
import ./entries { Entry }
import ./letters
import ./ranking
import ./seating
import ./seating { Mender }
import ./sessions
import ./sessions { SessionDay }
import ./state { Invitation, Seat, State, TrainingKey }

// `has_teacher` is false if the skill has no menders, or if they've all said no to this session.
// `choice` is the name of the mender whom they'd sit with, or none if there's no place.
pub data Suggestion { card: Card, mender_count: Int, has_teacher: Bool, choice: Text? }

// `skill` is none if they've finished it or stopped learning it since they were invited.
// `is_emailed` is false again after the session changes, until a letter has told them.
pub data Invited {
  key id: Text,
  name: Text,
  skill_id: Text,
  skill: Text?,
  mender_id: Text?,
  needs_mender: Bool,
  answer: Answer?,
  is_emailed: Bool,
  phone: Text,
}

pub data Desk {
  session: SessionDay,
  suggestions: List<Suggestion>,
  invited: List<Invited>,
  menders: List<Mender>,
}

// Whether the book says that this learner could be asked back for this skill.
pub spec fn could_be_asked(db: State, day: Date, key: TrainingKey) -> Bool {
  could_practice(db, day, key) and not is_settled(db, day, key.0)
}

pub spec fn could_practice(db: State, day: Date, key: TrainingKey) -> Bool {
  training = db.trainings.row(key) else return false
  has_step_to_take = training.vouched_by is none
    and training.steps.size < 3
    and every step in training.steps { step.session < day }
  is_around = db.people.row(key.0)?.is_away == false and not training.is_put_aside
  has_step_to_take and is_around
}

// The skill that the book says an invitation should name.
pub spec fn skill_invited_for(db: State, day: Date, person_id: Str) -> Text? {
  skill_id = (try db.invitations.row((day, person_id))).skill_id
  if could_practice(db, day, (person_id, skill_id)) { db.skills.row(skill_id)?.name } else { none }
}

spec fn is_settled(db: State, day: Date, person_id: Str) -> Bool {
  db.invitations.row((day, person_id)) is not none
    or db.answers.row((day, person_id)) == :not_coming
}

spec fn could_be_taught(db: State, day: Date, skill_id: Str) -> Bool {
  any id: Text {
    coverage.part_in(db, id, skill_id) == :mender and db.answers.row((day, id)) != :not_coming
  }
}

spec fn Suggestion.key(self) -> TrainingKey { (@card.person_id, @card.skill_id) }

// Whether this has just the learners who could be asked back, once for each skill, and nobody is
// ahead of someone whose skill has fewer menders.
pub spec fn is_ranking_of(shown: [Suggestion], db: State, day: Date) -> Bool {
  opaque

  shown.all_distinct(it => it.key())
    and (every it in shown {
      could_be_asked(db, day, it.key())
        and it.card.is_true_to(db)
        and it.mender_count == coverage.menders_in_book(db, it.card.skill_id)
        and it.has_teacher == could_be_taught(db, day, it.card.skill_id)
        and seating.names_choice(db, day, it.card.skill_id, it.choice)
    })
    and (every key: TrainingKey {
      not could_be_asked(db, day, key) or any it in shown { it.key() == key }
    })
    and every i in 1..shown.size { shown[i - 1].mender_count <= shown[i].mender_count }
}

// This is for `day` if that's a session that isn't over. Otherwise it's for the first session after
// today, or is none if there isn't one.
export query desk(staff: Staff, db: State, now: Now, day: Date?) -> Desk? {
  spec user = User.of_staff(staff)
  claim if db.is_sound() and access.standing_of(db, user.id, user.role) == :organizer { succeeds }
  claim if succeeds and result is some(shown) {
    is_ranking_of(shown.suggestions, db, shown.session.day)
  }

  claim if succeeds {
    if day is some(asked) and sessions.is_upcoming(db, now, asked) {
      result?.session.day == asked
    } else {
      sessions.is_first_after_today(db, now, result?.session.day)
    }
  }

  viewer = access.viewer_for(db, User.of_staff(staff))
  chosen = sessions.upcoming(db, now).first_where(it => it == day)
    else try sessions.first_after_today(db, now)
  Desk {
    session: sessions.find(db, chosen, now),
    suggestions: suggestions_for(db, viewer, chosen),
    invited: invited_to(db, viewer, chosen),
    menders: seating.menders_at(db, viewer, chosen),
  }
}

pub fn suggestions_for(db: State, viewer: Viewer, day: Date) -> List<Suggestion> {
  claim succeeds == (viewer.standing is not :learner)
  claim if succeeds { is_ranking_of(result, db, day) }

  all = access.all_entries(db, viewer)
  settled = Set.of(all.map(entry => entry.person_id).filter(id => {
    access.is_invited(db, viewer, day, id) or access.answer_of(db, viewer, day, id) == :not_coming
  }))

  taught = skills_taught(db, viewer, all, day)
  choices = seating.choices_by_skill(db, day)
  ranked = ranking.rank(all, day, settled)

  // What `rank` claims of the list is true of the book, since the list is all of it.
  prove every entry in all {
    settled.has(entry.person_id) == is_settled(db, day, entry.person_id)
  }

  prove every it in ranked {
    it.entry.is_in(db) and could_be_asked(db, day, it.entry.key())
  }

  prove every it in ranked {
    it.menders == coverage.menders_in_book(db, it.entry.skill_id)
  } by {
    coverage.counts_the_book(all, db, it.entry.skill_id)
  }

  prove every key: TrainingKey {
    not could_be_asked(db, day, key) or any it in ranked { it.entry.key() == key }
  }

  ranked.map(it => Suggestion {
    card: Card(db, viewer, it.entry),
    mender_count: it.menders,
    has_teacher: taught.has(it.entry.skill_id),
    choice: choices[it.entry.skill_id],
  })
}

fn skills_taught(db: State, viewer: Viewer, all: [Entry], day: Date) -> Set<Text> {
  proved require viewer.standing is not :learner and entries.are_all_of(all, db)
  claim every id: Text { result.has(id) == could_be_taught(db, day, id) }

  present = all.filter(
    entry => entry.covers() and access.answer_of(db, viewer, day, entry.person_id) != :not_coming
  )
  Set.of(present.map(entry => entry.skill_id))
}

fn invited_to(db: State, viewer: Viewer, day: Date) -> List<Invited> {
  claim if db.is_sound() and viewer.standing is :organizer { succeeds }

  invited = access.invitations_to(db, viewer, day).map((id, invitation) => Invited {
    id,
    name: access.person(db, viewer, id).name,
    skill_id: invitation.skill_id,
    skill: skill_to_practice(db, viewer, day, id),
    mender_id: access.mender_of(db, viewer, day, id),
    needs_mender: seating.needs_mender(db, day, id),
    answer: access.answer_of(db, viewer, day, id),
    is_emailed: db.sessions.get(day) is some(session) and invitation.is_up_to_date_with(session),
    phone: access.contact(db, viewer, id).phone,
  })

  invited.sorted_by(it => state.name_order(it.name))
}

// The skill that someone was invited for, if they still have a step to take in it.
pub fn skill_to_practice(db: State, viewer: Viewer, day: Date, person_id: Str) -> Text? {
  claim if succeeds { result == skill_invited_for(db, day, person_id) }

  held = access.entries_of(db, viewer, person_id)
  invitation = try db.invitations.get((day, person_id))
  held.first_where(
    entry => entry.skill_id == invitation.skill_id and entry.is_ready_for(day)
  )?.skill
}

// Invites someone, and seats them with the book's choice. If nobody is free, this is refused with
// the code "no_place", unless the organizer has agreed to go on `even_without_seat`.
export mutation invite(
  _: Staff,
  edit db: State,
  edit tx: Tx,
  day: Date,
  person_id: Text,
  skill_id: Text,
  even_without_seat: Bool = false,
) {
  spec key = (day, person_id)

  // An organizer can invite just those whom the ranking lists.
  claim if access.standing_of(old db, old tx.user_id, old tx.role) == :organizer
      and (old db).is_sound() {
    succeeds
      == (sessions.is_upcoming(old db, old tx.now, day)
        and could_be_asked(old db, day, (person_id, skill_id))
        and (even_without_seat or not seating.is_choice(old db, day, skill_id, none)))
  }

  claim if succeeds {
    db.invitations.row(key) == Invitation(skill_id)
      and db.invitations.differs_only_at(old db.invitations, key)
      and db.seats.differs_only_at(old db.seats, key)
      and identical(db, State { ..old db, invitations: db.invitations, seats: db.seats })
  }

  claim if succeeds and (old db).has_sound_seats() {
    seating.is_choice(old db, day, skill_id, db.seats.row(key)?.mender_id) and db.has_sound_seats()
  }

  entry = access.entry(db, access.author_of(db, tx), person_id, skill_id)
  name = entry.person.name
  sessions.check_not_over(db, day, tx.now)
  if db.invitations.has((day, person_id)) {
    fail calls.invalid("{name} is already invited to that session.")
  }

  if db.answers.get((day, person_id)) == :not_coming {
    fail calls.invalid("{name} can't come to that session.")
  }

  if not entry.is_ready_for(day) {
    fail calls.invalid("{name} has no step to take in {entry.skill} at that session.")
  }

  choice = seating.choice_in(db, day, skill_id)
  if choice is none and not even_without_seat {
    fail calls.invalid("No mender in {entry.skill} has a place for {name}.").with_code("no_place")
  }

  db.invitations.insert((day, person_id), Invitation(skill_id))
  prove if (old db).has_sound_seats() { db.has_sound_seats() and db.seats.row(key) is none }
  if choice is some(mender) {
    db.give_seat((day, person_id), Seat { mender_id: mender.id })
  }

  letters.queue(db, edit tx, :invited, day, person_id)
}

// This is refused if they've answered since the organizer looked.
export mutation withdraw(
  _: Staff,
  edit db: State,
  edit tx: Tx,
  day: Date,
  person_id: Text,
  seen: Seen<Answer?>,
) {
  sessions.check_not_over(db, day, tx.now)
  invitation = db.invitations.get((day, person_id)) else return
  answer = db.answers.get((day, person_id))
  seen.check_unchanged(answer)

  // A no still stands, so that they aren't suggested again.
  if answer == :coming { db.answers.remove((day, person_id)) }
  db.invitations.remove((day, person_id))
  if invitation.is_owed_news() { letters.queue(db, edit tx, :withdrawn, day, person_id) }
}

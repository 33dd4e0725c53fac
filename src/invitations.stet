// Inviting learners back, which is the organizer's job.
import calls { Seen }
import time { Date }
import unicode
import server/backend { Now, Staff, Tx, User }
import ./access
import ./access { Viewer }
import ./attendance { Answer }
import ./cards { Card }
import ./coverage
import ./letters
import ./ranking
import ./sessions
import ./sessions { SessionDay }
import ./state { Invitation, State }

// `has_teacher` is false if the skill has no menders, or if they've all said no to this session.
pub data Suggestion { card: Card, mender_count: Int, has_teacher: Bool }

// `skill` is none if they've finished it or stopped learning it since they were invited.
pub data Invited {
  key id: Text,
  name: Text,
  skill: Text?,
  answer: Answer?,
  is_emailed: Bool,
  phone: Text,
}

pub data Desk {
  session: SessionDay,
  upcoming: List<Date>,
  suggestions: List<Suggestion>,
  invited: List<Invited>,
}

// This is for the next session, unless `day` is a later one. It's none if no session is planned.
export query desk(staff: Staff, db: State, now: Now, day: Date?) -> Desk? {
  viewer = access.viewer_for(db, User.of_staff(staff))
  upcoming = sessions.upcoming(db, now)
  next = try upcoming.first()
  chosen = upcoming.first_where(it => it == day) else next
  Desk {
    session: sessions.find(db, chosen, now),
    upcoming,
    suggestions: suggestions_for(db, viewer, chosen),
    invited: invited_to(db, viewer, chosen),
  }
}

pub fn suggestions_for(db: State, viewer: Viewer, day: Date) -> List<Suggestion> {
  all = access.all_entries(db, viewer)
  absent = all
    .map(entry => entry.person_id)
    .filter(id => access.answer_of(db, viewer, day, id) == :not_coming)
  settled = Set.of(absent + access.invitations_to(db, viewer, day).keys())
  taught = Set.of(
    all
      .filter(entry => entry.covers() and not absent.has(entry.person_id))
      .map(entry => entry.skill_id)
  )

  ranking.rank(all, day, settled).map(it => Suggestion {
    card: Card(db, viewer, it.entry),
    mender_count: it.menders,
    has_teacher: taught.has(it.entry.skill_id),
  })
}

fn invited_to(db: State, viewer: Viewer, day: Date) -> List<Invited> {
  invited = access.invitations_to(db, viewer, day).map((id, invitation) => Invited {
    id,
    name: access.person(db, viewer, id).name,
    skill: skill_to_practice(db, viewer, day, id),
    answer: access.answer_of(db, viewer, day, id),
    is_emailed: invitation.is_emailed,
    phone: access.contact(db, viewer, id).phone,
  })

  invited.sorted_by(it => unicode.name_key(it.name))
}

// The skill that someone was invited for, if they still have a step to take in it.
pub fn skill_to_practice(db: State, viewer: Viewer, day: Date, person_id: Str) -> Text? {
  held = access.entries_of(db, viewer, person_id)
  invitation = try db.invitations.get((day, person_id))
  held.first_where(
    entry => entry.skill_id == invitation.skill_id and entry.is_ready_for(day)
  )?.skill
}

export mutation invite(
  _: Staff,
  edit db: State,
  edit tx: Tx,
  day: Date,
  person_id: Text,
  skill_id: Text,
) {
  entry = access.entry(db, access.author_of(db, tx), person_id, skill_id)
  name = entry.person.name
  sessions.check_not_over(db, day, tx.now)
  if db.invitations.has((day, person_id)) {
    fail calls.invalid("{name} is already invited to that session.")
  }

  if db.answers.get((day, person_id)) == :not_coming {
    fail calls.invalid("{name} can't come to that session.")
  }

  if not entry.is_ready_for(day) {
    fail calls.invalid("{name} has no step to take in {entry.skill} at that session.")
  }

  db.invitations.insert((day, person_id), Invitation { skill_id })
  letters.queue(edit tx, :invited, day, person_id)
}

// This is refused if they've answered since the organizer looked.
export mutation withdraw(
  _: Staff,
  edit db: State,
  edit tx: Tx,
  day: Date,
  person_id: Text,
  seen: Seen<Answer?>,
) {
  sessions.check_not_over(db, day, tx.now)
  invitation = db.invitations.get((day, person_id)) else return
  answer = db.answers.get((day, person_id))
  seen.check_unchanged(answer)

  // A no still stands, so that they aren't suggested again.
  if answer == :coming { db.answers.remove((day, person_id)) }
  db.invitations.remove((day, person_id))
  if invitation.is_emailed { letters.queue(edit tx, :withdrawn, day, person_id) }
}

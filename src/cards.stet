// How one person's progress in one skill is sent to the page.
import time { Date }
import server/backend { Now, User }
import ../share/stages { Stage }
import ./access
import ./access { Viewer }
import ./entries { Entry }
import ./sessions
import ./state { State }

pub data SignedStep { session: Date, mender: Text, note: Text }

// `next` is none for a mender. The fields from `may_choose` on say what the viewer may do.
pub data Card {
  key id: Text,
  person_id: Text,
  person: Text,
  skill_id: Text,
  skill: Text,
  since: Date,
  steps: List<SignedStep>,
  next: Stage?,
  vouched_by: Text?,
  is_away: Bool,
  is_put_aside: Bool,
  may_choose: Bool,
  may_remove: Bool,
  may_take_back: Bool,
  may_record_at: Date?,
}

// Whether this is one of the book's trainings, with its real names and progress.
pub spec fn Card.is_true_to(self, db: State) -> Bool {
  opaque

  saved = db.trainings.row((@person_id, @skill_id)) else return false
  person = db.people.row(@person_id) else return false
  (@person, @is_away) == (person.name, person.is_away)
    and db.skills.row(@skill_id)?.name == @skill
    and @is_put_aside == saved.is_put_aside
    and @next == saved.next_stage()
    and @steps.map(step => step.session) == saved.steps.map(step => step.session)
}

// `step_day` is the session to offer for the next step, whose day must have come.
pub fn Card.new(db: State, viewer: Viewer, entry: Entry, step_day: Date? = none) -> Card {
  claim result.person_id == entry.person_id and result.skill_id == entry.skill_id
  claim if entry.is_in(db) { result.is_true_to(db) }

  Entry { person_id, person, skill_id, skill, training } = entry
  Card {
    id: "{person_id}/{skill_id}",
    person_id,
    person: person.name,
    skill_id,
    skill,
    since: training.since,
    steps: signed_steps(db, entry),
    next: training.next_stage(),
    vouched_by: training.vouched_by.map(id => signature(db, id)),
    is_away: person.is_away,
    is_put_aside: training.is_put_aside,
    may_choose: viewer.speaks_for(person_id),
    may_remove: access.removal_refusal(db, viewer, entry) is none,
    may_take_back: access.take_back_refusal(db, viewer, entry) is none,
    may_record_at: if step_day is some(day)
        and access.step_refusal(db, viewer, entry, day) is none {
      day
    } else {
      none
    },
  }
}

pub fn signed_steps(db: State, entry: Entry) -> List<SignedStep> {
  entry.training.steps.map(step => SignedStep {
    session: step.session,
    mender: signature(db, step.mender_id),
    note: step.note,
  })
}

// Whoever may see a card may see the names that are on it.
fn signature(db: State, person_id: Str) -> Text {
  db.people.get(person_id)?.name else "someone who has left"
}

// Whether there's one card for each skill on this person's page, and no other.
pub spec fn are_all_of(shown: [Card], db: State, person_id: Str) -> Bool {
  opaque

  shown.all_distinct(card => card.skill_id)
    and (every card in shown { card.person_id == person_id and card.is_true_to(db) })
    and every key: state.TrainingKey {
      key.0 != person_id
        or db.trainings.row(key) is none
        or any card in shown { card.skill_id == key.1 }
    }
}

export query of_person(user: User, db: State, now: Now, id: Text) -> List<Card> {
  claim if succeeds { are_all_of(result, db, id) }

  viewer = access.viewer_for(db, user)
  step_day = sessions.latest_held(db, now)
  access.entries_of(db, viewer, id).map(entry => Card(db, viewer, entry, step_day))
}

// A training together with its person and its skill, and what can be worked out from those.
import time { Date }
import ./state { Person, State, TrainingKey }
import ./training { Training }

pub data Entry { person_id: Text, person: Person, skill_id: Text, skill: Text, training: Training }

pub fn Entry.new(db: State, key: TrainingKey, training: Training) -> Entry {
  (person_id, skill_id) = key
  person = db.people.get(person_id) else panic("a training's person is in the book")
  skill = db.skills.get(skill_id) else panic("a training's skill is in the book")
  Entry { person_id, person, skill_id, skill: skill.name, training }
}

pub fn Entry.key(self) -> TrainingKey { (@person_id, @skill_id) }

pub fn Entry.is_active(self) -> Bool { @training.is_active(@person.is_away) }

pub fn Entry.covers(self) -> Bool { @training.covers(@person.is_away) }

// Whether this is a learner who could take their next step at that session.
pub fn Entry.is_ready_for(self, session: Date) -> Bool {
  @is_active() and @training.is_ready_for(session)
}

pub spec fn Entry.is_in(self, db: State) -> Bool {
  db.trainings.row((@person_id, @skill_id)) == @training
    and db.people.row(@person_id) == @person
    and db.skills.row(@skill_id)?.name == @skill
}

// Whether these are the book's trainings, once each.
pub spec fn are_all_of(all: [Entry], db: State) -> Bool {
  is_permutation(all.map(it => (it.key(), it.training)), db.trainings.entries())
    and all.all_distinct(it => it.key())
    and (every it in all { it.is_in(db) })
    and every key: TrainingKey {
      db.trainings.row(key) is none or any it in all { it.key() == key }
    }
}

// Whether these are one person's trainings, once each.
pub spec fn are_page_of(held: [Entry], db: State, person_id: Str) -> Bool {
  held.all_distinct(it => it.key())
    and (every it in held { it.person_id == person_id and it.is_in(db) })
    and every key: TrainingKey {
      key.0 != person_id or db.trainings.row(key) is none or any it in held { it.key() == key }
    }
}

// This doesn't ask who is looking, so an export calls `access.entries_of`.
pub fn page_of(db: State, person_id: Str) -> List<Entry> {
  claim are_page_of(result, db, person_id)
  claim result.strictly_sorted((a, b) => a.skill_id < b.skill_id)

  db.trainings.all().under(person_id).to_list().map(((key, training)) => Entry(db, key, training))
}

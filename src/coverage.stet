// How many menders each skill rests on.
import server/backend { User }
import ./access
import ./access { Viewer }
import ./cards { Card }
import ./entries { Entry }
import ./skills
import ./skills { ListedSkill }
import ./state { State }

pub fn mender_count(all: [Entry], skill_id: Str) -> Int {
  // A learner counts only after the last step, and a mender only while they're around.
  claim result == all.count(entry => {
    entry.skill_id == skill_id
      and (entry.training.steps.size == 3 or entry.training.vouched_by is not none)
      and not (entry.person.is_away or entry.training.is_put_aside)
  })

  all.count(entry => entry.skill_id == skill_id and entry.covers())
}

// The part that someone plays in a skill.
pub type Part = mender | learner | resting

// Only claims use this, and it shares no helper with the code.
pub spec fn part_in(db: State, person_id: Str, skill_id: Str) -> Part? {
  training = try db.trainings.row((person_id, skill_id))
  person = try db.people.row(person_id)
  if person.is_away or training.is_put_aside { return :resting }
  if training.steps.size == 3 or training.vouched_by is not none { :mender } else { :learner }
}

pub spec fn menders_in_book(db: State, skill_id: Str) -> Int {
  db.trainings.entries()
    .count(((key, _)) => key.1 == skill_id and part_in(db, key.0, key.1) == :mender)
}

// Whether these cards are of just the people who have that part in the skill, once each.
spec fn lists_just(cards: [Card], db: State, skill_id: Str, part: Part) -> Bool {
  cards.all_distinct(card => card.person_id)
    and (every card in cards {
      card.skill_id == skill_id
        and card.is_true_to(db)
        and part_in(db, card.person_id, skill_id) == part
    })
    and every id: Text {
      part_in(db, id, skill_id) != part or any card in cards { card.person_id == id }
    }
}

// `resting` are the people who are away or have put this skill aside.
pub data Coverage {
  skill: ListedSkill,
  menders: List<Card>,
  learners: List<Card>,
  resting: List<Card>,
}

spec fn Coverage.is_true_to(self, db: State) -> Bool {
  opaque

  @menders.size == menders_in_book(db, @skill.id)
    and lists_just(@menders, db, @skill.id, :mender)
    and lists_just(@learners, db, @skill.id, :learner)
    and lists_just(@resting, db, @skill.id, :resting)
}

// Whether this has each of the book's skills once, beginning with those that have fewest menders.
pub spec fn is_coverage_of(shown: [Coverage], db: State) -> Bool {
  opaque

  shown.all_distinct(it => it.skill.id)
    and (every it in shown { it.skill.is_in(db) and it.is_true_to(db) })
    and (every id: Text {
      db.skills.row(id) is none or any it in shown { it.skill.id == id }
    })
    and every i in 1..shown.size { shown[i - 1].menders.size <= shown[i].menders.size }
}

export query of_skills(user: User, db: State) -> List<Coverage> {
  claim succeeds == (access.standing_of(db, user.id, user.role) is some(:mender | :organizer))
  claim if succeeds { is_coverage_of(result, db) }

  thinnest_first(db, access.viewer_for(db, user))
}

pub fn thinnest_first(db: State, viewer: Viewer) -> List<Coverage> {
  claim succeeds == (viewer.standing is not :learner)
  claim if succeeds { is_coverage_of(result, db) }

  all = access.all_entries(db, viewer)
  skills.by_name(db, viewer)
    .map(skill => Coverage(db, viewer, all, skill))
    .sorted_by(it => it.menders.size)
}

fn Coverage.new(db: State, viewer: Viewer, all: [Entry], skill: ListedSkill) -> Coverage {
  proved require entries.are_all_of(all, db)
  claim result.skill == skill and result.is_true_to(db)

  Coverage {
    menders: cards_with(db, viewer, all, skill.id, :mender),
    learners: cards_with(db, viewer, all, skill.id, :learner).sorted_by(card => -card.steps.size),
    resting: cards_with(db, viewer, all, skill.id, :resting),
    skill,
  }
}

fn cards_with(db: State, viewer: Viewer, all: [Entry], skill_id: Str, part: Part) -> List<Card> {
  proved require entries.are_all_of(all, db)
  claim lists_just(result, db, skill_id, part)
  claim if part is :mender { result.size == menders_in_book(db, skill_id) }

  proof counts_the_book(all, db, skill_id)
  all
    .filter(entry => entry.skill_id == skill_id and part_of(entry) == part)
    .map(entry => Card(db, viewer, entry))
}

fn part_of(entry: Entry) -> Part {
  if entry.covers() { :mender } else if entry.is_active() { :learner } else { :resting }
}

pub proof fn counts_the_book(all: [Entry], db: State, skill_id: Str) {
  require entries.are_all_of(all, db)
  claim mender_count(all, skill_id) == menders_in_book(db, skill_id)

  rows = all.map(it => (it.key(), it.training))
  prove menders_in_book(db, skill_id)
    == rows.count(((key, _)) => key.1 == skill_id and part_in(db, key.0, key.1) == :mender)
}

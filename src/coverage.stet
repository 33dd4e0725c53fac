// How many menders each skill rests on.
import server/backend { User }
import ./access
import ./cards { Card }
import ./entries { Entry }
import ./skills
import ./skills { ListedSkill }
import ./state { State }

pub fn menders_of(all: [Entry], skill_id: Str) -> List<Entry> {
  claim every mender in result { mender.skill_id == skill_id and mender.covers() }
  claim result.size == mender_count(all, skill_id)

  all.filter(entry => entry.skill_id == skill_id and entry.covers())
}

pub fn mender_count(all: [Entry], skill_id: Str) -> Int {
  // A learner counts only after the last step, and a mender only while they're around.
  claim result == all.count(entry => {
    entry.skill_id == skill_id
      and (entry.training.steps.size == 3 or entry.training.vouched_by is not none)
      and not (entry.person.is_away or entry.training.is_put_aside)
  })

  all.count(entry => entry.skill_id == skill_id and entry.covers())
}

// `resting` are the people who are away or have put this skill aside.
pub data Coverage {
  skill: ListedSkill,
  menders: List<Card>,
  learners: List<Card>,
  resting: List<Card>,
}

export query of_skills(user: User, db: State) -> List<Coverage> {
  thinnest_first(db, access.viewer_for(db, user))
}

pub fn thinnest_first(db: State, viewer: access.Viewer) -> List<Coverage> {
  all = access.all_entries(db, viewer)
  var found = List<Coverage>()
  for skill in skills.by_name(db, viewer) {
    others = all.filter(entry => entry.skill_id == skill.id and not entry.covers())
    learners =
      others.filter(entry => entry.is_active()).sorted_by(entry => -entry.training.steps.size)
    found.push(Coverage {
      menders: menders_of(all, skill.id).map(entry => Card(db, viewer, entry)),
      learners: learners.map(entry => Card(db, viewer, entry)),
      resting: others.filter(entry => not entry.is_active()).map(entry => Card(db, viewer, entry)),
      skill,
    })
  }

  found.sorted_by(it => it.menders.size)
}

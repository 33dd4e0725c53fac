// The skills that the café offers.
import calls { Edit }
import server/backend { Staff, Tx, User }
import ./access
import ./state { Blurb, Name, Skill, State }

pub data SkillDetails { name: Name, description: Blurb = "" }
pub data ListedSkill { key id: Text, details: SkillDetails }

pub spec fn ListedSkill.is_in(self, db: State) -> Bool {
  db.skills.row(@id) == Skill { name: @details.name, description: @details.description }
}

fn details_of(skill: Skill) -> SkillDetails {
  SkillDetails { name: skill.name, description: skill.description }
}

export query list(user: User, db: State) -> List<ListedSkill> {
  by_name(db, access.viewer_for(db, user))
}

pub fn by_name(db: State, viewer: access.Viewer) -> List<ListedSkill> {
  claim result.all_distinct(skill => skill.id)
  claim every skill in result { skill.is_in(db) }
  claim every id: Text {
    db.skills.row(id) is none or any skill in result { skill.id == id }
  }

  access.all_skills(db, viewer)
    .map((id, skill) => ListedSkill { id, details: details_of(skill) })
    .sorted_by(skill => state.name_order(skill.details.name))
}

export mutation add(_: Staff, edit db: State, edit tx: Tx, details: SkillDetails) -> Text {
  id = tx.new_id()
  save(edit db, id, details)
  id
}

export mutation update(
  _: Staff,
  edit db: State,
  id: Text,
  change: Edit<SkillDetails>,
) -> SkillDetails {
  save(edit db, id, change.over(details_of(access.skill(db, id))))
  details_of(access.skill(db, id))
}

fn save(edit db: State, id: Str, details: SkillDetails) {
  name = state.tidied(details.name)
  if db.skills.get(id)?.name != name and db.has_other_skill_named(id, name) {
    fail calls.invalid("There's already a skill with that name.", field: "name")
  }

  db.skills.put(id, Skill { name, description: details.description })
}

export mutation remove(_: Staff, edit db: State, id: Text) {
  if db.is_skill_in_use(id) {
    fail calls.invalid("This skill is on someone's page, so it has to stay.")
  }

  db.skills.remove(id)
}

// Which skills are on a person's page.
import calls
import server/backend { Now, Staff, Tx, User }
import ./access
import ./state { State }
import ./training { Training }

export mutation take_up(user: User, edit db: State, now: Now, person_id: Text, skill_id: Text) {
  person = access.person_to_change(db, access.viewer_for(db, user), person_id)
  skill = access.skill(db, skill_id)
  if db.trainings.has((person_id, skill_id)) {
    fail calls.invalid("{skill.name} is already on {person.name}'s page.")
  }

  db.trainings.insert((person_id, skill_id), Training { since: db.today(now) })
}

// Says that someone came to the café with this skill. That's where the first menders come from.
export mutation vouch(
  _: Staff,
  edit db: State,
  edit tx: Tx,
  now: Now,
  person_id: Text,
  skill_id: Text,
) {
  viewer = access.author_of(db, tx)
  (person, skill) = (access.person(db, viewer, person_id), access.skill(db, skill_id))
  if db.trainings.get((person_id, skill_id)) is some(begun) {
    if begun.is_qualified() {
      fail calls.invalid("{person.name} is already qualified in {skill.name}.")
    }

    fail calls.invalid("{person.name} is learning {skill.name}, so qualifies by the three steps.")
  }

  if person_id == viewer.person_id and db.has_mender_for(skill_id) {
    fail calls.forbidden(
      "You can only vouch for yourself as a skill's first mender. Ask another organizer."
    )
  }

  db.trainings.insert((person_id, skill_id), Training {
    since: db.today(now),
    vouched_by: viewer.person_id,
  })
}

export mutation put_aside(
  user: User,
  edit db: State,
  person_id: Text,
  skill_id: Text,
  is_put_aside: Bool,
) {
  entry = access.entry_to_change(db, access.viewer_for(db, user), person_id, skill_id)
  db.trainings.put(entry.key(), Training { ..entry.training, is_put_aside })
}

// For a skill that was put on the page by mistake.
export mutation remove(user: User, edit db: State, person_id: Text, skill_id: Text) {
  viewer = access.viewer_for(db, user)
  entry = access.entry(db, viewer, person_id, skill_id)
  if access.removal_refusal(db, viewer, entry) is some(reason) { fail calls.forbidden(reason) }
  db.trainings.remove(entry.key())
}

// Recording that a learner has watched, helped or repaired alone, and taking that back.
import calls { Seen }
import time { Date }
import server/backend { Tx, User }
import ../share/stages { Stage }
import ./access
import ./cards
import ./cards { SignedStep }
import ./sessions
import ./state { State }
import ./training { Step, StepNote, Training }

// The caller names the stage, so that a screen that's out of date can't move a learner on by one
// more step than its mender meant.
pub data NewStep { person_id: Text, skill_id: Text, stage: Stage, session: Date }

export mutation record(_: User, edit db: State, edit tx: Tx, step: NewStep, note: StepNote) {
  viewer = access.author_of(db, tx)
  entry = access.entry(db, viewer, step.person_id, step.skill_id)
  if sessions.find(db, step.session, tx.now).timing is :future {
    fail calls.invalid("That session hasn't happened yet.")
  }

  if access.step_refusal(db, viewer, entry, step.session) is some(reason) {
    fail calls.forbidden(reason)
  }

  if entry.training.next_stage() is some(next) and next != step.stage {
    fail calls.invalid("{entry.person.name}'s next step is to {next.to_do.lower_ascii()}.")
  }

  var steps = entry.training.steps
  steps.push(Step { session: step.session, mender_id: viewer.person_id, note })
  db.trainings.put(entry.key(), Training { ..entry.training, steps })
}

// Removes the latest of the steps that were `seen`.
export mutation take_back(
  _: User,
  edit db: State,
  edit tx: Tx,
  person_id: Text,
  skill_id: Text,
  seen: Seen<List<SignedStep>>,
) {
  viewer = access.author_of(db, tx)
  entry = access.entry(db, viewer, person_id, skill_id)
  seen.check_unchanged(cards.signed_steps(db, entry))
  if access.take_back_refusal(db, viewer, entry) is some(reason) { fail calls.forbidden(reason) }

  var steps = entry.training.steps
  _ = steps.pop()
  db.trainings.put(entry.key(), Training { ..entry.training, steps })
}

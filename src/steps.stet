// Recording that a learner has watched, helped or repaired alone, and taking that back.
import calls { Seen }
import time { Date }
import server/backend { Tx, User }
import ../share/stages { Stage }
import ./access
import ./cards
import ./cards { SignedStep }
import ./sessions
import ./state { State, TrainingKey }
import ./training { Step, StepNote, Training }

// The caller names the stage, so that a screen that's out of date can't move a learner on by one
// more step than its mender meant.
pub data NewStep { person_id: Text, skill_id: Text, stage: Stage, session: Date }

// Whether the account may record this step. It's put in terms of the saved rows alone, so that a
// mistake in one of the code's helpers isn't made here too.
spec fn is_allowed(db: State, account_id: Str, now: Moment, step: NewStep) -> Bool {
  mender_id = db.accounts.row(account_id) else return false
  mender = db.trainings.row((mender_id, step.skill_id)) else return false
  learner = db.trainings.row((step.person_id, step.skill_id)) else return false

  may_teach = mender_id != step.person_id
    and (mender.vouched_by is not none or mender.steps.size == 3)
    and every own in mender.steps { own.session <= step.session }
  is_learning = db.people.row(step.person_id)?.is_away == false
    and not learner.is_put_aside
    and learner.vouched_by is none
  is_next = learner.steps.size == steps_before(step.stage)
    and every earlier in learner.steps { earlier.session < step.session }
  has_been_held = db.sessions.row(step.session) is not none and step.session <= db.today(now)
  may_teach and is_learning and is_next and has_been_held
}

spec fn steps_before(stage: Stage) -> Int {
  match stage {
    :watch => 0
    :help => 1
    :repair => 2
  }
}

// Whether nothing in the book has changed but this training's steps.
spec fn differs_only_in_steps(was: State, now: State, key: TrainingKey) -> Bool {
  before = was.trainings.row(key) else return false
  after = now.trainings.row(key) else return false
  Training { since, steps: _, vouched_by, is_put_aside } = after
  (since, vouched_by, is_put_aside) == (before.since, before.vouched_by, before.is_put_aside)
    and now.trainings.differs_only_at(was.trainings, key)
    and identical(now, State { ..was, trainings: now.trainings })
}

export mutation record(_: User, edit db: State, edit tx: Tx, step: NewStep, note: StepNote) {
  spec key = (step.person_id, step.skill_id)
  claim succeeds == is_allowed(old db, old tx.user_id, old tx.now, step)

  // It saves the very stage that was named, in the caller's name, and nothing else.
  claim if succeeds {
    (old db).trainings.row(key) is some(was)
      and db.trainings.row(key) is some(now)
      and db.accounts.row(tx.user_id) is some(mender_id)
      and was.steps.size == steps_before(step.stage)
      and now.steps == was.steps + [Step { session: step.session, mender_id, note }]
  }

  claim if succeeds { differs_only_in_steps(old db, db, key) } else { identical(db, old db) }
  claim identical(tx, old tx)

  viewer = access.author_of(db, tx)
  entry = access.entry(db, viewer, step.person_id, step.skill_id)
  if sessions.find(db, step.session, tx.now).timing is :future {
    fail calls.invalid("That session hasn't happened yet.")
  }

  if access.step_refusal(db, viewer, entry, step.session) is some(reason) {
    fail calls.forbidden(reason)
  }

  if entry.training.next_stage() is some(next) and next != step.stage {
    fail calls.invalid("{entry.person.name}'s next step is to {next.to_do.lower_ascii()}.")
  }

  var steps = entry.training.steps
  steps.push(Step { session: step.session, mender_id: viewer.person_id, note })
  db.trainings.put(entry.key(), Training { ..entry.training, steps })
}

// Removes the latest of the steps that were `seen`.
export mutation take_back(
  _: User,
  edit db: State,
  edit tx: Tx,
  person_id: Text,
  skill_id: Text,
  seen: Seen<List<SignedStep>>,
) {
  spec key = (person_id, skill_id)
  claim if succeeds {
    (old db).trainings.row(key) is some(was)
      and db.trainings.row(key) is some(now)
      and was.steps.last() is some(latest)
      and was.steps == now.steps + [latest]
      and differs_only_in_steps(old db, db, key)
  }

  viewer = access.author_of(db, tx)
  entry = access.entry(db, viewer, person_id, skill_id)
  seen.check_unchanged(cards.signed_steps(db, entry))
  if access.take_back_refusal(db, viewer, entry) is some(reason) { fail calls.forbidden(reason) }

  var steps = entry.training.steps
  _ = steps.pop()
  db.trainings.put(entry.key(), Training { ..entry.training, steps })
}

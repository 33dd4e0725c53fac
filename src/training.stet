// One person's way into one skill. Nothing here knows about the store, or about who is asking.
import time { Date }
import ../share/stages { Stage }

pub type StepNote = Text where it.char_count() <= 200, "Keep the note to 200 characters."

// A session is known by its day. `mender_id` is the person who recorded the step.
pub data Step { session: Date, mender_id: Text, note: StepNote = "" }

// A step's place in `steps` says which stage it is, so there's no way to write down a skipped one.
// `vouched_by` is the organizer who said that this person came with the skill.
pub data Training {
  since: Date,
  steps: List<Step> = [],
  vouched_by: Text? = none,
  is_put_aside: Bool = false,
}
  where @steps.size <= 3
    and (@steps.size < 2 or @steps[0].session < @steps[1].session)
    and (@steps.size < 3 or @steps[1].session < @steps[2].session)
    and (@vouched_by is none or @steps.is_empty())

pub fn Training.is_qualified(self) -> Bool {
  // The rules and the code both call this, so only this claim would notice a mistake in it.
  claim result == (@vouched_by is not none or @steps.size == Stage.all.size)

  @vouched_by is not none or @steps.size == 3
}

pub fn Training.next_stage(self) -> Stage? {
  claim (result is none) == @is_qualified()
  claim if result is some(stage) { Int(stage) == @steps.size }

  if @vouched_by is not none { return none }
  match @steps.size {
    0 => :watch
    1 => :help
    2 => :repair
    else => none
  }
}

// Whether the next step could be at this session.
pub fn Training.is_ready_for(self, session: Date) -> Bool {
  claim result == (not @is_qualified() and every step in @steps { step.session < session })

  if @is_qualified() { return false }
  latest = @steps.last() else return true
  latest.session < session
}

// Someone who was vouched for had the skill before they came, so they can teach at any session.
pub fn Training.could_teach_at(self, session: Date) -> Bool {
  claim result == (@is_qualified() and every step in @steps { step.session <= session })

  @vouched_by is not none or (@steps.size == 3 and @steps[2].session <= session)
}

// Whether this counts toward its skill's coverage.
pub fn Training.covers(self, is_away: Bool) -> Bool {
  claim result == (@is_qualified() and not @is_put_aside and not is_away)

  // The café never relies on a learner who hasn't been seen at three different sessions.
  claim if result and @vouched_by is none {
    @steps.size == 3 and @steps[0].session < @steps[1].session < @steps[2].session
  }

  @is_qualified() and @is_active(is_away)
}

pub fn Training.is_active(self, is_away: Bool) -> Bool { not (is_away or @is_put_aside) }

pub spec fn Training.has_step_at(self, session: Date) -> Bool {
  any step in @steps { step.session == session }
}

pub spec fn Training.has_step_by(self, mender_id: Str) -> Bool {
  any step in @steps { step.mender_id == mender_id }
}

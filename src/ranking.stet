// Whom to invite back first.
import time { Date }
import ./coverage { mender_count }
import ./entries { Entry }

pub data Candidate { entry: Entry, menders: Int }

// `settled` has the people who are already invited to this session, or who can't come.
fn is_worth_inviting(entry: Entry, session: Date, settled: Set<Text>) -> Bool {
  entry.is_ready_for(session) and not settled.has(entry.person_id)
}

// Fewer menders always come first. After that it's whoever is nearest to being one, and then
// whoever has waited longest. Any who are still tied stay in the order of `all`.
pub fn rank(all: [Entry], session: Date, settled: Set<Text>) -> List<Candidate> {
  claim every it in result { it.menders == mender_count(all, it.entry.skill_id) }
  claim every i in 1..result.size { result[i - 1].menders <= result[i].menders }
  claim every i in 1..result.size {
    result[i - 1].menders < result[i].menders or wins_tie(result[i - 1].entry, result[i].entry)
  }

  // Nobody is made up, or listed twice for one skill.
  claim every it in result { all.has(it.entry) }
  claim if all.all_distinct(entry => entry.key()) { result.all_distinct(it => it.entry.key()) }

  // No learner is overlooked.
  claim every entry in all {
    if entry.training.is_ready_for(session)
        and not (entry.person.is_away
          or entry.training.is_put_aside
          or settled.has(entry.person_id)) {
      result.has(Candidate { entry, menders: mender_count(all, entry.skill_id) })
    }
  }

  // Nobody is asked back for nothing, or asked when they've said no.
  claim every it in result {
    not it.entry.training.is_qualified()
      and (every step in it.entry.training.steps { step.session < session })
      and not it.entry.person.is_away
      and not it.entry.training.is_put_aside
      and not settled.has(it.entry.person_id)
  }

  all
    .filter(entry => is_worth_inviting(entry, session, settled))
    .map(entry => Candidate { entry, menders: mender_count(all, entry.skill_id) })
    .sorted_by(
      it => (it.menders, -it.entry.training.steps.size, waiting_since(it.entry).day_number())
    )
}

// Whether `first` may go ahead of `second`, if their skills have equally few menders.
spec fn wins_tie(first: Entry, second: Entry) -> Bool {
  (ours, theirs) = (first.training.steps, second.training.steps)
  if ours.size != theirs.size { return ours.size > theirs.size }
  if ours.size == 0 { return first.training.since <= second.training.since }
  ours[ours.size - 1].session <= theirs[theirs.size - 1].session
}

fn waiting_since(entry: Entry) -> Date {
  entry.training.steps.last()?.session else entry.training.since
}

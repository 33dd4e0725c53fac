// An invitation, and what its guest has heard of it. At first that's nothing. For each letter,
// sending.stet then takes these steps, and nothing else writes the fields:
//
// 1. `note_attempt`, before the letter goes to the relay. It can arrive and never be confirmed, so
//    from here on they're owed news of any change.
// 2. `note_unheard`, if that was the first letter and it has certainly failed. They're owed nothing
//    again, not even the letters that were queued for moves while it was failing.
// 3. `note_emailed`, if the relay has confirmed a letter that says when and where to come. They're
//    then owed news for good, and are up to date until the session gets a new revision.
//
// A move takes all of this along. Withdrawing the invitation or calling off its session ends it.
part of state

pub type Invitation {
  pub skill_id: Text,
  may_have_heard: Bool = false,
  unheard_moves: List<Int> = [],  // by their numbers in `State.moves`
  was_ever_emailed: Bool = false,
  emailed_revision: Text = "",  // the session's, in the latest letter that was confirmed
}

pub Invitation is store.Row { was_ever_emailed as "is_emailed" }

pub fn Invitation.new(skill_id: Str) -> Invitation {
  // `invitations.invite` and its claim both call this, so only this claim would notice a mistake.
  claim result.skill_id == skill_id and not result.is_owed_news()
  claim result.unheard_moves.is_empty() and result.emailed_revision.is_empty()

  Invitation { skill_id }
}

pub fn Invitation.note_attempt(edit self) { @may_have_heard = true }

pub fn Invitation.note_unheard(edit self, moves_meanwhile: [Int]) {
  @may_have_heard = false
  @unheard_moves.extend(moves_meanwhile)
}

pub fn Invitation.note_emailed(edit self, revision: Str) {
  @was_ever_emailed = true
  @emailed_revision = revision
}

// Whether they have to be told if the session changes, or the invitation goes.
pub fn Invitation.is_owed_news(self) -> Bool { @was_ever_emailed or @may_have_heard }

// Whether they're known not to have heard of the day that this move left.
pub fn Invitation.was_unheard_at(self, move_number: Int) -> Bool { @unheard_moves.has(move_number) }

// Whether their latest letter gave the day, time and place that the session has now. This is what
// an organizer is shown as "Emailed".
pub fn Invitation.is_up_to_date_with(self, session: Session) -> Bool {
  @was_ever_emailed and @emailed_revision == session.revision
}

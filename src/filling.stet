// Filling a session's places in one go.
import calls { Seen }
import time { Date }
import server/backend { Now, Staff, Tx, User }
import ./access
import ./access { Viewer }
import ./entries { Entry }
import ./invitations
import ./letters
import ./ranking
import ./seating
import ./sessions
import ./state { Invitation, Seat, State }

// One line of a plan. `is_new` says that it invites this learner as well as seating them.
pub data Placement {
  key person_id: Text,
  person: Text,
  skill_id: Text,
  skill: Text,
  mender_id: Text,
  mender: Text,
  is_new: Bool,
}

// A plan is what `fill` does to a copy of the book.
export query plan(staff: Staff, db: State, now: Now, day: Date) -> List<Placement> {
  sessions.check_not_over(db, day, now)
  var draft = copy db

  // allow(lost-edit): Only the list of what was done is wanted.
  fill(edit draft, access.viewer_for(db, User.of_staff(staff)), day)
}

// This is refused, and so saves nothing, unless what it does is the plan that was `seen`.
export mutation carry_out(
  _: Staff,
  edit db: State,
  edit tx: Tx,
  day: Date,
  seen: Seen<List<Placement>>,
) {
  sessions.check_not_over(db, day, tx.now)
  viewer = access.author_of(db, tx)
  done = fill(edit db, viewer, day)
  seen.check_unchanged(done)
  for it in done {
    if it.is_new { letters.queue(edit tx, :invited, day, it.person_id) }
  }
}

fn fill(edit db: State, viewer: Viewer, day: Date) -> List<Placement> {
  var done = List<Placement>()
  for entry in waiting_in_order(db, viewer, day) {
    if place(edit db, day, entry) is some(placement) { done.push(placement) }
  }

  done
}

// Those who need a mender, and then the ranking.
fn waiting_in_order(db: State, viewer: Viewer, day: Date) -> List<Entry> {
  ranked = ranking.rank(access.all_entries(db, viewer), day, Set())
    .map(it => it.entry)
    .filter(it => db.answers.get((day, it.person_id)) != :not_coming)
  invited = ranked.filter(it => db.invitations.get((day, it.person_id))?.skill_id == it.skill_id)
  invited + ranked.filter(it => not db.invitations.has((day, it.person_id)))
}

// Seats this learner with the book's choice, unless they have a seat or nobody is free.
fn place(edit db: State, day: Date, entry: Entry) -> Placement? {
  Entry { person_id, person, skill_id, skill, .. } = entry
  if db.seats.has((day, person_id)) { return none }
  mender_id = try seating.choice_in(db, day, skill_id)
  is_new = not db.invitations.has((day, person_id))
  if is_new {
    db.invitations.insert((day, person_id), Invitation { skill_id })
  }

  db.seats.insert((day, person_id), Seat { mender_id })
  Placement {
    person_id,
    person: person.name,
    skill_id,
    skill,
    mender_id,
    mender: seating.name_of(db, mender_id),
    is_new,
  }
}

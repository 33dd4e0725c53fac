// Who may see and do what. Queries and mutations get their rows from these functions, and don't
// test the user themselves. An export that's only for organizers takes `Staff`.
import calls
import time { Date }
import server/backend { Tx, User }
import server/private_rows
import ./entries { Entry }
import ./roles
import ./state { Answer, Contact, Invitation, Person, Places, Session, Skill, State }

pub type Standing = learner | mender | organizer

// Who is asking. Only this module can make one, so no export can ask as someone else.
pub check Viewer { pub readonly person_id: Text, pub readonly standing: Standing }

pub fn viewer_for(db: State, user: User) -> Viewer { look_up(db, user.id, user.role) }

// Whoever is making this change, as rules.stet sees them.
pub fn author_of(db: State, tx: Tx) -> Viewer { look_up(db, tx.user_id, tx.role) }

// What the book makes of an account that has this rank. It's none if the account has no page.
pub spec fn standing_of(db: State, account_id: Str, rank: Int) -> Standing? {
  person_id = try db.accounts.row(account_id)
  if rank >= roles.Role.organizer.rank() { return :organizer }
  is_mender = any key: state.TrainingKey {
    key.0 == person_id and db.trainings.row(key) is some(own) and own.is_qualified()
  }

  if is_mender { :mender } else { :learner }
}

fn look_up(db: State, account_id: Str, rank: Int) -> Viewer {
  claim succeeds == (db.accounts.row(account_id) is not none)
  claim if succeeds { db.accounts.row(account_id) == result.person_id }
  claim if succeeds { standing_of(db, account_id, rank) == result.standing }

  person_id = db.accounts.get(account_id) else fail calls.forbidden("You're no longer in the book.")
  if roles.with_rank(rank) is :organizer { return Viewer { person_id, standing: :organizer } }

  Viewer { person_id, standing: if has_skill_to_teach(db, person_id) { :mender } else { :learner } }
}

fn has_skill_to_teach(db: State, person_id: Str) -> Bool {
  db.trainings.all().under(person_id).values().any(own => own.is_qualified())
}

// People make their own choices, and an organizer can make them on anyone's behalf.
pub fn Viewer.speaks_for(self, person_id: Str) -> Bool {
  @standing is :organizer or @person_id == person_id
}

fn Viewer.may_see(self, person_id: Str) -> Bool {
  @standing is not :learner or @person_id == person_id
}

fn Viewer.check_sees_everyone(self) {
  if @standing is :learner {
    fail calls.forbidden("Only menders and organizers can see that.")
  }
}

// ## People

pub fn person(db: State, viewer: Viewer, id: Str) -> Person {
  claim if succeeds { viewer.standing is not :learner or viewer.person_id == id }

  if viewer.may_see(id) and db.people.get(id) is some(found) { return found }
  fail calls.not_found("That person isn't in the book.")
}

pub fn everyone(db: State, viewer: Viewer) -> Map<Text, Person> {
  viewer.check_sees_everyone()
  db.people.all().to_map()
}

pub fn person_to_change(db: State, viewer: Viewer, id: Str) -> Person {
  found = person(db, viewer, id)
  if not viewer.speaks_for(id) {
    fail calls.forbidden("Only {found.name} or an organizer can do that.")
  }

  found
}

// This is none unless they're a mender, and the viewer may change their places.
pub fn places_of(db: State, viewer: Viewer, id: Str) -> Places? {
  if viewer.standing is :learner or not viewer.speaks_for(id) { return none }
  if has_skill_to_teach(db, id) { db.people.get(id)?.places } else { none }
}

pub fn contact(db: State, viewer: Viewer, person_id: Str) -> Contact {
  claim succeeds == (viewer.standing is :organizer)

  if viewer.standing is not :organizer { fail calls.forbidden("Only organizers can see that.") }
  stored = db.contacts.get(person_id) else return Contact {}
  stored.read(private_rows.read_as(person_id)) else Contact {}
}

// Where to send someone's own letters. main.stet lets only the mail queue call this.
pub fn mail_address(db: State, person_id: Str) -> Text {
  stored = db.contacts.get(person_id) else return ""
  stored.read(private_rows.read_as(person_id))?.email else ""
}

// ## Skills
// Everyone who is signed in may see what there is to learn.

pub fn all_skills(db: State, _viewer: Viewer) -> Map<Text, Skill> { db.skills.all().to_map() }

pub fn skill(db: State, id: Str) -> Skill {
  db.skills.get(id) else fail calls.not_found("That skill has been removed.")
}

// ## Trainings

pub fn entry(db: State, viewer: Viewer, person_id: Str, skill_id: Str) -> Entry {
  learner = person(db, viewer, person_id)
  found = db.trainings.get((person_id, skill_id))
    else fail calls.not_found("That skill isn't on {learner.name}'s page.")
  Entry(db, (person_id, skill_id), found)
}

// In the order of the skills' names.
pub fn entries_of(db: State, viewer: Viewer, person_id: Str) -> List<Entry> {
  claim if succeeds { entries.are_page_of(result, db, person_id) }

  _ = person(db, viewer, person_id)
  by_skill_name(entries.page_of(db, person_id))
}

// This has no State, so that privacy.stet knows that the same entries come out in the same order.
fn by_skill_name(take held: List<Entry>) -> List<Entry> {
  held.sorted_by(it => state.name_order(it.skill))
}

// In the order of people's names.
pub fn all_entries(db: State, viewer: Viewer) -> List<Entry> {
  claim succeeds == (viewer.standing is not :learner)
  claim if succeeds { entries.are_all_of(result, db) }

  viewer.check_sees_everyone()
  all = db.trainings.all().to_list().map(((key, training)) => Entry(db, key, training))
  prove entries.are_all_of(all, db)
  all.sorted_by(it => (state.name_order(it.person.name), state.name_order(it.skill)))
}

pub fn entry_to_change(db: State, viewer: Viewer, person_id: Str, skill_id: Str) -> Entry {
  _ = person_to_change(db, viewer, person_id)
  entry(db, viewer, person_id, skill_id)
}

// Each of these gives the reason that the viewer may not do something, or none if they may. The
// screens ask too, so they offer just what the server allows.

pub fn step_refusal(db: State, viewer: Viewer, learner: Entry, session: Date) -> Text? {
  // The rules would all hold if every step were refused, so this says just when one is allowed.
  claim (result is none)
    == (viewer.person_id != learner.person_id
      and db.trainings.get((viewer.person_id, learner.skill_id)) is some(mender)
      and mender.could_teach_at(session)
      and learner.is_active()
      and learner.training.is_ready_for(session))

  (name, subject) = (learner.person.name, learner.skill)
  if viewer.person_id == learner.person_id { return "You can't record your own steps." }

  own = db.trainings.get((viewer.person_id, learner.skill_id))
  if own?.is_qualified() != true {
    return "Only someone qualified in {subject} can record a step."
  }

  if own?.could_teach_at(session) != true {
    return "You were still learning {subject} at that session."
  }

  if learner.training.is_qualified() { return "{name} is already qualified in {subject}." }
  if not learner.is_active() { return "{name} is away, or has put {subject} aside." }
  if not learner.training.is_ready_for(session) {
    return "{name} already has a step in {subject} at that session or a later one."
  }

  none
}

pub fn take_back_refusal(db: State, viewer: Viewer, learner: Entry) -> Text? {
  latest = learner.training.steps.last() else return "There's no step to take back."
  if not viewer.speaks_for(latest.mender_id) {
    return "Only the mender who recorded a step, or an organizer, can take it back."
  }

  if db.has_taught(learner.key()) {
    return "{learner.person.name} has since recorded steps in {learner.skill}, so has to stay qualified."
  }

  none
}

pub fn removal_refusal(db: State, viewer: Viewer, unwanted: Entry) -> Text? {
  name = unwanted.person.name
  if not viewer.speaks_for(unwanted.person_id) { return "Only {name} or an organizer can do that." }
  if unwanted.training.vouched_by is not none and viewer.standing is not :organizer {
    return "Only an organizer can remove a skill that was vouched for."
  }

  if not unwanted.training.steps.is_empty() or db.has_taught(unwanted.key()) {
    return "{name} has taken or recorded steps in {unwanted.skill}. Put it aside instead."
  }

  none
}

pub fn erasure_refusal(db: State, viewer: Viewer, person_id: Str) -> Text? {
  if person_id == viewer.person_id { return "You can't erase yourself." }
  if db.trainings.all().under(person_id).keys().any(key => db.has_taught(key)) {
    return "Their name is on someone's steps, so mark them as away instead."
  }

  none
}

// ## Sessions

pub fn all_sessions(db: State, viewer: Viewer) -> Map<Date, Session> {
  viewer.check_sees_everyone()
  db.sessions.all().to_map()
}

pub fn answer_of(db: State, viewer: Viewer, day: Date, person_id: Str) -> Answer? {
  if viewer.may_see(person_id) { db.answers.get((day, person_id)) } else { none }
}

pub fn is_invited(db: State, viewer: Viewer, day: Date, person_id: Str) -> Bool {
  viewer.may_see(person_id) and db.invitations.has((day, person_id))
}

// The ids of those who are invited to this session, or have said yes to it.
pub fn expected_at(db: State, viewer: Viewer, day: Date) -> List<Text> {
  viewer.check_sees_everyone()
  db.people.all()
    .keys()
    .filter(id => db.invitations.has((day, id)) or db.answers.get((day, id)) == :coming)
}

// The id of the mender whom this person sits with. A learner isn't told, even of their own seat.
pub fn mender_of(db: State, viewer: Viewer, day: Date, person_id: Str) -> Text? {
  if viewer.standing is :learner { return none }
  db.seats.get((day, person_id))?.mender_id
}

// By person id. A learner gets only their own.
pub fn invitations_to(db: State, viewer: Viewer, day: Date) -> Map<Text, Invitation> {
  claim if db.is_sound() {
    every id, _ in result { db.people.row(id) is not none }
  }

  var found = Map<Text, Invitation>()
  for row in db.invitations.all().under(day) {
    (_, person_id) = row.key()
    if viewer.may_see(person_id) { found[person_id] = row.value() }
  }

  found
}

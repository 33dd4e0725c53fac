// Proves that a learner can't find out anything about other people, even from a count, an order or
// a refusal. Each proof makes one call on two books that differ only in what the learner may not
// know, and shows that it ends in the same way. Nothing runs this code.
import calls { Edit, Seen }
import time { Date }
import server/backend { Now, Tx, User }
import ./access
import ./access { Viewer }
import ./account
import ./attendance
import ./cards
import ./cards { Card }
import ./coverage
import ./entries
import ./entries { Entry }
import ./home
import ./learning
import ./people
import ./places
import ./sessions
import ./sheet
import ./skills
import ./state { Answer, State, TrainingKey }
import ./steps
import ./training { StepNote }

// Whether this account is a learner's, and the books agree on all that they may know. Anything else
// may differ: who else is in the book, their progress, invitations and answers, and all contacts.
spec fn look_alike(one: State, other: State, user: User) -> Bool {
  me = one.accounts.row(user.id) else return false
  other.accounts.row(user.id) == me
    and access.standing_of(one, user.id, user.role) == :learner
    and one.is_sound()
    and other.is_sound()
    and identical(one.skills, other.skills)
    and identical(one.sessions, other.sessions)
    and one.time_zone == other.time_zone
    and have_same_page(one, other, me)
}

spec fn have_same_page(one: State, other: State, me: Str) -> Bool {
  same_trainings = every key: TrainingKey {
    key.0 != me or one.trainings.row(key) == other.trainings.row(key)
  }

  same_names_on_steps = every key: TrainingKey {
    if key.0 == me and one.trainings.row(key) is some(own) {
      every step in own.steps {
        one.people.row(step.mender_id)?.name == other.people.row(step.mender_id)?.name
      }
    }
  }

  same_plans = every day: Date {
    one.invitations.row((day, me)) == other.invitations.row((day, me))
      and one.answers.row((day, me)) == other.answers.row((day, me))
  }

  one.people.row(me) == other.people.row(me)
    and same_trainings
    and same_names_on_steps
    and same_plans
}

type Outcome<T, E> = replied(T) | refused(E)

fn outcome<T, E>(call: fn() -> T fails E) -> Outcome<T, E> {
  :replied(call() catch refusal { return :refused(refusal) })
}

fn agree<T, E>(one: State, other: State, ask: fn(State) -> T fails E) -> ProofOnly<Bool> {
  (first, second) = (outcome(() => ask(one)), outcome(() => ask(other)))
  proof_only(identical(first, second))
}

// ## Queries

// Every query that doesn't take `Staff`. Add a case for each new one.
pub type Query =
  | me
  | attendance(Date)
  | cards(Text)
  | coverage
  | home
  | people
  | profile(Text)
  | calendar
  | sheet(Date)
  | skills

pub fn queries_reveal_nothing(
  one: State,
  other: State,
  user: User,
  now: Now,
  asked: Query,
) -> ProofOnly<Bool> fails nothing {
  proved require look_alike(one, other, user)
  claim result

  match asked {
    :me => agree(one, other, db => account.me(user, db))
    :attendance(day) => agree(one, other, db => attendance.for_day(user, db, now, day))
    :cards(id) => cards_reveal_nothing(one, other, user, now, id)
    :coverage => agree(one, other, db => coverage.of_skills(user, db))
    :home => home_reveals_nothing(one, other, user, now)
    :people => agree(one, other, db => people.list(user, db))
    :profile(id) => agree(one, other, db => people.profile(user, db, id))
    :calendar => agree(one, other, db => sessions.calendar(user, db, now))
    :sheet(day) => agree(one, other, db => sheet.for_day(user, db, now, day))
    :skills => agree(one, other, db => skills.list(user, db))
  }
}

fn cards_reveal_nothing(
  one: State,
  other: State,
  user: User,
  now: Now,
  id: Text,
) -> ProofOnly<Bool> {
  proved require look_alike(one, other, user)
  claim result

  if id == compare_pages(one, other, user) {
    viewer = access.viewer_for(one, user) catch _ { return proof_only(false) }
    step_day = sessions.latest_held(one, now)
    page = access.entries_of(one, viewer, id) catch _ { return proof_only(false) }
    prove step_day == sessions.latest_held(other, now)
    prove every entry in page { entry.is_in(one) and entry.person_id == id }
    ours = page.map(entry => Card(one, viewer, entry, step_day))
    theirs = page.map(entry => Card(other, viewer, entry, step_day))
    prove every i in 0..page.size { identical(ours[i], theirs[i]) } by {
      cards_agree(one, other, user, viewer, page[i], step_day)
    }

    prove identical(ours, theirs)
  }

  agree(one, other, db => cards.of_person(user, db, now, id))
}

fn home_reveals_nothing(one: State, other: State, user: User, now: Now) -> ProofOnly<Bool> {
  proved require look_alike(one, other, user)
  claim result

  _ = cards_reveal_nothing(one, other, user, now, compare_pages(one, other, user))
  viewer = access.viewer_for(one, user) catch _ { return proof_only(false) }
  _ = plans_reveal_nothing(one, other, user, viewer, now)
  agree(one, other, db => home.mine(user, db, now))
}

fn plans_reveal_nothing(
  one: State,
  other: State,
  user: User,
  viewer: Viewer,
  now: Now,
) -> ProofOnly<Bool> {
  proved require look_alike(one, other, user) and one.accounts.row(user.id) == viewer.person_id
  claim result

  _ = compare_pages(one, other, user)
  (days, other_days) = (home.days_shown(one, viewer, now), home.days_shown(other, viewer, now))
  prove days.first() == other_days.first()
  prove every day in days { other_days.has(day) }
  prove every day in other_days { days.has(day) }
  proof same_members_sorted(days, other_days, (a, b) => a < b)
  prove identical(days, other_days)
  ours = home.plans_of(one, viewer, now) catch _ { return proof_only(false) }
  theirs = home.plans_of(other, viewer, now) catch _ { return proof_only(false) }
  prove ours.size == days.size and theirs.size == days.size
  prove every i in 0..ours.size {
    ours[i].session.day == days[i] and theirs[i].session.day == days[i]
  }

  prove every i in 0..ours.size { ours[i].skill == theirs[i].skill }
  prove every i in 0..ours.size { identical(ours[i], theirs[i]) }
  proof_only(identical(ours, theirs))
}

// ## Mutations

// Every mutation of the book that doesn't take `Staff`. Add a case for each new one.
pub type Mutation =
  | answer(day: Date, person_id: Text, given: Answer?)
  | take_up(TrainingKey)
  | put_aside(key: TrainingKey, is_put_aside: Bool)
  | remove(TrainingKey)
  | set_away(person_id: Text, is_away: Bool)
  | set_places(person_id: Text, change: Edit<places.Places>)
  | record(step: steps.NewStep, note: StepNote)
  | take_back(key: TrainingKey, seen: Seen<List<cards.SignedStep>>)

pub fn mutations_reveal_nothing(
  one: State,
  other: State,
  edit tx: Tx,
  user: User,
  sent: Mutation,
) -> ProofOnly<Bool> fails nothing {
  proved require look_alike(one, other, user) and tx.user_id == user.id and tx.role == user.role
  claim result

  me = compare_pages(one, other, user)
  match sent {
    :answer(day, id, given) =>
      change_alike(one, other, me, db => attendance.answer(user, edit db, edit tx, day, id, given))
    :take_up(key) =>
      change_alike(one, other, me, db => learning.take_up(user, edit db, tx.now, key.0, key.1))
    :put_aside(key, is_put_aside) => change_alike(
      one,
      other,
      me,
      db => learning.put_aside(user, edit db, key.0, key.1, is_put_aside),
    )
    :remove(key) => change_alike(one, other, me, db => learning.remove(user, edit db, key.0, key.1))
    :set_away(id, is_away) =>
      change_alike(one, other, me, db => people.set_away(user, edit db, id, is_away))
    :set_places(id, change) =>
      change_alike(one, other, me, db => { _ = places.update(user, edit db, edit tx, id, change) })
    :record(step, note) =>
      change_alike(one, other, me, db => steps.record(user, edit db, edit tx, step, note))
    :take_back(key, seen) => change_alike(
      one,
      other,
      me,
      db => steps.take_back(user, edit db, edit tx, key.0, key.1, seen),
    )
  }
}

// The learner's page has to be the same in both books afterward too, or a later call could tell.
fn change_alike<E>(
  one: State,
  other: State,
  me: Str,
  send: fn(edit State) fails E,
) -> ProofOnly<Bool> {
  var ours = copy one, theirs = copy other
  var first: E? = none, second: E? = none

  // allow(lost-edit): The copies are only compared.
  send(edit ours) catch refusal { first = refusal }

  // allow(lost-edit): The copies are only compared.
  send(edit theirs) catch refusal { second = refusal }
  proof_only(identical(first, second) and have_same_page(ours, theirs, me))
}

// ## Lemmas

// Both books find the same learner, with the same entries. This returns their id.
fn compare_pages(one: State, other: State, user: User) -> Text {
  proved require look_alike(one, other, user)
  claim one.accounts.row(user.id) == result
  claim access.standing_of(other, user.id, user.role) == :learner
  claim identical(entries.page_of(one, result), entries.page_of(other, result))

  // A card and a refusal do look at other people's steps, but no learner's name can be on one.
  claim every key: TrainingKey {
    key.0 != result or not (one.has_taught(key) or other.has_taught(key))
  }

  me = one.accounts.get(user.id) else never
  (ours, theirs) = (entries.page_of(one, me), entries.page_of(other, me))
  prove every it in ours {
    any twin in theirs { identical(it, twin) }
  }

  prove every it in theirs {
    any twin in ours { identical(it, twin) }
  }

  proof same_members_sorted(ours, theirs, (a, b) => a.skill_id < b.skill_id)
  me
}

proof fn cards_agree(
  one: State,
  other: State,
  user: User,
  viewer: Viewer,
  entry: Entry,
  step_day: Date?,
) {
  require look_alike(one, other, user), one.accounts.row(user.id) == viewer.person_id
  require entry.is_in(one), entry.person_id == viewer.person_id
  claim identical(Card(one, viewer, entry, step_day), Card(other, viewer, entry, step_day))

  // A card's buttons depend on whether its person has taught anyone, which no learner has.
  prove not one.has_taught(entry.key()) and not other.has_taught(entry.key())
  prove identical(cards.signed_steps(one, entry), cards.signed_steps(other, entry))
}

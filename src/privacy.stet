// Proves that a learner can't find out anything about other people, even from a count, an order or
// a refusal. Each proof makes one call on two books that differ only in what the learner may not
// know, and shows that it ends in the same way. Nothing runs this code.
import time { Date }
import server/backend { Now, User }
import ./access
import ./access { Viewer }
import ./account
import ./attendance
import ./cards
import ./cards { Card }
import ./coverage
import ./entries
import ./entries { Entry }
import ./home
import ./people
import ./sessions
import ./sheet
import ./skills
import ./state { State, TrainingKey }

// Whether this account is a learner's, and the books agree on all that they may know. Anything else
// may differ: who else is in the book, their progress, invitations and answers, and all contacts.
spec fn look_alike(one: State, other: State, user: User) -> Bool {
  me = one.accounts.row(user.id) else return false
  other.accounts.row(user.id) == me
    and access.standing_of(one, user.id, user.role) == :learner
    and one.is_sound()
    and other.is_sound()
    and identical(one.skills, other.skills)
    and identical(one.sessions, other.sessions)
    and one.time_zone == other.time_zone
    and have_same_page(one, other, me)
}

spec fn have_same_page(one: State, other: State, me: Str) -> Bool {
  same_trainings = every key: TrainingKey {
    key.0 != me or one.trainings.row(key) == other.trainings.row(key)
  }

  same_names_on_steps = every key: TrainingKey {
    if key.0 == me and one.trainings.row(key) is some(own) {
      every step in own.steps {
        one.people.row(step.mender_id)?.name == other.people.row(step.mender_id)?.name
      }
    }
  }

  same_plans = every day: Date {
    one.invitations.row((day, me)) == other.invitations.row((day, me))
      and one.answers.row((day, me)) == other.answers.row((day, me))
  }

  one.people.row(me) == other.people.row(me)
    and same_trainings
    and same_names_on_steps
    and same_plans
}

type Outcome<T, E> = replied(T) | refused(E)

fn outcome<T, E>(call: fn() -> T fails E) -> Outcome<T, E> {
  :replied(call() catch refusal { return :refused(refusal) })
}

fn agree<T, E>(one: State, other: State, ask: fn(State) -> T fails E) -> ProofOnly<Bool> {
  (first, second) = (outcome(() => ask(one)), outcome(() => ask(other)))
  proof_only(identical(first, second))
}

// ## Queries

// Every query that doesn't take `Staff`. Add a case for each new one.
pub type Query =
  | me
  | attendance(Date)
  | cards(Text)
  | coverage
  | home
  | people
  | profile(Text)
  | calendar
  | sheet(Date)
  | skills

pub fn queries_reveal_nothing(
  one: State,
  other: State,
  user: User,
  now: Now,
  asked: Query,
) -> ProofOnly<Bool> fails nothing {
  proved require look_alike(one, other, user)
  claim result

  match asked {
    :me => agree(one, other, db => account.me(user, db))
    :attendance(day) => agree(one, other, db => attendance.for_day(user, db, now, day))
    :cards(id) => cards_reveal_nothing(one, other, user, now, id)
    :coverage => agree(one, other, db => coverage.of_skills(user, db))
    :home => home_reveals_nothing(one, other, user, now)
    :people => agree(one, other, db => people.list(user, db))
    :profile(id) => agree(one, other, db => people.profile(user, db, id))
    :calendar => agree(one, other, db => sessions.calendar(user, db, now))
    :sheet(day) => agree(one, other, db => sheet.for_day(user, db, now, day))
    :skills => agree(one, other, db => skills.list(user, db))
  }
}

fn cards_reveal_nothing(
  one: State,
  other: State,
  user: User,
  now: Now,
  id: Text,
) -> ProofOnly<Bool> {
  proved require look_alike(one, other, user)
  claim result

  viewer = compare_pages(one, other, user)
  if id == viewer.person_id {
    held = sessions.latest_held(one, now)
    page = access.entries_of(one, viewer, id) catch _ { return proof_only(false) }
    prove held == sessions.latest_held(other, now)
    prove every entry in page { entry.is_in(one) and entry.person_id == id }
    ours = page.map(entry => Card(one, viewer, entry, held))
    theirs = page.map(entry => Card(other, viewer, entry, held))
    prove every i in 0..page.size { identical(ours[i], theirs[i]) } by {
      cards_agree(one, other, user, viewer, page[i], held)
    }

    prove identical(ours, theirs)
  }

  agree(one, other, db => cards.of_person(user, db, now, id))
}

fn home_reveals_nothing(one: State, other: State, user: User, now: Now) -> ProofOnly<Bool> {
  proved require look_alike(one, other, user)
  claim result

  viewer = compare_pages(one, other, user)
  _ = cards_reveal_nothing(one, other, user, now, viewer.person_id)
  agree(one, other, db => home.mine(user, db, now))
}

// ## Lemmas

// Both books find the same learner, with the same entries.
fn compare_pages(one: State, other: State, user: User) -> Viewer {
  proved require look_alike(one, other, user)
  claim result.standing is :learner and one.accounts.row(user.id) == result.person_id
  claim access.standing_of(other, user.id, user.role) == :learner
  claim identical(entries.page_of(one, result.person_id), entries.page_of(other, result.person_id))

  viewer = access.viewer_for(one, user) catch _ { panic("a learner has a page") }
  (ours, theirs) =
    (entries.page_of(one, viewer.person_id), entries.page_of(other, viewer.person_id))
  prove every it in ours {
    any twin in theirs { identical(it, twin) }
  }

  prove every it in theirs {
    any twin in ours { identical(it, twin) }
  }

  proof same_members_sorted(ours, theirs, (a, b) => a.skill_id < b.skill_id)
  viewer
}

proof fn cards_agree(
  one: State,
  other: State,
  user: User,
  viewer: Viewer,
  entry: Entry,
  held: Date?,
) {
  require look_alike(one, other, user), one.accounts.row(user.id) == viewer.person_id
  require entry.is_in(one), entry.person_id == viewer.person_id
  claim identical(Card(one, viewer, entry, held), Card(other, viewer, entry, held))

  // A card does look at other people's steps, but no learner's name can be on one.
  prove not one.has_taught(entry.key()) and not other.has_taught(entry.key())
  prove identical(cards.signed_steps(one, entry), cards.signed_steps(other, entry))
}

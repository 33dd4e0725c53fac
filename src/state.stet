// What the server saves. Rows are held in memory, and each change is synced to a log on disk before
// the reply is sent. rules.stet says which changes are allowed.
part heard
part rules
part seats
part soundness

import email { Email }
import text_search
import time { Date, TimeOfDay }
import tzdata
import unicode
import server/members
import server/private_rows { Private }
import server/saved_state
import server/store
import ./roles { Role }
import ./training { Step, Training }

// A form shows the message that follows each `where`.
pub type Name = Text
  where not it.is_blank() and it.char_count() <= 60, "Enter a name of up to 60 characters."

pub fn tidied(name: Name) -> Name { Name.of(Text(unicode.trim(name))) else name }

// Two names count as the same if they differ only in case, spacing or invisible characters.
pub fn look_of(name: Str) -> Text {
  var visible = ""
  for c in name.chars {
    if not unicode.is_default_ignorable(c) { visible.push_char(c) }
  }

  unicode.name_key(unicode.words(visible).join(" "))
}

// What to sort people and skills by. Case never counts, and accents only break a tie.
pub fn name_order(name: Str) -> (Text, Text) {
  with_accents = unicode.name_key(name)
  (text_search.fold(with_accents), with_accents)
}

// How many learners can sit with a mender at one session.
pub type Places = Int where 0 <= it <= 6, "Enter a number from 0 to 6."

// Anyone who has a page in the book. Most visitors have no account, and only a mender's `places`
// are used.
pub data Person { name: Name, is_away: Bool = false, places: Places = 2 }

pub type EmailText = Text
  where it.is_empty() or Email.read(it) is not none, "Enter an address such as ann@example.com."

pub type Phone = Text where it.char_count() <= 40, "Keep the number to 40 characters."
pub type PrivateNote = Text where it.char_count() <= 1_000, "Keep the note to 1,000 characters."

pub data Contact { email: EmailText = "", phone: Phone = "", note: PrivateNote = "" }

pub data AccountIndexes { person: store.Index<Text> }

pub AccountIndexes is store.Indexes<Text, Text> {
  fn add_keys(edit self, _account_id: Text, person_id: Text) { @person.add_unique(person_id) }
}

pub type Blurb = Text where it.char_count() <= 200, "Keep this to 200 characters."

pub data Skill { name: Name, description: Blurb = "" }

// `revision` is a new id whenever a session is planned, or its day, time or place changes. In an
// older book it's blank, as are those of the invitations.
pub data Session { starts: TimeOfDay, place: Blurb = "", revision: Text = "" }

pub data Move { from: Date, to: Date }

// A session, and then a person's id. It keys their invitation, their answer and their seat.
pub type GuestKey = (Date, Text)

pub type Answer = coming | not_coming

// An invited learner's place with a mender, for the invitation's skill.
pub data Seat { mender_id: Text }

// `mender` is a session, and then the id of the mender whom the seat is with.
pub data SeatIndexes { mender: store.Index<(Date, Text)> }

pub SeatIndexes is store.Indexes<GuestKey, Seat> {
  fn add_keys(edit self, key: GuestKey, seat: Seat) { @mender.add((key.0, seat.mender_id)) }
}

// A person's id, and then a skill's.
pub type TrainingKey = (Text, Text)

pub data TrainingIndexes {
  skill: store.Index<Text>,
  qualified_in: store.Index<Text>,
  session: store.Index<Date>,
  taught_by: store.Index<TrainingKey>,
}

pub TrainingIndexes is store.Indexes<TrainingKey, Training> {
  fn add_keys(edit self, key: TrainingKey, row: Training) {
    // These let a proof know which rows each index finds.
    claim every id: Text { @skill.has(id) == ((old @skill).has(id) or id == key.1) }
    claim every id: Text {
      @qualified_in.has(id) == ((old @qualified_in).has(id) or (id == key.1 and row.is_qualified()))
    }

    claim every day: Date {
      @session.has(day) == ((old @session).has(day) or row.has_step_at(day))
    }

    claim every mender: TrainingKey {
      @taught_by.has(mender)
        == ((old @taught_by).has(mender) or (mender.1 == key.1 and row.has_step_by(mender.0)))
    }

    (_, skill_id) = key
    @skill.add(skill_id)
    if row.is_qualified() { @qualified_in.add(skill_id) }
    for step in row.steps {
      @session.add(step.session)
      @taught_by.add((step.mender_id, skill_id))
    }
  }
}

pub type State {
  pub people: store.Table<Text, Person> = store.Table(),              // by id
  pub contacts: store.Table<Text, Private<Contact>> = store.Table(),  // by person id

  // The id of each account's person, by the account's id.
  pub accounts: store.Table<Text, Text, store.InMemory, AccountIndexes> = store.Table(),

  pub skills: store.Table<Text, Skill> = store.Table(),  // by id
  pub trainings: store.Table<TrainingKey, Training, store.InMemory, TrainingIndexes> =
    store.Table(),

  // By day, so that one afternoon can't be entered three times to hurry a learner through.
  pub sessions: store.Table<Date, Session> = store.Table(),

  // Every move of a session, numbered from 0, so that a letter which is waiting can follow it.
  pub moves: store.Table<Int, Move> = store.Table(),

  pub invitations: store.Table<GuestKey, Invitation> = store.Table(),
  pub answers: store.Table<GuestKey, Answer> = store.Table(),

  // A row whose session is over counts for nothing, though it stays until `release_seats` next
  // runs.
  pub seats: store.Table<GuestKey, Seat, store.InMemory, SeatIndexes> = store.Table(),

  pub time_zone: Text = "UTC",  // The café's, which says when a session's day has come.
}

pub State is store.Tables

pub fn State.today(self, now: Moment) -> Date {
  tzdata.load(@time_zone)?.to_local(now).date else time.date(now)
}

// The number that the next move of any session will get. None is ever removed, so there are no
// gaps.
pub fn State.next_move(self) -> Int { @moves.size() }

// The moves from number `first` on, of the session that was on `day` just before that one.
pub fn State.moves_of(self, day: Date, first: Int) -> List<(Int, Move)> {
  var found = List<(Int, Move)>(), current = day
  for (number, move) in @moves.all().from(first).to_list() {
    if move.from != current { continue }
    current = move.to
    found.push((number, move))
  }

  found
}

// Whether this person's name is on anyone's step in this skill.
pub fn State.has_taught(self, key: TrainingKey) -> Bool {
  claim result == any pupil: Text {
    @trainings.row((pupil, key.1)) is some(row) and row.has_step_by(key.0)
  }

  @trainings.count_by(it => it.taught_by, key) > 0
}

pub fn State.has_steps_at(self, session: Date) -> Bool {
  claim result == any key: TrainingKey {
    @trainings.row(key) is some(row) and row.has_step_at(session)
  }

  @trainings.count_by(it => it.session, session) > 0
}

pub fn State.is_skill_in_use(self, skill_id: Str) -> Bool {
  claim result == any key: TrainingKey { key.1 == skill_id and @trainings.row(key) is not none }

  @trainings.count_by(it => it.skill, skill_id) > 0
}

pub fn State.has_mender_for(self, skill_id: Str) -> Bool {
  claim result == any key: TrainingKey {
    key.1 == skill_id and @trainings.row(key) is some(row) and row.is_qualified()
  }

  @trainings.count_by(it => it.qualified_in, skill_id) > 0
}

// Whether anyone but this person has such a name.
pub fn State.has_namesake(self, person_id: Str, name: Str) -> Bool {
  claim result == any id: Text {
    id != person_id and @people.row(id) is some(other) and look_of(other.name) == look_of(name)
  }

  look = look_of(name)
  @people.all().to_list().any(((id, other)) => id != person_id and look_of(other.name) == look)
}

pub fn State.has_other_skill_named(self, skill_id: Str, name: Str) -> Bool {
  claim result == any id: Text {
    id != skill_id and @skills.row(id) is some(other) and look_of(other.name) == look_of(name)
  }

  look = look_of(name)
  @skills.all().to_list().any(((id, other)) => id != skill_id and look_of(other.name) == look)
}

pub fn State.account_of(self, person_id: Str) -> Text? {
  (account_id, _) = try @accounts.find(it => it.person, person_id)
  account_id
}

pub const database = saved_state.Database<State>.new()

// Users sign in with an email address that they've shown is theirs. Their session is in a cookie.
pub const store_options: saved_state.Options = saved_state.Options {
  members: members.Options {
    token_transport: :cookie,
    names: :confirmed_emails,
    top_role: Role.organizer.rank(),  // An organizer who leaves can be removed by another.
  },
}

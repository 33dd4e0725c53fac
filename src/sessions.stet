// The days on which the café is open.
import calls { Edit }
import time { Date, TimeOfDay }
import tzdata
import server/backend { Now, Staff, Tx, User }
import server/store
import ./access
import ./letters
import ./moving
import ./state { Blurb, GuestKey, Session, State }

pub data Arrangements { starts: TimeOfDay, place: Blurb }
pub type Timing = past | today | future

pub data SessionDay { key day: Date, arrangements: Arrangements, timing: Timing }

fn SessionDay.new(day: Date, saved: Session, today: Date) -> SessionDay {
  SessionDay {
    day,
    arrangements: Arrangements { starts: saved.starts, place: saved.place },
    timing: if day < today { :past } else if day == today { :today } else { :future },
  }
}

pub fn find(db: State, day: Date, now: Moment) -> SessionDay {
  saved = db.sessions.get(day) else fail calls.not_found("There's no session on that day.")
  SessionDay(day, saved, db.today(now))
}

pub fn check_not_over(db: State, day: Date, now: Moment) {
  if find(db, day, now).timing is :past { fail calls.invalid("That session is over.") }
}

pub spec fn is_upcoming(db: State, now: Moment, day: Date) -> Bool {
  db.sessions.row(day) is not none and day >= db.today(now)
}

// Whether `found` is the next session, or is none because none is planned.
pub spec fn is_next(db: State, now: Moment, found: Date?) -> Bool {
  next = found else return every day: Date { not is_upcoming(db, now, day) }
  is_upcoming(db, now, next) and every day: Date { day >= next or not is_upcoming(db, now, day) }
}

// Whether `found` is the first session after today, or is none because no later one is planned.
pub spec fn is_first_after_today(db: State, now: Moment, found: Date?) -> Bool {
  today = db.today(now)
  first = found else return every day: Date { day <= today or db.sessions.row(day) is none }
  first > today
    and db.sessions.row(first) is not none
    and every day: Date { day <= today or day >= first or db.sessions.row(day) is none }
}

// Today's session, if there is one, and those after it.
pub fn upcoming(db: State, now: Moment) -> List<Date> {
  claim every day: Date { result.has(day) == is_upcoming(db, now, day) }
  claim is_next(db, now, result.first()) and result.strictly_sorted((a, b) => a < b)

  // A proof doesn't know that the table has its dates in order, and there are only twelve a year.
  today = db.today(now)
  db.sessions.all().keys().filter(day => day >= today).sorted()
}

// The session that people are asked back to. Today's may have ended, so it never counts.
pub fn first_after_today(db: State, now: Moment) -> Date? {
  claim is_first_after_today(db, now, result)

  today = db.today(now)
  db.sessions.all().keys().filter(day => day > today).min()
}

// The latest session whose day has come.
pub fn latest_held(db: State, now: Moment) -> Date? {
  db.sessions.all().through(db.today(now)).reversed().limit(1).keys().first()
}

// The sessions are in order. `suggested_day` is a guess at the next one to add.
pub data Calendar { sessions: List<SessionDay>, suggested_day: Date, time_zone: Text }

export query calendar(user: User, db: State, now: Now) -> Calendar {
  today = db.today(now)
  sessions = access.all_sessions(db, access.viewer_for(db, user))
    .map((day, saved) => SessionDay(day, saved, today))
  suggested_day = if sessions.last() is some(latest) {
    a_month_after(latest.day) else today
  } else {
    today
  }

  Calendar { sessions, suggested_day, time_zone: db.time_zone }
}

// A monthly café keeps to a day such as the second Saturday. A fifth one counts as the last.
fn a_month_after(day: Date) -> Date? {
  month = try day.year_month().plus_months(1)
  alike = month.first_day().through(month.last_day()).filter(it => it.weekday() == day.weekday())
  alike.get(min((day.day - 1) / 7, alike.size - 1))
}

// A day that has passed is allowed, so that a café can catch up on its paper records.
export mutation add(_: Staff, edit db: State, edit tx: Tx, day: Date, arrangements: Arrangements) {
  if db.sessions.has(day) {
    fail calls.invalid("There's already a session on that day.", field: "day")
  }

  db.sessions.insert(day, new_revision(edit tx, arrangements))
}

fn new_revision(edit tx: Tx, arrangements: Arrangements) -> Session {
  Session { starts: arrangements.starts, place: arrangements.place, revision: tx.new_id() }
}

// Changes the time and place, and moves the session if `new_day` is another day. Here and in
// `cancel`, `named` has the ids of those whom a dialog has asked the organizer to tell.
export mutation update(
  _: Staff,
  edit db: State,
  edit tx: Tx,
  day: Date,
  change: Edit<Arrangements>,
  new_day: Date? = none,
  named: List<Text>? = none,
) -> Arrangements {
  spec is_move = new_day is not none and new_day != day
  claim if fails { identical(db, old db) }
  claim if succeeds and named is some(ids) { not letters.overlooks_someone(old db, day, ids) }
  claim if succeeds {
    db.sessions.row(new_day else day) is some(session)
      and session.starts == result.starts
      and session.place == result.place
  }

  claim if succeeds and is_move {
    moving.may_move(old db, old tx.now, day, new_day else day)
      and moving.has_moved(old db, db, day, new_day else day)
  }

  // A new time or place alone keeps the answers, and everything else.
  claim if not is_move {
    db.sessions.differs_only_at(old db.sessions, day)
      and identical(db, State { ..old db, sessions: db.sessions })
  }

  saved = find(db, day, tx.now).arrangements
  arrangements = change.over(saved)
  if named is some(ids) { letters.check_all_are_named(db, day, ids) }
  if new_day is some(to) and to != day {
    session = new_revision(edit tx, arrangements)
    moving.move(edit db, edit tx, day, to, session)
  } else if arrangements != saved {
    db.sessions.put(day, new_revision(edit tx, arrangements))
    letters.queue_for_guests(db, edit tx, :changed, day)
  }

  arrangements
}

export mutation cancel(
  _: Staff,
  edit db: State,
  edit tx: Tx,
  day: Date,
  named: List<Text>? = none,
) {
  spec is_vacated = (old db).sessions.row(day) is none
    and any number: Int { (old db).moves.row(number)?.from == day }
  spec overlooks = named is some(ids) and letters.overlooks_someone(old db, day, ids)
  claim succeeds == not ((old db).has_steps_at(day) or is_vacated or overlooks)
  claim if succeeds {
    db.sessions.row(day) is none and db.sessions.differs_only_at(old db.sessions, day)
  }

  claim if succeeds {
    db.invitations.count_under(day) == 0 and db.answers.count_under(day) == 0
  }

  // Every other session keeps its invitations and its answers.
  claim every key: GuestKey {
    key.0 == day
      or (db.invitations.row(key) == (old db).invitations.row(key)
        and db.answers.row(key) == (old db).answers.row(key))
  }

  if db.has_steps_at(day) {
    fail calls.invalid("Steps have been recorded at this session, so it has to stay.")
  }

  // Otherwise a screen that still shows the old day would seem to have called it off.
  if not db.sessions.has(day) and db.moves.all().values().any(move => move.from == day) {
    fail calls.not_found("There's no session on that day.")
  }

  if named is some(ids) { letters.check_all_are_named(db, day, ids) }
  letters.queue_for_guests(db, edit tx, :withdrawn, day)
  remove_day(edit db.invitations, day)
  remove_day(edit db.answers, day)
  db.sessions.remove(day)
}

// After `remove_range`, a proof couldn't tell that `release_seats` sees what has gone.
pub fn remove_day<V: Copy + Owned, By: store.Indexes<GuestKey, V>>(
  edit table: store.Table<GuestKey, V, store.InMemory, By>,
  day: Date,
) {
  claim table.has_same_origin(old table)
  claim every key: GuestKey {
    if key.0 == day {
      table.row(key) is none
    } else {
      identical(table.row(key), (old table).row(key))
    }
  }

  spec original = table
  keys = table.keys_in(:under(day))
  for done, key in keys {
    invariant table.has_same_origin(original)
    invariant every i in 0..done { table.row(keys[i]) is none }
    invariant every other: GuestKey {
      identical(table.row(other), original.row(other))
        or (table.row(other) is none and other.0 == day)
    }

    table.remove(key)
  }
}

export mutation set_time_zone(_: Staff, edit db: State, name: Text) {
  if tzdata.load(name) is none { fail calls.invalid("That time zone isn't known.") }
  db.time_zone = name
}

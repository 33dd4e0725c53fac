// Adding a session, changing it, calling it off and moving it. This is a part so that its mutations
// keep their addresses, which a page that's open during a deploy still calls.
part of sessions

import calls { Edit }
import server/backend { Tx }
import ./day_rows
import ./letters
import ./state { GuestKey, Move }

// A day that has passed is allowed, so that a café can catch up on its paper records.
export mutation add(_: Staff, edit db: State, edit tx: Tx, day: Date, arrangements: Arrangements) {
  if db.sessions.has(day) {
    fail calls.invalid("There's already a session on that day.", field: "day")
  }

  db.sessions.insert(day, new_revision(edit tx, arrangements))
}

fn new_revision(edit tx: Tx, arrangements: Arrangements) -> Session {
  Session { starts: arrangements.starts, place: arrangements.place, revision: tx.new_id() }
}

// Changes the time and place, and moves the session if `new_day` is another day. Here and in
// `cancel`, `named` has the ids of those whom a dialog has asked the organizer to tell.
export mutation update(
  _: Staff,
  edit db: State,
  edit tx: Tx,
  day: Date,
  change: Edit<Arrangements>,
  new_day: Date? = none,
  named: List<Text>? = none,
) -> Arrangements {
  spec is_move = new_day is not none and new_day != day
  claim if fails { identical(db, old db) }
  claim if succeeds and named is some(ids) { not letters.overlooks_someone(old db, day, ids) }
  claim if succeeds {
    db.sessions.row(new_day else day) is some(session)
      and session.starts == result.starts
      and session.place == result.place
  }

  claim if succeeds and is_move {
    may_move(old db, old tx.now, day, new_day else day)
      and has_moved(old db, db, day, new_day else day)
  }

  // A new time or place alone keeps the answers, and everything else.
  claim if not is_move {
    db.sessions.differs_only_at(old db.sessions, day)
      and identical(db, State { ..old db, sessions: db.sessions })
  }

  saved = find(db, day, tx.now).arrangements
  arrangements = change.over(saved)
  if named is some(ids) { letters.check_all_are_named(db, day, ids) }
  if new_day is some(to) and to != day {
    session = new_revision(edit tx, arrangements)
    move(edit db, edit tx, day, to, session)
  } else if arrangements != saved {
    db.sessions.put(day, new_revision(edit tx, arrangements))
    letters.queue_for_guests(db, edit tx, :changed, day)
  }

  arrangements
}

export mutation cancel(
  _: Staff,
  edit db: State,
  edit tx: Tx,
  day: Date,
  named: List<Text>? = none,
) {
  spec is_vacated = (old db).sessions.row(day) is none
    and any number: Int { (old db).moves.row(number)?.from == day }
  spec overlooks = named is some(ids) and letters.overlooks_someone(old db, day, ids)
  claim succeeds == not ((old db).has_steps_at(day) or is_vacated or overlooks)
  claim if succeeds {
    db.sessions.row(day) is none and db.sessions.differs_only_at(old db.sessions, day)
  }

  claim if succeeds {
    db.invitations.count_under(day) == 0 and db.answers.count_under(day) == 0
  }

  // Every other session keeps its invitations and its answers.
  claim every key: GuestKey {
    key.0 == day
      or (db.invitations.row(key) == (old db).invitations.row(key)
        and db.answers.row(key) == (old db).answers.row(key))
  }

  if db.has_steps_at(day) {
    fail calls.invalid("Steps have been recorded at this session, so it has to stay.")
  }

  // Otherwise a screen that still shows the old day would seem to have called it off.
  if not db.sessions.has(day) and db.moves.all().values().any(move => move.from == day) {
    fail calls.not_found("There's no session on that day.")
  }

  if named is some(ids) { letters.check_all_are_named(db, day, ids) }
  letters.queue_for_guests(db, edit tx, :withdrawn, day)
  day_rows.remove(edit db.invitations, day)
  day_rows.remove(edit db.answers, day)
  db.sessions.remove(day)
}

// ## Moving to another day

spec fn may_move(db: State, now: Moment, from: Date, to: Date) -> Bool {
  is_upcoming(db, now, from)
    and not db.has_steps_at(from)
    and to >= db.today(now)
    and db.sessions.row(to) is none
}

// Whether the session is now on `to`, with the invitations and seats that it had and no answers.
// Its old day is empty, and the other days and the rest of the book are as they were.
spec fn has_moved(was: State, now: State, from: Date, to: Date) -> Bool {
  same_sessions = every day: Date {
    day == from or day == to or now.sessions.row(day) == was.sessions.row(day)
  }

  moved_guests = every key: GuestKey {
    if key.0 == from {
      now.invitations.row(key) is none
        and now.seats.row(key) is none
        and now.answers.row(key) is none
    } else if key.0 == to {
      now.invitations.row(key) == was.invitations.row((from, key.1))
        and now.seats.row(key) == was.seats.row((from, key.1))
        and now.answers.row(key) is none
    } else {
      now.invitations.row(key) == was.invitations.row(key)
        and now.seats.row(key) == was.seats.row(key)
        and now.answers.row(key) == was.answers.row(key)
    }
  }

  now.sessions.row(from) is none
    and now.sessions.row(to) is not none
    and same_sessions
    and moved_guests
    and identical(now, State {
      ..was,
      sessions: now.sessions,
      moves: now.moves,
      invitations: now.invitations,
      answers: now.answers,
      seats: now.seats,
    })
}

// Puts `session` on the day `to`, in place of the one on `from`, with its invitations and seats.
fn move(edit db: State, edit tx: Tx, from: Date, to: Date, session: Session) {
  proved require db.sessions.row(from) is not none
  claim succeeds == may_move(old db, old tx.now, from, to)
  claim if succeeds {
    has_moved(old db, db, from, to) and db.sessions.row(to) == session
  } else {
    identical(db, old db) and identical(tx, old tx)
  }

  // `has_moved` says this row by row. But `kept_guests` in rules.stet counts the old day's rows,
  // and its proof doesn't find the way from one to the other.
  claim if succeeds {
    db.invitations.count_under(from) == 0 and db.answers.count_under(from) == 0
  }

  // So `release_seats` finds nothing wrong with them.
  claim if (old db).has_sound_seats() { db.has_sound_seats() }

  if move_refusal(db, db.today(tx.now), from, to) is some(reason) {
    fail calls.invalid(reason, field: "new_day")
  }

  if not has_clear_way(db, from, to) { panic("a free day is empty, and suits every guest") }

  spec before = db

  // The letters go first, so that they take this move's number and follow it.
  letters.queue_for_guests(db, edit tx, :moved, from)
  db.moves.insert(db.next_move(), Move { from, to })
  db.sessions.remove(from)
  db.sessions.insert(to, session)
  day_rows.move(edit db.invitations, from, to)
  day_rows.move(edit db.seats, from, to)
  day_rows.remove(edit db.answers, from)
  proof state.seats_move_together(before, db, from, to)
}

fn move_refusal(db: State, today: Date, from: Date, to: Date) -> Text? {
  if from < today { return "That session is over, so it can't be moved." }
  if db.has_steps_at(from) {
    return "Steps have been recorded at this session, so it has to stay on its day."
  }

  if to < today { return "Choose today or a later day." }
  if db.sessions.has(to) { return "There's already a session on that day." }
  none
}

// This is true of any book that the server has kept, but a proof starts from any rows at all.
// Nobody who is seated can have finished their skill between the two days, since a step at a later
// session ends this one's seats.
fn has_clear_way(db: State, from: Date, to: Date) -> Bool {
  claim if result {
    every key: GuestKey {
      key.0 != to
        or (db.invitations.row(key) is none
          and db.answers.row(key) is none
          and db.seats.row(key) is none)
    }
  }

  claim if result {
    every key: GuestKey {
      if key.0 == from and db.seats.row(key) is not none { could_sit_on(db, key, to) }
    }
  }

  claim if result {
    every id: Text {
      db.invitations.row((from, id)) is none or db.people.row(id) is not none
    }
  }

  db.invitations.count_under(to) == 0
    and db.answers.count_under(to) == 0
    and db.seats.count_under(to) == 0
    and db.invitations.keys_in(:under(from)).all(key => db.people.has(key.1))
    and db.seats.keys_in(:under(from)).all(key => could_sit_on(db, key, to))
}

fn could_sit_on(db: State, key: GuestKey, day: Date) -> Bool {
  db.invitations.get(key) is some(invitation)
    and db.will_practice(day, (key.1, invitation.skill_id))
}

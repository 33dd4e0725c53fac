// Moving a session to another day.
import calls
import time { Date }
import server/backend { Tx }
import server/store
import ./letters
import ./sessions
import ./state { GuestKey, Move, Session, State }

pub spec fn may_move(db: State, now: Moment, from: Date, to: Date) -> Bool {
  sessions.is_upcoming(db, now, from)
    and not db.has_steps_at(from)
    and to >= db.today(now)
    and db.sessions.row(to) is none
}

// Whether the session is now on `to`, with the invitations and seats that it had and no answers.
// Its old day is empty, and the other days and the rest of the book are as they were.
pub spec fn has_moved(was: State, now: State, from: Date, to: Date) -> Bool {
  same_sessions = every day: Date {
    day == from or day == to or now.sessions.row(day) == was.sessions.row(day)
  }

  moved_guests = every key: GuestKey {
    if key.0 == from {
      now.invitations.row(key) is none
        and now.seats.row(key) is none
        and now.answers.row(key) is none
    } else if key.0 == to {
      now.invitations.row(key) == was.invitations.row((from, key.1))
        and now.seats.row(key) == was.seats.row((from, key.1))
        and now.answers.row(key) is none
    } else {
      now.invitations.row(key) == was.invitations.row(key)
        and now.seats.row(key) == was.seats.row(key)
        and now.answers.row(key) == was.answers.row(key)
    }
  }

  now.sessions.row(from) is none
    and now.sessions.row(to) is not none
    and same_sessions
    and moved_guests
    and identical(now, State {
      ..was,
      sessions: now.sessions,
      moves: now.moves,
      invitations: now.invitations,
      answers: now.answers,
      seats: now.seats,
    })
}

// Puts `session` on the day `to`, in place of the one on `from`, with its invitations and seats.
pub fn move(edit db: State, edit tx: Tx, from: Date, to: Date, session: Session) {
  proved require db.sessions.row(from) is not none
  claim succeeds == may_move(old db, old tx.now, from, to)
  claim if succeeds {
    has_moved(old db, db, from, to) and db.sessions.row(to) == session
  } else {
    identical(db, old db) and identical(tx, old tx)
  }

  claim if succeeds {
    db.invitations.count_under(from) == 0 and db.answers.count_under(from) == 0
  }

  // So `release_seats` finds nothing wrong with them.
  claim if (old db).has_sound_seats() { db.has_sound_seats() }

  if refusal(db, db.today(tx.now), from, to) is some(reason) {
    fail calls.invalid(reason, field: "new_day")
  }

  if not has_clear_way(db, from, to) { panic("a free day is empty, and suits every guest") }

  spec before = db
  letters.queue_for_guests(db, edit tx, :moved, from)
  db.moves.insert(db.next_move(), Move { from, to })
  db.sessions.remove(from)
  db.sessions.insert(to, session)
  move_rows(edit db.invitations, from, to)
  move_rows(edit db.seats, from, to)
  sessions.remove_day(edit db.answers, from)
  proof state.seats_move_together(before, db, from, to)
}

fn refusal(db: State, today: Date, from: Date, to: Date) -> Text? {
  if from < today { return "That session is over, so it can't be moved." }
  if db.has_steps_at(from) {
    return "Steps have been recorded at this session, so it has to stay on its day."
  }

  if to < today { return "Choose today or a later day." }
  if db.sessions.has(to) { return "There's already a session on that day." }
  none
}

// This is true of any book that the server has kept, but a proof starts from any rows at all.
// Nobody who is seated can have finished their skill between the two days, since a step at a later
// session ends this one's seats.
fn has_clear_way(db: State, from: Date, to: Date) -> Bool {
  claim if result {
    every key: GuestKey {
      key.0 != to
        or (db.invitations.row(key) is none
          and db.answers.row(key) is none
          and db.seats.row(key) is none)
    }
  }

  claim if result {
    every key: GuestKey {
      if key.0 == from and db.seats.row(key) is not none { could_sit_on(db, key, to) }
    }
  }

  claim if result {
    every id: Text {
      db.invitations.row((from, id)) is none or db.people.row(id) is not none
    }
  }

  db.invitations.count_under(to) == 0
    and db.answers.count_under(to) == 0
    and db.seats.count_under(to) == 0
    and db.invitations.keys_in(:under(from)).all(key => db.people.has(key.1))
    and db.seats.keys_in(:under(from)).all(key => could_sit_on(db, key, to))
}

fn could_sit_on(db: State, key: GuestKey, day: Date) -> Bool {
  db.invitations.get(key) is some(invitation)
    and db.will_practice(day, (key.1, invitation.skill_id))
}

fn move_rows<V: Copy + Owned, By: store.Indexes<GuestKey, V>>(
  edit table: store.Table<GuestKey, V, store.InMemory, By>,
  from: Date,
  to: Date,
) {
  proved require from != to and every id: Text { table.row((to, id)) is none }
  claim table.has_same_origin(old table)
  claim every key: GuestKey {
    if key.0 == from {
      table.row(key) is none
    } else {
      identical(table.row(key), (old table).row(if key.0 == to { (from, key.1) } else { key }))
    }
  }

  spec original = table
  keys = table.keys_in(:under(from))
  for done, key in keys {
    invariant table.has_same_origin(original)
    invariant every i in 0..done { table.row((to, keys[i].1)) is not none }
    invariant every other: GuestKey {
      if other.0 != to {
        identical(table.row(other), original.row(other))
      } else {
        table.row(other) is none or identical(table.row(other), original.row((from, other.1)))
      }
    }

    row = table.get((from, key.1)) else panic("the table has just listed it")
    table.put((to, key.1), row)
  }

  sessions.remove_day(edit table, from)
}

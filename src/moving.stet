// Moving a session to another day.
import calls
import time { Date }
import server/backend { Tx }
import server/store
import ./letters
import ./sessions
import ./state { Move, Session, State }

// Puts `session` on the day `to`, in place of the one on `from`, with its invitations and seats.
pub fn move(edit db: State, edit tx: Tx, from: Date, to: Date, session: Session) {
  if refusal(db, db.today(tx.now), from, to) is some(reason) {
    fail calls.invalid(reason, field: "new_day")
  }

  letters.queue_for_guests(db, edit tx, :moved, from)
  db.moves.insert(db.moves.size(), Move { from, to })
  db.sessions.remove(from)
  db.sessions.insert(to, session)
  move_rows(edit db.invitations, from, to)
  move_rows(edit db.seats, from, to)
  sessions.remove_day(edit db.answers, from)
}

fn refusal(db: State, today: Date, from: Date, to: Date) -> Text? {
  if from < today { return "That session is over, so it can't be moved." }
  if db.has_steps_at(from) {
    return "Steps have been recorded at this session, so it has to stay on its day."
  }

  if to < today { return "Choose today or a later day." }
  if db.sessions.has(to) { return "There's already a session on that day." }
  none
}

fn move_rows<V: Copy + Owned, By: store.Indexes<(Date, Text), V>>(
  edit table: store.Table<(Date, Text), V, store.InMemory, By>,
  from: Date,
  to: Date,
) {
  for (key, row) in table.all().under(from).to_list() {
    table.remove(key)
    table.put((to, key.1), row)
  }
}

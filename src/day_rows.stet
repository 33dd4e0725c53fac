// Removing or moving one session's rows, in any table that's keyed by a session and a person.
import time { Date }
import server/store
import ./state { GuestKey }

// After `remove_range`, a proof couldn't tell that `release_seats` sees what has gone.
pub fn remove<V: Copy + Owned, By: store.Indexes<GuestKey, V>>(
  edit table: store.Table<GuestKey, V, store.InMemory, By>,
  day: Date,
) {
  claim table.has_same_origin(old table)
  claim every key: GuestKey {
    if key.0 == day {
      table.row(key) is none
    } else {
      identical(table.row(key), (old table).row(key))
    }
  }

  spec original = table
  keys = table.keys_in(:under(day))
  for done, key in keys {
    invariant table.has_same_origin(original)
    invariant every i in 0..done { table.row(keys[i]) is none }
    invariant every other: GuestKey {
      identical(table.row(other), original.row(other))
        or (table.row(other) is none and other.0 == day)
    }

    table.remove(key)
  }
}

// Puts one day's rows under another day, which has none.
pub fn move<V: Copy + Owned, By: store.Indexes<GuestKey, V>>(
  edit table: store.Table<GuestKey, V, store.InMemory, By>,
  from: Date,
  to: Date,
) {
  proved require from != to and every id: Text { table.row((to, id)) is none }
  claim table.has_same_origin(old table)
  claim every key: GuestKey {
    if key.0 == from {
      table.row(key) is none
    } else {
      identical(table.row(key), (old table).row(if key.0 == to { (from, key.1) } else { key }))
    }
  }

  spec original = table
  keys = table.keys_in(:under(from))
  for done, key in keys {
    invariant table.has_same_origin(original)
    invariant every i in 0..done { table.row((to, keys[i].1)) is not none }
    invariant every other: GuestKey {
      if other.0 != to {
        identical(table.row(other), original.row(other))
      } else {
        table.row(other) is none or identical(table.row(other), original.row((from, other.1)))
      }
    }

    row = table.get((from, key.1)) else panic("the table has just listed it")
    table.put((to, key.1), row)
  }

  remove(edit table, from)
}

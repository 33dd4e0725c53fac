// Taking someone out of the book altogether, as when they ask to be forgotten.
import calls { Seen }
import server/backend { Staff, Tx, User }
import server/members
import ./access
import ./access { Viewer }
import ./state { database, GuestKey, State }

// What an organizer is told will be lost.
pub data Erasure { id: Text, name: Text, step_count: Int }

fn Erasure.new(db: State, viewer: Viewer, id: Str) -> Erasure {
  step_count = access.entries_of(db, viewer, id).sum(entry => entry.training.steps.size)
  Erasure { id, name: access.person(db, viewer, id).name, step_count }
}

// This is none if they can't be erased.
export query preview(staff: Staff, db: State, id: Text) -> Erasure? {
  viewer = access.viewer_for(db, User.of_staff(staff))
  if not db.people.has(id) or access.erasure_refusal(db, viewer, id) is not none { return none }
  Erasure(db, viewer, id)
}

// Whether everyone else's rows are as they were.
spec fn spares_all_but(was: State, now: State, erased: Str) -> Bool {
  same_pages = every id: Text {
    id == erased
      or (now.people.row(id) == was.people.row(id)
        and identical(now.contacts.row(id), was.contacts.row(id)))
  }

  same_sign_ins = every id: Text {
    was.accounts.row(id) == erased or now.accounts.row(id) == was.accounts.row(id)
  }

  same_trainings = every key: state.TrainingKey {
    key.0 == erased or now.trainings.row(key) == was.trainings.row(key)
  }

  same_plans = every key: GuestKey {
    key.1 == erased
      or (now.invitations.row(key) == was.invitations.row(key)
        and now.answers.row(key) == was.answers.row(key))
  }

  same_pages and same_sign_ins and same_trainings and same_plans
}

export mutation erase(staff: Staff, edit db: State, edit tx: Tx, seen: Seen<Erasure>) {
  // In a sound book, nothing else of theirs can be left once their page has gone.
  claim if succeeds { db.people.row(seen.value.id) is none }
  claim if succeeds and (old db).is_sound() { db.is_sound() }

  claim if succeeds { spares_all_but(old db, db, seen.value.id) }

  (viewer, id) = (access.author_of(db, tx), seen.value.id)
  seen.check_unchanged(Erasure(db, viewer, id))
  if access.erasure_refusal(db, viewer, id) is some(reason) { fail calls.forbidden(reason) }

  if db.account_of(id) is some(account_id) {
    members.remove_account(edit tx, account_id, members.as_staff(staff), database)
    db.accounts.remove(account_id)
  }

  remove_from_sessions(edit db, id)
  _ = db.trainings.remove_range(:under(id))
  db.contacts.remove(id)
  db.people.remove(id)
}

fn remove_from_sessions(edit db: State, person_id: Str) {
  spec original = db
  days = db.sessions.all().keys()
  for done, day in days {
    invariant every i in 0..done {
      db.invitations.row((days[i], person_id)) is none
        and db.answers.row((days[i], person_id)) is none
    }

    invariant every key: GuestKey {
      db.invitations.row(key) == original.invitations.row(key)
        or (db.invitations.row(key) is none and key.1 == person_id)
    }

    invariant every key: GuestKey {
      db.answers.row(key) == original.answers.row(key)
        or (db.answers.row(key) is none and key.1 == person_id)
    }

    db.invitations.remove((day, person_id))
    db.answers.remove((day, person_id))
  }
}

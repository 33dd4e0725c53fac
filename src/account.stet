// Signing in, and a user's own account.
import server/backend { Password, Session, User }
import ./access { Standing }
import ./state { database, State }

// `id` is that of their page in the book.
pub data Me { id: Text, name: Text, standing: Standing }

export query me(user: User, db: State) -> Me {
  viewer = access.viewer_for(db, user)
  id = viewer.person_id
  Me { id, name: access.person(db, viewer, id).name, standing: viewer.standing }
}

export mutation sign_in(edit session: Session, email: Text, password: Password) by anyone {
  safe to repeat

  backend.sign_in(edit session, email, password, database)
}

export mutation change_password(
  edit session: Session,
  user: User,
  old_password: Password,
  new_password: Password,
) {
  backend.change_password(edit session, user, old_password, new_password, database, (_, _) => {})
}

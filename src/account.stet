// Signing in, and a user's own account.
import calls { Edit }
import server/backend { Password, Session, User }
import ./access
import ./roles { Role }
import ./roll { Details }
import ./state { database, State }

pub data Me { id: Text, details: Details, role: Role }

export query me(user: User, db: State) -> Me {
  viewer = access.viewer(db, user)
  person = access.person_to_change(db, viewer, viewer.id)
  details = roll.details_of(db, viewer, viewer.id, person)
  Me { id: viewer.id, details, role: roles.with_rank(user.role) }
}

export mutation update(user: User, edit db: State, change: Edit<Details>) -> Details {
  viewer = access.viewer(db, user)
  roll.update(edit db, viewer, viewer.id, change)
}

export mutation sign_in(edit session: Session, email: Text, password: Password) by anyone {
  safe to repeat

  backend.sign_in(edit session, email, password, database)
}

export mutation change_password(
  edit session: Session,
  user: User,
  old_password: Password,
  new_password: Password,
) {
  backend.change_password(edit session, user, old_password, new_password, database, (_, _) => {})
}

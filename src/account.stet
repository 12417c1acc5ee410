// Signing in, and a person's own account.
import server/backend { Password, Session, User }
import server/backend_password_reset
import ../share/roles { Role }
import ../share/words { tidy_name }
import ./access
import ./state { database, State }

pub data Me { name: Text, role: Role }

export query me(user: User, db: State) -> Me {
  viewer = access.viewer_for(db, user)
  Me { name: access.name_of(db, viewer, user.id), role: viewer.role }
}

// On a new server, the sign-in form explains how to add the first parent.
export query is_home_empty(_user: User?) -> Bool by anyone {
  database.members().list(limit: 1).items.is_empty()
}

export mutation sign_in(edit session: Session, name: Text, password: Password) by anyone {
  safe to repeat

  backend.sign_in(edit session, tidy_name(name), password, database)
}

// `code` comes from a link that a parent has handed over. It works once.
export mutation choose_password(edit session: Session, code: Text, password: Password) by anyone {
  backend_password_reset.finish(session, code, password, database, (_, _) => {})
}

export mutation change_password(
  edit session: Session,
  user: User,
  old_password: Password,
  new_password: Password,
) {
  backend.change_password(edit session, user, old_password, new_password, database, (_, _) => {})
}

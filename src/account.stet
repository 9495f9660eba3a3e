// Signing in, and a user's own account.
import server/backend { Password, Session, User }
import ./state { database, State }

pub data Me { id: Text, name: Text, is_registrar: Bool, is_on_roster: Bool }

export query me(user: User, db: State) -> Me {
  profile = db.colleague(user.id).profile
  Me {
    id: user.id,
    name: profile.name,
    is_registrar: state.is_registrar(user),
    is_on_roster: profile.is_on_roster,
  }
}

export mutation sign_in(edit session: Session, email: Text, password: Password) by anyone {
  safe to repeat

  backend.sign_in(edit session, email, password, database)
}

export mutation change_password(
  edit session: Session,
  user: User,
  old_password: Password,
  new_password: Password,
) {
  backend.change_password(edit session, user, old_password, new_password, database, (_, _) => {})
}

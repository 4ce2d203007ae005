// Signing in, and a user's own account. Nobody joins by themselves, since the book says who in the
// village is ill.
import server/backend { Password, Session, User }
import ./book { UserName }
import ./roles
import ./state { database, State }

pub data Me { id: Text, name: UserName, is_coordinator: Bool }

pub fn name_of(db: State, user_id: Str) -> Text { db.names.get(user_id) else "" }

fn own_name(db: State, user: User) -> UserName {
  db.names.get(user.id) else panic("an account is given a name when it's made")
}

export query me(user: User, db: State) -> Me {
  Me { id: user.id, name: own_name(db, user), is_coordinator: roles.is_coordinator(user.role) }
}

export mutation sign_in(edit session: Session, email: Text, password: Password) by anyone {
  safe to repeat

  backend.sign_in(edit session, email, password, database)
}

export mutation change_password(
  edit session: Session,
  user: User,
  old_password: Password,
  new_password: Password,
) {
  backend.change_password(edit session, user, old_password, new_password, database, (_, _) => {})
}

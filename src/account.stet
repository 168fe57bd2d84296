// Signing in, and a user's own account.
import calls { Edit }
import server/backend { Password, Session, User }
import ./records { Name }
import ./roles { Role }
import ./state { database, State }

pub data Me { name: Text, role: Role }

pub fn name_of(db: State, user_id: Str) -> Text { db.names.get(user_id) else "" }

// Gives none to a visitor.
export query me(user: User?, db: State) -> Me? by anyone {
  user.map(known => Me { name: name_of(db, known.id), role: roles.with_rank(known.role) })
}

export query my_name(user: User, db: State) -> Name {
  db.names.get(user.id) else panic("every account is added with a name")
}

export mutation rename(user: User, edit db: State, name: Edit<Name>) -> Name {
  new_name = name.over(my_name(user, db))
  if db.is_anothers_name(new_name, user.id) {
    fail calls.invalid(
      "Someone else on the council has that name. Add something to tell you apart."
    )
  }

  db.names.put(user.id, new_name)
  new_name
}

export mutation sign_in(edit session: Session, email: Text, password: Password) by anyone {
  safe to repeat

  backend.sign_in(edit session, email, password, database)
}

export mutation change_password(
  edit session: Session,
  user: User,
  old_password: Password,
  new_password: Password,
) {
  backend.change_password(edit session, user, old_password, new_password, database, (_, _) => {})
}

// Signing in, and a user's own name and password.
import calls { Edit }
import server/backend { Password, Session, User }
import ../share/ranks { Rank }
import ./access
import ./state { database, State }

pub type UserName = state.UserName

pub fn name_of(db: State, user_id: Str) -> UserName { db.names.get(user_id) else "Former member" }
pub fn rank_of(db: State, user_id: Str) -> Rank { db.ranks.get(user_id) else :firefighter }

export query my_name(user: User, db: State) -> UserName { name_of(db, user.id) }

export mutation rename(user: User, edit db: State, name: Edit<UserName>) -> UserName {
  new_name = name.over(name_of(db, user.id))
  db.names.put(user.id, new_name)
  new_name
}

export query is_facilitator(user: User) -> Bool { access.is_facilitator(user) }
export query is_admin(user: User) -> Bool { access.is_admin(user) }

// Every member may read the brigade's timelines, so an admin has to invite each of them. This is
// only here to say so. It keeps its parameters, so that its callers get the answers that they did.
export mutation join(
  edit _: Session,
  name: UserName,
  email: Text,
  password: Password,
  code: Text?,
) by anyone {
  _ = (name, email, password, code)
  fail calls.forbidden("You need an invitation to join.")
}

export mutation sign_in(edit session: Session, email: Text, password: Password) by anyone {
  safe to repeat

  backend.sign_in(edit session, email, password, database)
}

export mutation change_password(
  edit session: Session,
  user: User,
  old_password: Password,
  new_password: Password,
) {
  backend.change_password(edit session, user, old_password, new_password, database, (_, _) => {})
}

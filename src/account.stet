// Signing in, and a user's own account. People get one by an invitation, in people.stet.
import calls { Edit }
import server/backend { Password, Session, User }
import ./access
import ./roles
import ./roles { Role }
import ./spelling
import ./state { chairmaker_name, database, State }

pub type UserName = state.UserName

pub fn name_of(db: State, user_id: Str) -> Text { db.names.get(user_id) else "" }

pub data Me { name: UserName, is_chairmaker: Bool }

fn own_name(db: State, user: User) -> UserName {
  db.names.get(user.id) else panic("every account is given a name")
}

export query me(user: User, db: State) -> Me {
  Me { name: own_name(db, user), is_chairmaker: access.is_chairmaker(user) }
}

// A form only puts a refusal beside a field that's part of a record.
pub data Profile { name: UserName }

export mutation rename(user: User, edit db: State, typed: Edit<Profile>) -> Profile {
  profile = typed.over(Profile { name: own_name(db, user) })
  set_name(edit db, user.id, roles.with_rank(user.role), profile.name)
  profile
}

// Screens show only names, so these have to tell people apart. One that's already shared can be
// kept as it is, as when an invitation is sent again.
pub fn set_name(edit db: State, user_id: Str, role: Role, name: UserName) {
  spec is_reserved = role is :student and spelling.is_same_ignoring_case(name, "Chairmaker")
  spec is_kept = (old db).names.row(user_id) == name
  claim succeeds == (not is_reserved and (is_kept or not (old db).is_name_taken(name, user_id)))
  claim if succeeds {
    db.names.row(user_id) == name and db.names.differs_only_at(old db.names, user_id)
  }

  if role is not :chairmaker and spelling.is_same_ignoring_case(name, chairmaker_name) {
    fail calls.invalid("A student can't be called {chairmaker_name}.", field: "name")
  }

  if db.names.get(user_id) == name { return }
  if db.is_name_taken(name, user_id) {
    fail calls.invalid("Someone else already has that name.", field: "name")
  }

  db.names.put(user_id, name)
}

export mutation sign_in(edit session: Session, email: Text, password: Password) by anyone {
  safe to repeat

  backend.sign_in(edit session, email, password, database)
}

export mutation change_password(
  edit session: Session,
  user: User,
  old_password: Password,
  new_password: Password,
) {
  backend.change_password(edit session, user, old_password, new_password, database, (_, _) => {})
}

// Signing in, and a user's own account. Nobody joins by themselves: people.stet invites them.
import calls { Edit }
import server/backend { Password, Session, Tx, User }
import ../share/names
import ./access { Duty }
import ./roles { Role }
import ./state { database, State }

pub type UserName = state.UserName

pub fn name_of(db: State, user_id: Str) -> UserName { db.names.get(user_id) else "Someone" }

// Someone may keep the name that they have, even if an earlier release let another share it.
pub fn set_name(edit db: State, user_id: Str, name: UserName) {
  claim succeeds
    == ((old db).names.row(user_id) == name
      or not (names.is_blank(name) or names.has_override(name) or is_taken(old db, user_id, name)))
  claim if succeeds {
    db.names.row(user_id) == name and db.names.differs_only_at((old db).names, user_id)
  }

  if db.names.get(user_id) == name { return }
  if names.is_blank(name) { fail calls.invalid("Enter a name of up to 100 characters.") }
  if names.has_override(name) { fail calls.invalid(names.override_refusal) }
  if is_taken(db, user_id, name) { fail calls.invalid("Someone else has that name.") }
  db.names.put(user_id, name)
}

// Whether anyone but this user has the name. Invited and disabled people count.
pub fn is_taken(db: State, user_id: Str, name: Str) -> Bool {
  claim result == any other_id: Text {
    other_id != user_id
      and db.names.row(other_id) is some(other)
      and names.key(other) == names.key(name)
  }

  key = names.key(name)
  db.names.all()
    .to_list()
    .any(((other_id, other)) => other_id != user_id and names.key(other) == key)
}

// The page offers only what's in `duties`, and never tests the role itself.
pub data Me { id: Text, name: UserName, role: Role, duties: List<Duty> }

export query me(user: User, db: State) -> Me {
  Me {
    id: user.id,
    name: name_of(db, user.id),
    role: roles.with_rank(user.role),
    duties: Duty.all.filter(duty => access.may(user.role, duty)),
  }
}

export mutation rename(edit db: State, edit tx: Tx, change: Edit<UserName>) -> UserName {
  name = change.over(name_of(db, tx.user_id))
  set_name(edit db, tx.user_id, name)
  name
}

export mutation sign_in(edit session: Session, email: Text, password: Password) by anyone {
  safe to repeat

  backend.sign_in(edit session, email, password, database)
}

export mutation change_password(
  edit session: Session,
  user: User,
  old_password: Password,
  new_password: Password,
) {
  backend.change_password(edit session, user, old_password, new_password, database, (_, _) => {})
}

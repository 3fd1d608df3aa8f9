// Signing in, and a user's own account. Everyone gets theirs by invitation, in invitations.stet.
import calls { Edit }
import server/backend { Password, Session, User }
import ../share/brief { Paragraph }
import ./access
import ./roles { Role }
import ./state { database, Person, State }

pub type UserName = state.UserName

pub fn name_of(db: State, user_id: Str) -> Text { db.people.get(user_id)?.name else "" }

export query my_name(user: User, db: State) -> Text { name_of(db, user.id) }

export query my_email(user: User) -> Text { access.own_email(database.members(), user) }

// What the user says of themselves to those they're suggested to.
pub data Profile { name: UserName, about: Paragraph }

export query my_profile(user: User, db: State) -> Profile {
  Person { name, about, .. } = access.own_person(db, user)
  Profile { name, about }
}

export mutation edit_profile(user: User, edit db: State, change: Edit<Profile>) -> Profile {
  saved = access.own_person(db, user)
  edited = change.over(Profile { name: saved.name, about: saved.about })
  db.people.put(user.id, Person { ..saved, name: edited.name, about: edited.about })
  edited
}

export query is_director(user: User) -> Bool { user.role >= Role.director.rank() }
export query is_admin(user: User) -> Bool { user.role >= Role.admin.rank() }

export mutation sign_in(edit session: Session, email: Text, password: Password) by anyone {
  safe to repeat

  backend.sign_in(edit session, email, password, database)
}

export mutation change_password(
  edit session: Session,
  user: User,
  old_password: Password,
  new_password: Password,
) {
  backend.change_password(edit session, user, old_password, new_password, database, (_, _) => {})
}

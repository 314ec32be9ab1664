// Signing in, and a user's own account.
import server/backend { Password, Session, User }
import ./person { PersonId }
import ./roles
import ./state { database, State }

// `place` is none for an organizer who hasn't yet said who they are in the tree.
pub data Me { place: PersonId?, name: Text, is_organizer: Bool }

export query me(user: User, db: State) -> Me {
  place = db.places.get(user.id)
  person = if place is some(id) { db.people.get(id) } else { none }
  Me {
    place,
    name: person?.name else "Organizer",
    is_organizer: roles.with_rank(user.role) is :organizer,
  }
}

export mutation sign_in(edit session: Session, email: Text, password: Password) by anyone {
  safe to repeat

  backend.sign_in(edit session, email, password, database)
}

export mutation change_password(
  edit session: Session,
  user: User,
  old_password: Password,
  new_password: Password,
) {
  backend.change_password(edit session, user, old_password, new_password, database, (_, _) => {})
}

// The family tree, as the page reads it.
import server/backend { User }
import ./access
import ./person { PersonId }
import ./state { State }

pub data Relative { key id: PersonId, name: Text, home: Text, is_late: Bool }

export query everyone(user: User, db: State) -> List<Relative> {
  access.people(db, user).map((id, person) => Relative {
    id,
    name: person.name,
    home: person.home,
    is_late: person.is_late,
  })
}

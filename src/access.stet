// Who may see and do what. Queries and mutations get their rows from these functions, and don't
// test the user themselves.
import server/backend { User }
import ./person { Person, PersonId }
import ./state { State }

// Everyone who is signed in may see the whole tree.
pub fn people(db: State, _user: User) -> Map<PersonId, Person> { db.people.all().to_map() }

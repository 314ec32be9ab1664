// Who may see and do what. Queries and mutations get their rows from these functions, and don't
// test the user themselves. Those that are only for organizers take `Staff`.
import server/backend { User }
import ./kinship { Kinship }
import ./state { State }

// Everyone who is signed in may see the whole tree.
pub fn family(db: State, user: User) -> Kinship {
  Kinship(db.family_tree(), db.places.get(user.id))
}

// The refusals for someone who has passed on. They differ in what they do about someone who has
// been removed from the tree, which person.Life explains.
import calls
import ./person { PersonId }
import ./recording { recorded }
import ./state { State }

// Someone who has been removed gets through this.
pub fn check_is_not_late(db: State, id: PersonId) {
  if db.life_of(id) is :late { fail calls.invalid("{recorded(db, id).name} has passed on.") }
}

// For someone who is to act, or be given a part. One who has been removed is "not found".
pub fn check_is_living(db: State, id: PersonId) {
  _ = recorded(db, id)
  check_is_not_late(db, id)
}

// For an elder who is to hear. One who has been removed is refused just as a late one is.
pub fn check_can_be_told(db: State, elder: PersonId) {
  if db.life_of(elder) != :living {
    fail calls.invalid("{db.family_tree().person(elder).name} can no longer be told.")
  }
}

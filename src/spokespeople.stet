// Who can be named as an elder's spokesperson, whether in a new post or later.
import calls
import ./passing_on { check_can_be_told, check_is_living }
import ./person { PersonId }
import ./recording { recorded }
import ./state { State }

pub spec fn can_speak_for(db: State, id: PersonId, elder: PersonId) -> Bool {
  id != elder
    and db.people.row(elder)?.is_late == false
    and db.people.row(id)?.is_late == false
    and db.account_of(id) is not none
}

pub fn check_can_speak_for(db: State, id: PersonId, elder: PersonId) {
  claim succeeds == can_speak_for(db, id, elder)

  check_can_be_told(db, elder)
  check_is_living(db, id)
  if id == elder {
    fail calls.invalid("{recorded(db, id).name} can't be their own spokesperson.")
  }

  if db.account_of(id) is none {
    fail calls.invalid("{recorded(db, id).name} has no account, so can't be a spokesperson.")
  }
}

// Someone whom a post is for, with what might keep them from reading it.
import ./kinship { Kinship, Relative }
import ./person { PersonId }
import ./state { State }

// Someone with no account can be addressed, and finds the news waiting when they join.
pub data Addressee { relative: Relative, has_account: Bool, is_living: Bool }

pub fn Addressee.new(db: State, kin: Kinship, id: PersonId) -> Addressee {
  Addressee {
    relative: kin.relative(id),
    has_account: db.account_of(id) is not none,
    is_living: db.life_of(id) is :living,
  }
}

// The family tree, as it looks to the person who's reading it.
import server/backend { User }
import ./access
import ./kinship { Relative }
import ./person { PersonId }
import ./recording { Details, recorded }
import ./state { State }

pub data Listed {
  key id: PersonId,
  name: Text,
  distinct_name: Text,
  relation: Text,
  home: Text,
  is_late: Bool,
  has_account: Bool,
  parents: List<PersonId>,
  spouses: List<PersonId>,
  children: List<PersonId>,
}

export query everyone(user: User, db: State) -> List<Listed> {
  kin = access.family(db, user)
  kin.tree.people.map((id, person) => {
    relative = kin.relative(id)
    Listed {
      id,
      name: person.name,
      distinct_name: relative.distinct_name,
      relation: relative.relation,
      home: person.home,
      is_late: person.is_late,
      has_account: db.account_of(id) is not none,
      parents: kin.tree.next_to(id, :parent),
      spouses: kin.tree.next_to(id, :spouse),
      children: kin.tree.next_to(id, :child),
    }
  })
}

// `chain` leads from the reader to this person.
pub data Profile {
  details: Details,
  distinct_name: Text,
  chain: List<Relative>,
  parents: List<Relative>,
  spouses: List<Relative>,
  children: List<Relative>,
}

export query profile(user: User, db: State, id: PersonId) -> Profile {
  kin = access.family(db, user)
  Profile {
    details: Details(recorded(db, id)),
    distinct_name: kin.relative(id).distinct_name,
    chain: kin.chain_to(id),
    parents: kin.relatives(kin.tree.next_to(id, :parent)),
    spouses: kin.relatives(kin.tree.next_to(id, :spouse)),
    children: kin.relatives(kin.tree.next_to(id, :child)),
  }
}

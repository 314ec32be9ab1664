// The whole family as one plain value, for the code that works out relationships and audiences.
import unicode
import ./paths { Link, Step }
import ./person { Life, Person, PersonId }

// Each recorded tie is two links, one in each direction.
pub data Tree { people: Map<PersonId, Person>, links: List<Link> }

// Each pair in `parentage` is a parent and then their child.
pub fn Tree.new(
  take people: Map<PersonId, Person>,
  parentage: [(PersonId, PersonId)],
  marriages: [(PersonId, PersonId)],
) -> Tree {
  claim identical(result.people, old people)
  claim every link: Link {
    result.links.has(link) == match link.step {
      :child => parentage.has((link.from, link.to))
      :parent => parentage.has((link.to, link.from))
      :spouse => marriages.has((link.from, link.to)) or marriages.has((link.to, link.from))
    }
  }

  var links = List<Link>()
  for (parent, child) in parentage {
    links.push(Link { from: parent, step: :child, to: child })
    links.push(Link { from: child, step: :parent, to: parent })
  }

  for (one, other) in marriages {
    links.push(Link { from: one, step: :spouse, to: other })
    links.push(Link { from: other, step: :spouse, to: one })
  }

  Tree { people, links }
}

// Posts and replies can outlast the people that they name.
pub fn Tree.person(self, id: PersonId) -> Person {
  @people.get(id) else Person { name: "A former relative" }
}

pub fn Tree.life_of(self, id: PersonId) -> Life { @people.get(id)?.life() else :removed }

// Everyone whose name someone else has too, but for its case or spacing.
pub fn Tree.namesakes(self) -> Set<PersonId> {
  var by_name = Map<Text, List<PersonId>>()
  for id, person in @people {
    by_name.get_or_insert(unicode.name_key(person.name.words().list().join(" ")), []).push(id)
  }

  Set.of(by_name.values().filter(ids => ids.size > 1).flat_map(ids => ids))
}

// Someone's parents, children or spouses.
pub fn Tree.next_to(self, id: PersonId, step: Step) -> List<PersonId> {
  claim every other: PersonId {
    result.has(other) == @links.has(Link { from: id, step, to: other })
  }

  @links.filter(link => link.from == id and link.step == step).map(link => link.to)
}

// Puts the connection between two people into words, such as "your mother's brother".
import ./paths { Link, Paths }
import ./person { Gender, PersonId }
import ./tree { Tree }

// Someone as they're introduced to one reader. `relation` is "" if no connection is recorded.
pub data Relative { key id: PersonId, name: Text, relation: Text }

// The family as it looks from one person's place in it.
pub type Kinship { pub readonly tree: Tree, paths: Paths }

// An organizer who hasn't yet taken their own place is related to nobody.
pub fn Kinship.new(take tree: Tree, reader: PersonId?) -> Kinship {
  found = if reader is some(id) { paths.shortest_from(tree.links, id) } else { Paths() }
  Kinship { tree, paths: found }
}

pub fn Kinship.relative(self, id: PersonId) -> Relative {
  @chain_to(id).last() else Relative { id, name: @tree.person(id).name, relation: "" }
}

pub fn Kinship.relatives(self, ids: [PersonId]) -> List<Relative> { ids.map(id => @relative(id)) }

// The reader, and then each person whom the words for `id` pass through: you, your mother, your
// mother's brother. It's empty if no connection is recorded.
pub fn Kinship.chain_to(self, id: PersonId) -> List<Relative> {
  path = @paths.get(id) else return []
  reader = path.first()?.from else id
  var chain: List<Relative> = [
    Relative { id: reader, name: @tree.person(reader).name, relation: "you" },
  ]
  var whose = "your"
  for (term, next) in terms_for(path) {
    person = @tree.person(next)
    relation = "{whose} {word_for(term, person.gender)}"
    whose = "{relation}'s"
    chain.push(Relative { id: next, name: person.name, relation })
  }

  chain
}

type Term = parent | child | spouse | sibling

// A parent's child is a brother or a sister, so those two links make one term.
fn terms_for(path: [Link]) -> List<(Term, PersonId)> {
  var terms = List<(Term, PersonId)>()
  for link in path {
    match link.step {
      :child if terms.last() is some((:parent, _)) => terms[terms.size - 1] = (:sibling, link.to)
      :child => terms.push((:child, link.to))
      :parent => terms.push((:parent, link.to))
      :spouse => terms.push((:spouse, link.to))
    }
  }

  terms
}

table word_for(term: Term, gender: Gender) -> Str {
  :parent  | :female   => "mother"
  :parent  | :male     => "father"
  :parent  | :unstated => "parent"
  :child   | :female   => "daughter"
  :child   | :male     => "son"
  :child   | :unstated => "child"
  :spouse  | :female   => "wife"
  :spouse  | :male     => "husband"
  :spouse  | :unstated => "spouse"
  :sibling | :female   => "sister"
  :sibling | :male     => "brother"
  :sibling | :unstated => "sibling"
}

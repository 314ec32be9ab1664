// Puts the connection between two people into words, such as "your mother's brother".
part proofs/kinship

import ./kinship_rules { ends_in_sibling, introduces, label }
import ./paths { is_shortest, leads_to, Link, Paths }
import ./person { Gender, PersonId }
import ./tree { Tree }

// Someone as they're introduced to one reader. `relation` is "" if no connection is recorded.
// `distinct_name` also tells them from any namesake, so it's for wherever they're picked.
pub data Relative { key id: PersonId, name: Text, relation: Text, distinct_name: Text }

// The family as it looks from one person's place in it.
pub type Kinship {
  pub readonly tree: Tree,
  pub readonly reader: PersonId?,
  paths: Paths,
  namesakes: Set<PersonId>,
}
  claim every id: PersonId {
    @paths.has(id) == (@reader is some(start) and leads_to(@tree.links, start, id))
  }
  claim every id, path in @paths {
    @reader is some(start) and is_shortest(@tree.links, start, id, path)
  }

// An organizer who hasn't yet taken their own place is related to nobody.
pub fn Kinship.new(take tree: Tree, reader: PersonId?) -> Kinship {
  found = if reader is some(id) { paths.shortest_from(tree.links, id) } else { Paths() }
  namesakes = tree.namesakes()
  Kinship { tree, reader, paths: found, namesakes }
}

pub fn Kinship.relative(self, id: PersonId) -> Relative {
  claim introduces(@tree, @reader, id, result)

  @chain_to(id).last() else @introduce(id, "")
}

// Day names make namesakes common, and two may be the same relation in the same town.
fn Kinship.introduce(self, id: PersonId, relation: Str) -> Relative {
  claim result.id == id and result.name == @tree.person(id).name and result.relation == relation

  person = @tree.person(id)
  var distinct_name: Text = person.name
  if @namesakes.has(id) {
    hints: List<Text> = [relation, person.home, "no. {id}"]
    distinct_name += " ({hints.filter(it => not it.is_blank()).join(", ")})"
  }

  Relative { id, name: person.name, relation, distinct_name }
}

pub fn Kinship.relatives(self, ids: [PersonId]) -> List<Relative> {
  claim every id: PersonId { result.any(relative => relative.id == id) == ids.has(id) }

  ids.map(id => @relative(id))
}

// The reader, and then each person whom the words for `id` pass through: you, your mother, your
// mother's brother. It's empty if no connection is recorded.
pub fn Kinship.chain_to(self, id: PersonId) -> List<Relative> {
  claim result.is_empty() == not @paths.has(id)
  claim if @paths.get(id) is some(shortest) {
    result.last() is some(last)
      and last.id == id
      and last.name == @tree.person(id).name
      and last.relation == label(@tree, shortest)
  }

  path = @paths.get(id) else return []
  reader = @reader else never
  var chain: List<Relative> = [@introduce(reader, "you")]
  var whose = "your"
  terms = terms_for(path)
  proof terms_spell_the_label(@tree, path)
  for done, (term, next) in terms {
    invariant whose == if done == 0 { "your" } else { "{spelled(@tree, terms[..done])}'s" }
    invariant chain.last() is some(last)
      and last.relation == spelled(@tree, terms[..done])
      and last.id == (if done == 0 { reader } else { terms[done - 1].1 })
      and last.name == @tree.person(last.id).name

    relation = "{whose} {word_for(term, @tree.person(next).gender)}"
    whose = "{relation}'s"
    chain.push(@introduce(next, relation))
  }

  chain
}

type Term = parent | child | spouse | sibling

// A parent's child is a brother or a sister, so those two links make one term.
fn terms_for(path: [Link]) -> List<(Term, PersonId)> {
  claim result == terms_in(path)

  var terms = List<(Term, PersonId)>()
  for link in path {
    match link.step {
      :child if terms.last() is some((:parent, _)) => terms[terms.size - 1] = (:sibling, link.to)
      :child => terms.push((:child, link.to))
      :parent => terms.push((:parent, link.to))
      :spouse => terms.push((:spouse, link.to))
    }
  }

  terms
}

table word_for(term: Term, gender: Gender) -> Str {
  :parent  | :female   => "mother"
  :parent  | :male     => "father"
  :parent  | :unstated => "parent"
  :child   | :female   => "daughter"
  :child   | :male     => "son"
  :child   | :unstated => "child"
  :spouse  | :female   => "wife"
  :spouse  | :male     => "husband"
  :spouse  | :unstated => "spouse"
  :sibling | :female   => "sister"
  :sibling | :male     => "brother"
  :sibling | :unstated => "sibling"
}

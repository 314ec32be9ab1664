// Why a path's terms spell its label.
part of kinship

spec fn terms_in(path: [Link]) -> [(Term, PersonId)] {
  claim result.is_empty() == path.is_empty()
  claim if path.last() is some(link) {
    result.last() is some((term, id))
      and id == link.to
      and (term is :parent) == (link.step is :parent)
  }

  last = path.last() else return []
  if ends_in_sibling(path) {
    return terms_in(path[..path.size - 2]) + [(Term.sibling, last.to)]
  }

  term: Term = match last.step {
    :parent => :parent
    :child => :child
    :spouse => :spouse
  }

  terms_in(path[..path.size - 1]) + [(term, last.to)]
}

spec fn spelled(tree: Tree, terms: [(Term, PersonId)]) -> Text {
  (term, id) = terms.last() else return "you"
  whose: Text = if terms.size == 1 { "your" } else { "{spelled(tree, terms[..terms.size - 1])}'s" }
  "{whose} {word_for(term, tree.people.get(id)?.gender else :unstated)}"
}

proof fn terms_spell_the_label(tree: Tree, path: [Link]) {
  claim spelled(tree, terms_in(path)) == label(tree, path)

  if not path.is_empty() {
    terms_spell_the_label(tree, path[..path.size - if ends_in_sibling(path) { 2 } else { 1 }])
  }
}

// How someone has to be introduced to a reader. kinship.stet is proved to agree with this, so it
// shares no code with that.
import ./kinship { Relative }
import ./paths { is_shortest, leads_to, Link }
import ./person { Gender, PersonId }
import ./tree { Tree }

// Whether `shown` is person `id`, labeled by a shortest connection from the reader, if there's any.
pub spec fn introduces(tree: Tree, reader: PersonId?, id: PersonId, shown: Relative) -> Bool {
  shown.id == id
    and (if tree.people.get(id) is some(person) { shown.name == person.name })
    and if reader is some(start) and leads_to(tree.links, start, id) {
      any path: List<Link> {
        is_shortest(tree.links, start, id, path) and shown.relation == label(tree, path)
      }
    } else {
      shown.relation == ""
    }
}

pub spec fn label(tree: Tree, path: [Link]) -> Text {
  last = path.last() else return "you"
  earlier = path[..path.size - if ends_in_sibling(path) { 2 } else { 1 }]
  whose: Text = if earlier.is_empty() { "your" } else { "{label(tree, earlier)}'s" }
  "{whose} {last_word(tree, last, ends_in_sibling(path))}"
}

// Up to a parent and then down to their child.
pub spec fn ends_in_sibling(path: [Link]) -> Bool {
  path.size >= 2 and path[path.size - 2].step is :parent and path[path.size - 1].step is :child
}

spec fn last_word(tree: Tree, last: Link, is_sibling: Bool) -> Text {
  gender = tree.people.get(last.to)?.gender
  match last.step {
    :parent => by_gender(gender, "mother", "father", "parent")
    :spouse => by_gender(gender, "wife", "husband", "spouse")
    :child if is_sibling => by_gender(gender, "sister", "brother", "sibling")
    :child => by_gender(gender, "daughter", "son", "child")
  }
}

spec fn by_gender(gender: Gender?, hers: Text, his: Text, theirs: Text) -> Text {
  if gender == :female { hers } else if gender == :male { his } else { theirs }
}

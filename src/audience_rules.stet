// Who is in each kind of group, as NOTES.md puts it. audience.stet is proved to agree with this, so
// it shares no code with that.
import ./audience { Group }
import ./paths { leads_to, Link }
import ./person { PersonId }
import ./tree { Tree }

pub spec fn is_addressed(tree: Tree, groups: [Group], id: PersonId) -> Bool {
  tree.people.get(id) is some(person)
    and not person.is_late
    and any group in groups { is_in(tree, group, id) }
}

pub spec fn is_in(tree: Tree, group: Group, id: PersonId) -> Bool {
  match group {
    :everyone => tree.people.has(id)
    :around(:descendants, named) => descends_from(tree, named, id)
    :around(:descendants_and_spouses, named) => descends_from(tree, named, id)
      or any spouse: PersonId {
        descends_from(tree, named, spouse)
          and tree.links.has(Link { from: spouse, step: :spouse, to: id })
      }
    :around(:abusua, named) =>
      leads_to(tree.links.filter(link => joins_mother_and_child(tree, link)), named, id)
    :around(:household, named) => id == named
      or tree.links.has(Link { from: named, step: :spouse, to: id })
      or tree.links.has(Link { from: named, step: :child, to: id })
    :around(:alone, named) => id == named
  }
}

pub spec fn descends_from(tree: Tree, ancestor: PersonId, id: PersonId) -> Bool {
  id != ancestor and leads_to(tree.links.filter(link => link.step is :child), ancestor, id)
}

pub spec fn joins_mother_and_child(tree: Tree, link: Link) -> Bool {
  parent = if link.step is :parent { link.to } else { link.from }
  link.step != :spouse and tree.people.get(parent)?.gender == :female
}

// Whom a post is addressed to, in terms of kinship, and who that comes to.
import ./audience_rules
import ./paths { Link }
import ./person { PersonId }
import ./tree { Tree }

// An abusua is the Akan family line, which passes only from a mother to her children.
pub type Circle = descendants_and_spouses | descendants | abusua | household | alone

pub type Group = everyone | around(circle: Circle, id: PersonId)

// The living people in any of these groups. Someone who's in several is here once.
pub fn members(tree: Tree, groups: [Group]) -> Set<PersonId> {
  claim every id: PersonId {
    result.has(id) == audience_rules.is_addressed(tree, groups, id)
  }

  gathered = groups.flat_map(group => members_of(tree, group))
  prove every id: PersonId {
    gathered.has(id) == any group in groups { audience_rules.is_in(tree, group, id) }
  }

  Set.of(gathered.filter(id => tree.life_of(id) is :living).sorted())
}

// A post's host isn't one of its readers.
pub fn readers_for(tree: Tree, groups: [Group], host: PersonId) -> List<PersonId> {
  claim every id: PersonId {
    result.has(id) == (id != host and audience_rules.is_addressed(tree, groups, id))
  }

  members(tree, groups).keys().filter(id => id != host)
}

fn members_of(tree: Tree, group: Group) -> List<PersonId> {
  claim every someone: PersonId {
    result.has(someone) == audience_rules.is_in(tree, group, someone)
  }

  :around(circle, id) = group else return tree.people.keys()
  match circle {
    :descendants_and_spouses => descendants(tree, id).flat_map(one => with_spouses(tree, one))
    :descendants => descendants(tree, id)
    :abusua => paths.shortest_from(tree.links.filter(link => is_maternal(tree, link)), id).keys()
    :household => with_spouses(tree, id) + tree.next_to(id, :child)
    :alone => [id]
  }
}

fn descendants(tree: Tree, id: PersonId) -> List<PersonId> {
  claim every other: PersonId {
    result.has(other) == audience_rules.descends_from(tree, id, other)
  }

  downward = tree.links.filter(link => link.step is :child)
  paths.shortest_from(downward, id).keys().filter(other => other != id)
}

fn with_spouses(tree: Tree, id: PersonId) -> List<PersonId> { [id] + tree.next_to(id, :spouse) }

// Whether it's between a mother and her child.
fn is_maternal(tree: Tree, link: Link) -> Bool {
  match link.step {
    :parent => tree.person(link.to).gender is :female
    :child => tree.person(link.from).gender is :female
    :spouse => false
  }
}

// The person whose descendants it is, if it's that kind of group.
pub fn ancestor_of(group: Group) -> PersonId? {
  if group is :around(:descendants | :descendants_and_spouses, id) { id } else { none }
}

// Whether it was found through someone who has since been removed from the tree.
pub fn is_uprooted(tree: Tree, group: Group) -> Bool {
  group is :around(circle, id) and circle != :alone and tree.life_of(id) is :removed
}

pub fn describe(tree: Tree, group: Group) -> Text {
  :around(circle, id) = group else return "The whole family"
  name = tree.person(id).name
  match circle {
    :descendants_and_spouses => "{name}'s descendants and their spouses"
    :descendants => "{name}'s descendants"
    :abusua => "{name}'s abusua"
    :household => "{name}'s household"
    :alone => name
  }
}

// Arranges one person's descendants for the family chart.
import ../../src/family { Listed }

// A child of two cousins descends from the head of the chart twice, but is in only one branch.
pub data Branch { person: Listed, spouses: List<Listed>, children: List<Branch> }

pub type People = Map<Int, Listed>

pub fn branch_of(people: People, head: Int) -> Branch? {
  var drawn = Set<Int>()
  grow(people, head, edit drawn)
}

fn grow(people: People, id: Int, edit drawn: Set<Int>) -> Branch? {
  if drawn.has(id) { return none }
  drawn.add(id)
  person = try people.get(id)
  var children = List<Branch>()
  for child in person.children {
    if grow(people, child, edit drawn) is some(branch) { children.push(branch) }
  }

  Branch { person, spouses: person.spouses.filter_map(spouse => people.get(spouse)), children }
}

// Everyone who appears in it, as a descendant or as a spouse.
pub fn Branch.ids(self) -> List<Int> {
  [@person.id] + @spouses.map(spouse => spouse.id) + @children.flat_map(child => child.ids())
}

// The forebear whose chart is the largest.
pub fn usual_head(people: People) -> Int? {
  forebears = people.values().filter(person => person.parents.is_empty())
  forebears.min_by(person => -(branch_of(people, person.id)?.ids().size else 0))?.id
}

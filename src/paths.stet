// The one search that the app makes through the family. Given every link, it finds how people are
// related. Given just the links from parent to child, it finds someone's descendants.
import ./person { PersonId }

pub type Step = parent | child | spouse

// `to` is the parent, the child or the spouse of `from`.
pub data Link { from: PersonId, step: Step, to: PersonId }

// Whether `path` leads from `start` to `end` without a gap, and only by these links.
pub spec fn is_path(links: [Link], start: PersonId, end: PersonId, path: [Link]) -> Bool {
  last = path.last() else return start == end
  last.to == end and links.has(last) and is_path(links, start, last.from, path[..path.size - 1])
}

pub fn marriages_in(path: [Link]) -> Int { path.count(link => link.step is :spouse) }

// Whether going by `path` and then `link` is shorter than `known`, or as short with fewer
// marriages.
fn beats(path: [Link], link: Link, known: [Link]) -> Bool {
  if path.size + 1 != known.size { return path.size + 1 < known.size }
  marriages_in(path) + (if link.step is :spouse { 1 } else { 0 }) < marriages_in(known)
}

// A path to each person who can be reached.
pub type Paths = Map<PersonId, List<Link>>

fn is_shortcut(found: Paths, link: Link) -> Bool {
  path = found.get(link.from) else return false
  known = found.get(link.to) else return true
  beats(path, link, known)
}

// Takes shortcuts until there are none left, which in a family takes only a few rounds.
pub fn shortest_from(links: [Link], start: PersonId) -> Paths {
  claim result.get(start) is some(own) and own.is_empty()
  claim every end, path in result { is_path(links, start, end, path) }
  claim every link in links { not is_shortcut(result, link) }

  var found = Paths()
  found[start] = []
  loop {
    var is_settled = true
    for link in links {
      if is_shortcut(found, link) {
        found[link.to] = (found.get(link.from) else never) + [link]
        is_settled = false
      }
    }

    if is_settled { return found }
  }
}

// Whatever path joins two people, the search finds one that's no longer. If it's just as long, it
// goes through no more marriages.
pub proof fn none_is_shorter(links: [Link], start: PersonId, end: PersonId, path: [Link]) {
  require is_path(links, start, end, path)
  claim shortest_from(links, start).get(end) is some(found)
    and found.size <= path.size
    and (found.size < path.size or marriages_in(found) <= marriages_in(path))

  if path.last() is some(last) {
    none_is_shorter(links, start, last.from, path[..path.size - 1])
  }
}

// The one search that the app makes through the family. Given every link, it finds how people are
// related. Given just the links from parent to child, it finds someone's descendants.
part proofs/paths

import ./person { PersonId }

pub type Step = parent | child | spouse

// `to` is the parent, the child or the spouse of `from`.
pub data Link { from: PersonId, step: Step, to: PersonId }

// Whether `path` leads from `start` to `end` without a gap, and only by these links.
pub spec fn is_path(links: [Link], start: PersonId, end: PersonId, path: [Link]) -> Bool {
  last = path.last() else return start == end
  last.to == end and links.has(last) and is_path(links, start, last.from, path[..path.size - 1])
}

// To a claim, "any list" means one that fits in memory. "Any Route" may be of any length.
pub spec data Route { path: List<Link> }

pub spec fn leads_to(links: [Link], start: PersonId, end: PersonId) -> Bool {
  any route: Route { is_path(links, start, end, route.path) }
}

// No other path is shorter, or as short through fewer marriages.
pub spec fn is_shortest(links: [Link], start: PersonId, end: PersonId, path: [Link]) -> Bool {
  is_path(links, start, end, path) and every other: Route {
    if is_path(links, start, end, other.path) { is_no_worse(path, other.path) }
  }
}

spec fn is_no_worse(path: [Link], other: [Link]) -> Bool {
  if path.size != other.size { return path.size < other.size }
  path.count(link => link.step is :spouse) <= other.count(link => link.step is :spouse)
}

pub fn marriages_in(path: [Link]) -> Int { path.count(link => link.step is :spouse) }

// Whether going by `path` and then `link` is shorter than `known`, or as short with fewer
// marriages.
fn beats(path: [Link], link: Link, known: [Link]) -> Bool {
  if path.size + 1 != known.size { return path.size + 1 < known.size }
  marriages_in(path) + (if link.step is :spouse { 1 } else { 0 }) < marriages_in(known)
}

// A path to each person who can be reached.
pub type Paths = Map<PersonId, List<Link>>

fn is_shortcut(found: Paths, link: Link) -> Bool {
  path = found.get(link.from) else return false
  known = found.get(link.to) else return true
  beats(path, link, known)
}

// Takes shortcuts until there are none left, which in a family takes only a few rounds.
pub fn shortest_from(links: [Link], start: PersonId) -> Paths {
  claim every end: PersonId { result.has(end) == leads_to(links, start, end) }
  claim every end, path in result { is_shortest(links, start, end, path) }
  claim terminates

  var found = Paths()
  found[start] = []
  loop {
    decreases (unreached(links, found), total_length(links, found), total_marriages(links, found))
    invariant are_paths_from(links, start, found)

    spec at_first = found
    var is_settled = true
    for done, link in links {
      invariant are_paths_from(links, start, found)
      invariant if is_settled {
        identical(found, at_first)
      } else {
        is_progress(links, at_first, found)
      }

      invariant if is_settled {
        every earlier in links[..done] { not is_shortcut(found, earlier) }
      }

      if is_shortcut(found, link) {
        spec was = found
        found[link.to] = (found.get(link.from) else never) + [link]
        proof a_shortcut_is_progress(links, done, was, found)
        is_settled = false
      }
    }

    if is_settled {
      proof settled_paths_are_shortest(links, start, found)
      return found
    }
  }
}

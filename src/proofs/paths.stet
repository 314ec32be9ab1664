// Why the search finds a shortest path to everyone, and why it ends.
part of paths

spec fn are_paths_from(links: [Link], start: PersonId, found: Paths) -> Bool {
  found.get(start) is some(own)
    and own.is_empty()
    and every end, path in found { is_path(links, start, end, path) }
}

proof fn settled_paths_are_shortest(links: [Link], start: PersonId, found: Paths) {
  require are_paths_from(links, start, found)
  require every link in links { not is_shortcut(found, link) }
  claim every end: PersonId { found.has(end) == leads_to(links, start, end) }
  claim every end, path in found { is_shortest(links, start, end, path) }

  prove every end: PersonId, route: Route {
    if is_path(links, start, end, route.path) {
      found.get(end) is some(best) and is_no_worse(best, route.path)
    }
  } by {
    none_is_shorter(links, start, found, end, route.path)
  }
}

proof fn none_is_shorter(
  links: [Link],
  start: PersonId,
  found: Paths,
  end: PersonId,
  path: [Link],
) {
  require are_paths_from(links, start, found)
  require every link in links { not is_shortcut(found, link) }
  require is_path(links, start, end, path)
  claim found.get(end) is some(best) and is_no_worse(best, path)

  if path.last() is some(last) {
    none_is_shorter(links, start, found, last.from, path[..path.size - 1])
  }
}

// The search ends because each shortcut lowers one of these three, and raises no earlier one.
spec fn unreached(links: [Link], found: Paths) -> Int {
  links.count(link => not found.has(link.to))
}

spec fn total_length(links: [Link], found: Paths) -> Int {
  links.sum(link => path_to(found, link.to).size)
}

spec fn total_marriages(links: [Link], found: Paths) -> Int {
  links.sum(link => path_to(found, link.to).count(on_way => on_way.step is :spouse))
}

spec fn path_to(found: Paths, id: PersonId) -> [Link] { found.get(id) else [] }

spec fn is_progress(links: [Link], was: Paths, now: Paths) -> Bool {
  if unreached(links, now) != unreached(links, was) {
    return unreached(links, now) < unreached(links, was)
  }

  if total_length(links, now) != total_length(links, was) {
    return total_length(links, now) < total_length(links, was)
  }

  total_marriages(links, now) < total_marriages(links, was)
}

proof fn a_shortcut_is_progress(links: [Link], at: Int, was: Paths, now: Paths) {
  require 0 <= at < links.size and is_shortcut(was, links[at])
  require now.has(links[at].to)
    and path_to(now, links[at].to) == path_to(was, links[at].from) + [links[at]]
  require every id: PersonId { id == links[at].to or now.get(id) == was.get(id) }
  claim is_progress(links, was, now)
}

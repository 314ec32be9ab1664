// Who descends from whom, and why nobody can come to be their own ancestor. Each list of links here
// leads from parents to their children.
import ./paths { is_path, leads_to, Link }
import ./person { PersonId }

pub fn link_to_child(parent: PersonId, child: PersonId) -> Link {
  Link { from: parent, step: :child, to: child }
}

// Whether this link's parent is also its child, or one of that child's descendants.
pub fn closes_a_loop(links: [Link], link: Link) -> Bool {
  claim result == leads_to(links, link.to, link.from)

  paths.shortest_from(links, link.to).has(link.from)
}

pub spec fn has_no_loop(links: [Link]) -> Bool {
  every someone: PersonId, line: [Link] {
    if is_path(links, someone, someone, line) { line.is_empty() }
  }
}

pub spec fn new_links_pass(before: [Link], after: [Link]) -> Bool {
  every link in after { before.has(link) or not leads_to(after, link.to, link.from) }
}

// Testing just the new links is enough. If they all pass, then a line from someone back to
// themselves would have had to be there before.
pub proof fn stays_without_loops(before: [Link], after: [Link]) {
  claim if has_no_loop(before) and new_links_pass(before, after) { has_no_loop(after) }

  if new_links_pass(before, after) {
    prove every someone: PersonId, line: [Link] {
      if is_path(after, someone, someone, line) { is_path(before, someone, someone, line) }
    } by {
      part_of_a_loop_is_old(before, after, someone, someone, line, [])
    }
  }
}

proof fn part_of_a_loop_is_old(
  before: [Link],
  after: [Link],
  start: PersonId,
  end: PersonId,
  line: [Link],
  way_back: [Link],
) {
  require new_links_pass(before, after)

  require is_path(after, start, end, line) and is_path(after, end, start, way_back)
  claim is_path(before, start, end, line)

  if line.last() is some(last) {
    earlier = line[..line.size - 1]
    paths_join(after, end, start, last.from, way_back, earlier)
    paths_join(after, last.from, end, start, [last], way_back)
    part_of_a_loop_is_old(before, after, start, last.from, earlier, [last] + way_back)
  }
}

proof fn paths_join(
  links: [Link],
  start: PersonId,
  middle: PersonId,
  end: PersonId,
  first: [Link],
  second: [Link],
) {
  require is_path(links, start, middle, first) and is_path(links, middle, end, second)
  claim is_path(links, start, end, first + second)

  if second.last() is some(last) {
    paths_join(links, start, middle, last.from, first, second[..second.size - 1])
  }
}

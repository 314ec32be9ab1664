// Who descends from whom, and why nobody can come to be their own ancestor. Each list of links here
// leads from parents to their children.
import ./paths { is_path, Link }
import ./person { PersonId }

pub fn link_to_child(parent: PersonId, child: PersonId) -> Link {
  Link { from: parent, step: :child, to: child }
}

// Whether this link's parent is also its child, or one of that child's descendants.
pub fn closes_a_loop(links: [Link], link: Link) -> Bool {
  paths.shortest_from(links, link.to).has(link.from)
}

// The test misses no line of descent from the child down to the parent, however long it is.
pub proof fn every_loop_is_caught(links: [Link], link: Link, line: [Link]) {
  require is_path(links, link.to, link.from, line)
  claim closes_a_loop(links, link)

  paths.none_is_shorter(links, link.to, link.from, line)
}

// It objects only where there is such a line.
pub proof fn only_loops_are_caught(links: [Link], link: Link) {
  require closes_a_loop(links, link)
  claim paths.shortest_from(links, link.to).get(link.from) is some(line)
    and is_path(links, link.to, link.from, line)
}

spec fn new_links_pass(before: [Link], after: [Link]) -> Bool {
  every link in after {
    before.has(link) or (closes_a_loop(after, link) returns _ and not closes_a_loop(after, link))
  }
}

// Testing just the new links is enough. If they all pass, then a line from someone back to
// themselves would have had to be there before, and the tree begins with none.
pub proof fn no_new_loop(before: [Link], after: [Link], someone: PersonId, line: [Link]) {
  require new_links_pass(before, after)

  require is_path(after, someone, someone, line)
  claim is_path(before, someone, someone, line)

  part_of_a_loop_is_old(before, after, someone, someone, line, [])
}

proof fn part_of_a_loop_is_old(
  before: [Link],
  after: [Link],
  start: PersonId,
  end: PersonId,
  line: [Link],
  way_back: [Link],
) {
  require new_links_pass(before, after)

  require is_path(after, start, end, line) and is_path(after, end, start, way_back)
  claim is_path(before, start, end, line)

  if line.last() is some(last) {
    earlier = line[..line.size - 1]
    paths_join(after, end, start, last.from, way_back, earlier)
    every_loop_is_caught(after, last, way_back + earlier)
    paths_join(after, last.from, end, start, [last], way_back)
    part_of_a_loop_is_old(before, after, start, last.from, earlier, [last] + way_back)
  }
}

proof fn paths_join(
  links: [Link],
  start: PersonId,
  middle: PersonId,
  end: PersonId,
  first: [Link],
  second: [Link],
) {
  require is_path(links, start, middle, first) and is_path(links, middle, end, second)
  claim is_path(links, start, end, first + second)

  if second.last() is some(last) {
    paths_join(links, start, middle, last.from, first, second[..second.size - 1])
  }
}

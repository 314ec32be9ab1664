// So few people that drawn links often form loops, and several paths between the same two.
type Someone = Int where 0 <= it <= 4

// Tries every path that visits nobody twice, and returns the least (length, marriages).
fn best_of_all(links: [Link], at: PersonId, end: PersonId, visited: [PersonId]) -> (Int, Int)? {
  if at == end { return (0, 0) }
  var costs = List<(Int, Int)>()
  for link in links {
    if link.from != at or visited.has(link.to) { continue }
    (length, marriages) = best_of_all(links, link.to, end, visited + [link.to]) else continue
    costs.push((length + 1, if link.step is :spouse { marriages + 1 } else { marriages }))
  }

  costs.min()
}

test "the search agrees with trying every path" (drawn: [(Someone, Step, Someone); 10]) {
  links = drawn.map(((from, step, to)) => Link { from, step, to })
  found = shortest_from(links, 0)
  for end in 0..=4 {
    cost = found.get(end).map(path => (Int(path.size), marriages_in(path)))
    expect cost == best_of_all(links, 0, end, [0])
  }
}

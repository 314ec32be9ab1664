import ./drawn_family { Draw, everyone, Family }
import ./helpers/mensahs { mensah_tree, Who }

fn relation(reader: Who, other: Who) -> Text {
  Kinship(mensah_tree(), reader.id()).relative(other.id()).relation
}

test "a relationship is spelled out from the reader's side" {
  expect relation(:ama, :ama) == "you"
  expect relation(:ama, :kwame) == "your mother's brother"
  expect relation(:kwame, :ama) == "your sister's daughter"
  expect relation(:ama, :yaa) == "your father's mother"
  expect relation(:yaa, :kojo) == "your son's son"
  expect relation(:akosua, :baby) == "your daughter's daughter's child"
  expect relation(:abena, :daniel) == "your father's sister's daughter's husband"
  expect relation(:daniel, :kwabena) == "your wife's mother's father"
}

test "someone related in two ways is labeled by the shorter" {
  expect relation(:kojo, :esi) == "your wife"             // and his mother's brother's daughter
  expect relation(:kojo, :kwame) == "your wife's father"  // and his mother's brother
  expect relation(:ama, :esi) == "your brother's wife"    // and her mother's brother's daughter
}

fn men(count: Int) -> Map<PersonId, person.Person> {
  Map.of(
    List.filled_by(count, i => i + 1),
    id => (id, person.Person { name: "Kofi", gender: :male }),
  )
}

test "blood comes before a marriage that's just as near, whichever was recorded first" {
  // 2 and 3 are parents of 1. 4 is a son of 2, and is married to 3.
  var tree = Tree(men(4), [(3, 1), (2, 1), (2, 4)], [(3, 4)])
  if each(false, true) { tree.links.reverse() }
  expect Kinship(tree, 1).relative(4).relation == "your brother"
}

test "nothing is said where no connection is recorded" {
  expect Kinship(Tree(men(2), [], []), each(some(1), none)).relative(2).relation == ""
  expect Kinship(Tree(men(2), [], []), 1).relative(9).name == "A former relative"
}

test "in a generated family, each label is that of a shortest connection" (draw: Draw) {
  family = Family(draw)
  for reader in everyone {
    kin = Kinship(family.tree(), reader)
    for other in everyone {
      expect family.fair_labels(reader, other).has(kin.relative(other).relation)
      for between in kin.chain_to(other) {
        expect family.fair_labels(reader, between.id).has(between.relation)
      }
    }
  }
}

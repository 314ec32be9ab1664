import ./drawn_family { Draw, everyone, Family, Someone }
import ./helpers/mensahs { mensah_tree, Who }

fn who_is_in(groups: [Group]) -> List<Who> {
  var found = List<Who>()
  for id in members(mensah_tree(), groups) { found.push(Who.all[id - 1]) }
  found
}

test "descendants go down every generation, and bring only their own spouses" {
  expect who_is_in([:around(:descendants, Who.akosua.id())])
    == [:kwame, :efua, :yaw, :ama, :kojo, :esi, :baby, :abena]
  expect who_is_in([:around(:descendants_and_spouses, Who.efua.id())])
    == [:ama, :kojo, :esi, :daniel, :baby]
  expect who_is_in([:around(:descendants_and_spouses, Who.kojo.id())]) == []
}

test "an abusua has a mother's brothers, but not their children" {
  expect who_is_in([:around(:abusua, each(Who.baby, Who.kwame, Who.akosua).id())])
    == [:akosua, :kwame, :efua, :yaw, :ama, :kojo, :baby]
}

test "someone in two groups is counted once" {
  expect who_is_in([:around(:household, Who.kwame.id()), :around(:household, Who.kojo.id())])
    == [:kwame, :adwoa, :kojo, :esi]
}

test "nobody who has passed on, or isn't in the tree, is in an audience" {
  expect who_is_in([:everyone]) == Who.all.filter(who => who != :kwabena)
  expect who_is_in([:around(:alone, Who.kwabena.id())]) == []
  for circle in Circle.all { expect who_is_in([:around(circle, 99)]) == [] }
}

test "every group in a generated family has the people that a plain model gives it" (draw: Draw) {
  family = Family(draw)
  groups = everyone.flat_map(id => Circle.all.map(circle => Group.around(circle, id)))
  for group in groups + [Group.everyone] {
    expect members(family.tree(), [group]).keys() == family.audience([group])
  }
}

test "groups that overlap have each of their people once" (
  draw: Draw,
  chosen: [(Circle, Someone)],
) {
  (family, groups) = (Family(draw), chosen.map(((circle, id)) => Group.around(circle, id)))
  expect members(family.tree(), groups).keys() == family.audience(groups)
}

// Generated families, with plain answers about them that use none of the app's code. They're small,
// so they often have half-siblings, several spouses and cousins who marry.
import ./audience { Group }
import ./person { Gender, Person, PersonId }
import ./tree { Tree }

pub const everyone: List<PersonId> = [1, 2, 3, 4, 5, 6, 7]

pub type Someone = Int where 1 <= it <= 7

pub data Draw {
  genders: [Gender; 7],
  late: Someone?,
  parentage: [(Someone, Someone); 10],
  marriages: [(Someone, Someone); 3],
}

pub data Family {
  people: Map<PersonId, Person>,
  parentage: List<(PersonId, PersonId)> = [],
  marriages: List<(PersonId, PersonId)> = [],
}

// This leaves out the ties that the app would refuse.
pub fn Family.new(draw: Draw) -> Family {
  var family = Family {
    people: Map.of(
      everyone,
      id => (
        id,
        Person { name: "No. {id}", gender: draw.genders[id - 1], is_late: draw.late == id },
      ),
    ),
  }

  for (parent, child) in draw.parentage {
    if not family.would_loop(parent, child) { family.parentage.push((parent, child)) }
  }

  for (one, other) in draw.marriages {
    if one != other { family.marriages.push((one, other)) }
  }

  family
}

pub fn Family.tree(self) -> Tree { Tree(@people, @parentage, @marriages) }

pub fn Family.would_loop(self, parent: PersonId, child: PersonId) -> Bool {
  parent == child or @is_ancestor(child, parent)
}

fn Family.is_ancestor(self, elder: PersonId, id: PersonId) -> Bool {
  @parentage.any(
    ((parent, child)) => child == id and (parent == elder or @is_ancestor(elder, parent))
  )
}

pub fn Family.are_married(self, one: PersonId, other: PersonId) -> Bool {
  @marriages.has((one, other)) or @marriages.has((other, one))
}

fn Family.abusua_of(self, id: PersonId) -> Set<PersonId> {
  var abusua = Set.of([id])
  for _ in everyone {
    for (parent, child) in @parentage {
      is_mother = @people.get(parent)?.gender == :female
      if is_mother and (abusua.has(parent) or abusua.has(child)) { abusua.extend([parent, child]) }
    }
  }

  abusua
}

fn Family.is_in(self, group: Group, id: PersonId) -> Bool {
  :around(circle, named) = group else return true
  match circle {
    :descendants => @is_ancestor(named, id)
    :descendants_and_spouses =>
      everyone.any(one => @is_ancestor(named, one) and (one == id or @are_married(one, id)))
    :abusua => @abusua_of(named).has(id)
    :household => id == named or @are_married(named, id) or @parentage.has((named, id))
    :alone => id == named
  }
}

pub fn Family.audience(self, groups: [Group]) -> List<PersonId> {
  everyone.filter(
    id => @people.get(id)?.is_late == false and groups.any(group => @is_in(group, id))
  )
}

// `words` has one word for each tie, or for the two that make a sibling.
data Walk { at: PersonId, marriages: Int = 0, words: List<Text> = [] }

fn Family.word(self, id: PersonId, choices: [Str]) -> Text {
  choices[Int(@people.get(id)?.gender else never)]
}

fn Family.steps_on(self, walk: Walk) -> List<Walk> {
  var longer = List<Walk>()
  for at in everyone {
    if @parentage.has((at, walk.at)) {
      longer.push(Walk {
        ..walk,
        at,
        words: walk.words + [@word(at, ["mother", "father", "parent"])],
      })
    }

    if @parentage.has((walk.at, at)) {
      words = if walk.words.last() is some("mother" | "father" | "parent") {
        walk.words[..walk.words.size - 1] + [@word(at, ["sister", "brother", "sibling"])]
      } else {
        walk.words + [@word(at, ["daughter", "son", "child"])]
      }

      longer.push(Walk { ..walk, at, words })
    }

    if @are_married(walk.at, at) {
      words = walk.words + [@word(at, ["wife", "husband", "spouse"])]
      longer.push(Walk { at, marriages: walk.marriages + 1, words })
    }
  }

  longer
}

// Several connections may be as short, and the rules allow any of their labels.
pub fn Family.fair_labels(self, reader: PersonId, other: PersonId) -> List<Text> {
  if reader == other { return ["you"] }
  var walks: List<Walk> = [Walk { at: reader }], reached = Set.of([reader])
  while not walks.is_empty() {
    walks = walks.flat_map(walk => @steps_on(walk)).filter(walk => not reached.has(walk.at))
    reached.extend(walks.map(walk => walk.at))
    arrived = walks.filter(walk => walk.at == other)
    fewest = arrived.map(walk => walk.marriages).min() else continue
    return arrived
      .filter(walk => walk.marriages == fewest)
      .map(walk => "your {walk.words.join("'s ")}")
  }

  [""]
}

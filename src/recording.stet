// How an organizer records people, and who is whose parent or spouse.
import calls { Edit, Seen }
import unicode
import server/backend { Staff }
import ./lineage
import ./paths { Link, Step }
import ./person { Gender, Home, Name, Person, PersonId }
import ./state { State }

// A Person as the page reads and writes one. It's apart from the saved type, so that a field that's
// added there isn't shown to everyone, or set by a form, unless it's added here too.
pub data Details { name: Name, gender: Gender = :unstated, home: Home = "", is_late: Bool = false }

pub fn Details.new(saved: Person) -> Details {
  Details { name: saved.name, gender: saved.gender, home: saved.home, is_late: saved.is_late }
}

fn Details.to_person(self) -> Person {
  name = Name.of(unicode.trim(@name)) else fail calls.invalid("Enter a name.", field: "name")
  Person { name, gender: @gender, home: @home, is_late: @is_late }
}

pub fn recorded(db: State, id: PersonId) -> Person {
  db.people.get(id) else fail calls.not_found("That person isn't in the family tree.")
}

export mutation add_person(_: Staff, edit db: State, details: Details) -> PersonId {
  db.add_person(details.to_person())
}

// Adds someone new as the parent, child or spouse of each of `ids`, such as a couple's baby.
export mutation add_relative(
  _: Staff,
  edit db: State,
  ids: List<PersonId>,
  step: Step,
  details: Details,
) {
  other = db.add_person(details.to_person())
  tie_together(edit db, ids, step, other)
}

export mutation change_person(
  _: Staff,
  edit db: State,
  id: PersonId,
  change: Edit<Details>,
) -> Details {
  changed = change.over(Details(recorded(db, id))).to_person()
  db.people.put(id, changed)
  Details(changed)
}

// For someone who was recorded by mistake. Their ties go with them.
export mutation remove_person(_: Staff, edit db: State, id: PersonId, seen: Seen<Details>) {
  claim if succeeds {
    every link: Link {
      db.has_tie(link) == ((old db).has_tie(link) and link.from != id and link.to != id)
    }
  }

  seen.check_unchanged(Details(recorded(db, id)))
  if db.account_of(id) is not none {
    fail calls.invalid("{seen.value.name} has an account. Remove that first, under Invitations.")
  }

  for pair in db.parentage.all().keys() {
    if pair.0 == id or pair.1 == id { db.parentage.remove(pair) }
  }

  for pair in db.marriages.all().keys() {
    if pair.0 == id or pair.1 == id { db.marriages.remove(pair) }
  }

  db.people.remove(id)
}

// Records `other` as the parent, child or spouse of `id`.
export mutation tie(_: Staff, edit db: State, id: PersonId, step: Step, other: PersonId) {
  claim if succeeds { db.has_tie(Link { from: id, step, to: other }) }

  tie_together(edit db, [id], step, other)
}

export mutation untie(_: Staff, edit db: State, id: PersonId, step: Step, other: PersonId) {
  match step {
    :parent => db.parentage.remove((other, id))
    :child => db.parentage.remove((id, other))
    :spouse => db.marriages.remove(couple(id, other))
  }
}

fn tie_together(edit db: State, ids: [PersonId], step: Step, other: PersonId) {
  match step {
    :parent => add_parentage(edit db, ids.map(id => (other, id)))
    :child => add_parentage(edit db, ids.map(id => (id, other)))
    :spouse => for id in ids { marry(edit db, id, other) }
  }
}

// The ties are tested once they're all in place. A refusal saves none of them.
fn add_parentage(edit db: State, pairs: [(PersonId, PersonId)]) {
  claim if succeeds {
    lineage.new_links_pass(old db.lines_of_descent(), db.lines_of_descent())
  }

  spec earlier = db.parentage
  for pair in pairs {
    invariant every key: (PersonId, PersonId) {
      pairs.has(key) or db.parentage.row(key) == earlier.row(key)
    }

    db.parentage.put(pair, state.Tie {})
  }

  for done, (parent, child) in pairs {
    invariant every pair in pairs[..done] {
      not paths.leads_to(db.lines_of_descent(), pair.1, pair.0)
    }

    (parent_name, child_name) = (recorded(db, parent).name, recorded(db, child).name)
    if db.closes_a_loop(parent, child) {
      fail calls.invalid(
        "{parent_name} can't be a parent of {child_name}, because nobody can be their own ancestor."
      )
    }
  }
}

fn marry(edit db: State, one: PersonId, other: PersonId) {
  _ = (recorded(db, one), recorded(db, other))
  if one == other { fail calls.invalid("Nobody can be their own spouse.") }
  db.marriages.put(couple(one, other), state.Tie {})
}

fn couple(one: PersonId, other: PersonId) -> (PersonId, PersonId) {
  (min(one, other), max(one, other))
}

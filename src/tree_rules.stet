// How the family tree, and the accounts' places in it, may change. It's one group of State.rules.
import server/saved_state { Tx }
import ./roles { Role }
import ./state { State }

pub fn keep(before: State, after: State, edit tx: Tx) {
  is_organizer = tx.role >= Role.organizer.rank()

  kept_places = tx.keeps_rule(
    "an organizer gives an account its place, which never changes",
    places_stay(before, after, is_organizer),
  )
  proved require kept_places

  kept_accounts = tx.keeps_rule(
    "an account belongs to someone in the tree, who has no other",
    places_are_people(before, after),
  )
  proved require kept_accounts

  kept_ids = tx.keeps_rule("a person's id is never used again", ids_are_fresh(before, after))
  proved require kept_ids

  kept_tree = tx.keeps_rule(
    "only an organizer changes the family tree",
    is_tree_unchanged(before, after) or is_organizer,
  )
  proved require kept_tree
}

fn places_stay(before: State, after: State, is_organizer: Bool) -> Bool {
  after.places.all_changes(before.places, (_, old_place, new_place) => {
    is_organizer and (old_place is none or new_place is none)
  })
}

fn places_are_people(before: State, after: State) -> Bool {
  after.places.all_new_values(
    before.places,
    id => id,
    id => after.people.has(id) and after.places.count_by(it => it.person, id) == 1,
  )
    and after.people.all_changes(
      before.people,
      (id, _, now) => now is not none or after.places.count_by(it => it.person, id) == 0,
    )
}

// Posts name people by id, so a newcomer with a used one would take over someone else's news.
fn ids_are_fresh(before: State, after: State) -> Bool {
  after.last_person_id >= before.last_person_id
    and after.people.all_changes(before.people, (id, was, _) => {
      was is not none or before.last_person_id < id <= after.last_person_id
    })
}

fn is_tree_unchanged(before: State, after: State) -> Bool {
  after.people.all_changes(before.people, (_, _, _) => false)
    and after.parentage.all_changes(before.parentage, (_, _, _) => false)
    and after.marriages.all_changes(before.marriages, (_, _, _) => false)
}

// What the server saves, and the rules that it follows. Rows are held in memory, and each change is
// synced to a log on disk before the reply is sent.
import server/members
import server/saved_state
import server/store
import ./lineage
import ./paths { Link }
import ./person { Person, PersonId }
import ./roles { Role }

// A form shows the message that follows each `where`.
pub type UserName = Text
  where not it.is_blank() and it.char_count() <= 100, "Enter a name of up to 100 characters."

// A tie's key says all that there is to say about it.
pub data Tie {}

pub type State {
  // By user id. Show these to others, and not email addresses.
  pub names: store.Table<Text, UserName> = store.Table(),
  pub people: store.Table<PersonId, Person> = store.Table(),
  last_person_id: PersonId = 0,
  pub parentage: store.Table<(PersonId, PersonId), Tie> = store.Table(),  // by parent and child
  pub marriages: store.Table<(PersonId, PersonId), Tie> = store.Table(),  // the lower id first
}

pub State is store.Tables

pub fn State.add_person(edit self, take person: Person) -> PersonId {
  @last_person_id += 1
  @people.insert(@last_person_id, person)
  @last_person_id
}

pub fn State.links_to_children(self) -> List<Link> {
  @parentage.all().keys().map(((parent, child)) => lineage.link_to_child(parent, child))
}

pub fn State.closes_a_loop(self, parent: PersonId, child: PersonId) -> Bool {
  lineage.closes_a_loop(@links_to_children(), lineage.link_to_child(parent, child))
}

pub const database = saved_state.Database<State>.new()

// Users sign in with an email address that they've shown is theirs. Their session is in a cookie.
pub const store_options: saved_state.Options = saved_state.Options {
  members: members.Options {
    token_transport: :cookie,
    names: :confirmed_emails,
    // So that an admin who leaves can be removed by another. Any admin can then demote or disable
    // the rest, so say that in your README.
    top_role: Role.admin.rank(),
  },
}

pub State is saved_state.Stored {
  keeps_members = true
  keeps_jobs = true
  staff_role = Role.staff.rank()  // The lowest rank for an export that takes `Staff`.

  // This runs after every change, whichever mutation, job or sign-up made it. If a rule is broken,
  // nothing is saved. To add a rule, copy one of these, and test it in state.tests.
  fn rules(before: State, after: State, edit tx: saved_state.Tx) {
    // A new table won't compile until it's listed here. Give it a rule, or write `name: _`.
    State { names, people, last_person_id: _, parentage, marriages } = after

    only_own_name = names.all_changes(before.names, (member_id, _, _) => member_id == tx.user_id)
    tx.guard_rule(
      "only staff can set someone else's name",
      only_own_name or tx.role >= Role.staff.rank(),
    )

    is_tree_unchanged = people.all_changes(before.people, (_, _, _) => false)
      and parentage.all_changes(before.parentage, (_, _, _) => false)
      and marriages.all_changes(before.marriages, (_, _, _) => false)
    kept_tree = tx.keeps_rule(
      "only an organizer changes the family tree",
      is_tree_unchanged or tx.role >= Role.staff.rank(),
    )
    proved require kept_tree
  }

  // A new release also tests these on all the rows that it starts with.
  fn invariants(before: State, after: State, edit checks: saved_state.Checks) {
    // lineage.no_new_loop proves that it's enough to test the ties that are new.
    has_no_loop = after.parentage.all_changes(before.parentage, (pair, _, tie) => {
      tie is none or not after.closes_a_loop(pair.0, pair.1)
    })

    kept_ancestry = checks.keeps_rule("nobody is their own ancestor", has_no_loop)
    proved require kept_ancestry
  }
}

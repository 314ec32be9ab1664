// How organizers invite the people in the tree, and look after their accounts. Nobody can change
// their own account here, so an organizer is always left.
//
// Nothing here sets a password. People choose their own, by a link that's mailed to them.
import calls
import server/backend { After, Staff, Tx }
import server/members
import server/password_reset
import ./account_mail
import ./passing_on { check_is_living }
import ./person { PersonId }
import ./recording { recorded }
import ./roles { Role }
import ./state { database, State }

// If the role went to whoever came first, a stranger could take over a new server. If no organizer
// can sign in, a new ADMIN_EMAIL adds another.
pub fn add_first_organizer() {
  members.add_admin_from_env("ADMIN_EMAIL", "ADMIN_PASSWORD", database, role: Role.organizer.rank())
}

pub type Standing = invited | joined | disabled

pub data Account {
  key id: Text,
  place: PersonId?,
  email: Text,
  role: Role,
  standing: Standing,
  is_mine: Bool,
}

export query list(staff: Staff) -> List<Account> {
  database.members().list().items.map(member => Account {
    id: member.id,
    place: database.state().places.get(member.id),
    email: member.name,
    role: roles.with_rank(member.role),
    standing: standing_of(member),
    is_mine: member.id == staff.id,
  })
}

pub fn standing_of(member: members.Member) -> Standing {
  if member.disabled { :disabled } else if member.invited { :invited } else { :joined }
}

// Nobody invited the first organizer, so they say for themselves who they are.
export mutation take_place(staff: Staff, edit db: State, id: PersonId) {
  give_place(edit db, staff.id, id)
}

fn give_place(edit db: State, account_id: Str, id: PersonId) {
  check_is_living(db, id)
  if db.places.get(account_id) is some(held) {
    if held == id { return }
    fail calls.invalid("That account already belongs to {recorded(db, held).name}.")
  }

  if db.account_of(id) is not none {
    fail calls.invalid("{recorded(db, id).name} already has an account.")
  }

  db.places.insert(account_id, id)
}

// Mails someone a link. Until they've used it, inviting them again sends a new one. Checking the
// mail settings needs a port, which a transaction can't use, so Invitation's `save` is that.
export mutation invite(_: Staff, id: PersonId, email: Text) -> After<Invitation, ()> {
  account_mail.check_can_send()
  After(Invitation { id, email })
}

data Invitation { id: PersonId, email: Text }

Invitation is backend.Change {
  fn save(self, staff: Staff, edit db: State, edit tx: Tx) {
    member = password_reset.invite(edit tx, @email, members.as_staff(staff), database)
    give_place(edit db, member.id, @id)
  }
}

export mutation set_role(staff: Staff, edit _db: State, edit tx: Tx, id: Text, role: Role) {
  members.set_role(edit tx, id, role.rank(), members.as_staff(staff), database)
}

// Someone who is disabled is signed out and can't sign in, but keeps their place.
export mutation set_disabled(
  staff: Staff,
  edit _db: State,
  edit tx: Tx,
  id: Text,
  is_disabled: Bool,
) {
  if is_disabled {
    members.disable(edit tx, id, members.as_staff(staff), database)
  } else {
    members.enable(edit tx, id, members.as_staff(staff), database)
  }
}

// Frees a person's place, so that they can be invited at another address. Their news stays.
export mutation remove(staff: Staff, edit db: State, edit tx: Tx, id: Text) {
  member = tx.members.get(id) else fail calls.not_found("That account has been removed.")
  if standing_of(member) is :joined {
    fail calls.invalid("They've joined, so disable their account before you remove it.")
  }

  members.remove_account(edit tx, id, members.as_staff(staff), database)
  db.places.remove(id)
}

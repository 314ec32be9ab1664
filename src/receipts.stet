// Who has opened a post, and who is coming to its gathering.
import calls { Seen }
import server/backend { Now, Tx, User }
import ./access { OpenPost }
import ./addressee { Addressee }
import ./gathering { Answer }
import ./kinship { Kinship, Relative }
import ./passing_on { check_is_not_late }
import ./person { PersonId }
import ./post { Words }
import ./state { Receipt, RelayedAnswer, State }

export mutation mark_opened(user: User, edit db: State, id: Text) {
  reader = access.post(db, user, id).reader
  if not db.receipts.has((id, reader)) { db.receipts.insert((id, reader), Receipt {}) }
}

pub data Delivery { addressee: Addressee, is_opened: Bool }

// Tells the host whom they may still need to call.
export query deliveries(user: User, db: State, id: Text) -> List<Delivery> {
  (open, kin) = (access.post_to_host(db, user, id), access.family(db, user))
  open.post.recipients().map(person => Delivery {
    addressee: Addressee(db, kin, person),
    is_opened: db.receipts.has((id, person)),
  })
}

// `through` is the spokesperson who answered for them.
pub data Guest { relative: Relative, answer: Answer, through: Relative? }

// An elder for whom the reader can answer.
pub data SpokenFor { relative: Relative, answer: Answer? }

pub data GuestList {
  guests: List<Guest>,
  my_answer: Answer?,
  my_elders: List<SpokenFor>,
  is_open: Bool,
}

export query guest_list(user: User, db: State, now: Now, id: Text) -> GuestList {
  claim if succeeds {
    every guest in result.guests { is_rightly_listed(db, id, guest) }
  }

  // Nobody who has passed on is listed, or asked after.
  claim if succeeds {
    (every guest in result.guests { db.people.row(guest.relative.id)?.is_late != true })
      and every elder in result.my_elders { db.people.row(elder.relative.id)?.is_late != true }
  }

  (open, kin) = (access.post(db, user, id), access.family(db, user))
  my_elders = open.post.elders_of(open.reader).filter(elder => {
    not open.post.awaits(elder) and db.life_of(elder) != :late and db.own_answer(id, elder) is none
  })

  GuestList {
    guests: ([open.post.host] + open.post.recipients()).filter_map(
      person => guest(db, kin, open, person)
    ),
    my_answer: db.own_answer(id, open.reader),
    my_elders: my_elders.map(elder => SpokenFor {
      relative: kin.relative(elder),
      answer: guest(db, kin, open, elder)?.answer,
    }),
    is_open: open.words.gathers_after(now),
  }
}

// An answer is given as someone's own only if it is, and otherwise names who gave it.
spec fn is_rightly_listed(db: State, id: Text, listed: Guest) -> Bool {
  key = (id, listed.relative.id)
  if listed.through is some(spokesperson) {
    db.receipts.row(key)?.answer is none
      and db.relayed.row(key) == RelayedAnswer { answer: listed.answer, through: spokesperson.id }
  } else {
    db.receipts.row(key)?.answer == listed.answer
  }
}

fn guest(db: State, kin: Kinship, open: OpenPost, person: PersonId) -> Guest? {
  claim if result is some(listed) { is_rightly_listed(db, open.id, listed) }

  // The answer for an elder who was only removed from the tree stands.
  if db.life_of(person) is :late { return none }

  // A spokesperson may have answered, and then been dropped.
  if not open.post.has_reached(person) { return none }
  if db.own_answer(open.id, person) is some(own) {
    return Guest { relative: kin.relative(person), answer: own, through: none }
  }

  // A held edit keeps the answers, but the elder has to hear again, perhaps through someone else.
  given = try db.relayed.get((open.id, person))
  if open.post.spokesperson_of(person) != given.through or not open.shows_elder(person) {
    return none
  }

  Guest {
    relative: kin.relative(person),
    answer: given.answer,
    through: kin.relative(given.through),
  }
}

export mutation answer(
  user: User,
  edit db: State,
  edit tx: Tx,
  id: Text,
  start: Seen<Moment?>,
  choice: Answer,
) {
  open = access.post(db, user, id)
  check_takes_answers(open.words, start, tx.now)
  db.receipts.put((id, open.reader), Receipt { answer: choice })
}

export mutation answer_for(
  user: User,
  edit db: State,
  edit tx: Tx,
  id: Text,
  elder: PersonId,
  start: Seen<Moment?>,
  choice: Answer,
) {
  open = access.post_to_speak_for(db, user, id, elder)
  check_takes_answers(open.words, start, tx.now)
  check_is_not_late(db, elder)
  if open.post.awaits(elder) {
    fail calls.invalid("You can answer for them once they've heard.")
  }

  if db.own_answer(id, elder) is not none {
    fail calls.invalid("They have answered for themselves.")
  }

  db.relayed.put((id, elder), RelayedAnswer { answer: choice, through: open.reader })
}

// `start` is the time that they were shown, so they can't agree to another unawares.
fn check_takes_answers(words: Words, start: Seen<Moment?>, now: Moment) {
  start.check_unchanged(words.gathers_at())
  if words.gathering is none { fail calls.invalid("This news has no gathering.") }
  if not words.gathers_after(now) { fail calls.invalid("That gathering has already begun.") }
}

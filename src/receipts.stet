// Who has opened a post, and who is coming to its gathering.
import calls { Seen }
import server/backend { Now, Tx, User }
import ./access
import ./gathering { Answer }
import ./hosting { addressee, Addressee }
import ./kinship { Relative }
import ./state { Receipt, State }

export mutation mark_opened(user: User, edit db: State, id: Text) {
  reader = access.post(db, user, id).reader
  if not db.receipts.has((id, reader)) { db.receipts.insert((id, reader), Receipt {}) }
}

pub data Delivery { addressee: Addressee, is_opened: Bool }

// Tells the host whom they may still need to call.
export query deliveries(user: User, db: State, id: Text) -> List<Delivery> {
  (open, kin) = (access.post_to_host(db, user, id), access.family(db, user))
  open.post.recipients().map(person => Delivery {
    addressee: addressee(db, kin, person),
    is_opened: db.receipts.has((id, person)),
  })
}

pub data Guest { relative: Relative, answer: Answer }
pub data GuestList { guests: List<Guest>, my_answer: Answer?, is_open: Bool }

export query guest_list(user: User, db: State, now: Now, id: Text) -> GuestList {
  (open, kin) = (access.post(db, user, id), access.family(db, user))
  guests = ([open.post.host] + open.post.recipients()).filter_map(person => {
    some(Guest {
      relative: kin.relative(person),
      answer: try db.receipts.get((id, person))?.answer,
    })
  })

  GuestList {
    guests,
    my_answer: db.receipts.get((id, open.reader))?.answer,
    is_open: open.words.gathers_after(now),
  }
}

// `start` is the time that they were shown, so they can't agree to another unawares.
export mutation answer(
  user: User,
  edit db: State,
  edit tx: Tx,
  id: Text,
  start: Seen<Moment?>,
  choice: Answer,
) {
  open = access.post(db, user, id)
  start.check_unchanged(open.words.gathers_at())
  if open.words.gathering is none { fail calls.invalid("This news has no gathering.") }
  if not open.words.gathers_after(tx.now) {
    fail calls.invalid("That gathering has already begun.")
  }

  db.receipts.put((id, open.reader), Receipt { answer: choice })
}

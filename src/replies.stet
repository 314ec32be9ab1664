// The congratulations, blessings and questions under a post.
import calls
import server/backend { After, Tx, User }
import server/private_rows { Private }
import ./access
import ./hosting { random_id }
import ./kinship { Relative }
import ./kinship_rules { introduces }
import ./post { Message, Reply }
import ./state { State }

pub data ShownReply {
  key id: Text,
  writer: Relative,
  text: Text,
  at: Moment,
  is_among_elders: Bool,
  may_remove: Bool,
}

// The user may see it, and its writer is introduced to them by the saved ties.
spec fn is_rightly_shown(db: State, user: User, post_id: Text, shown: ShownReply) -> Bool {
  access.may_see_reply(db, user, post_id, shown.id)
    and db.replies.row((post_id, shown.id)) is some(saved)
    and introduces(db.family_tree(), db.places.row(user.id), saved.writer, shown.writer)
}

export query list(user: User, db: State, post_id: Text) -> List<ShownReply> {
  // However many replies there are, the answer is small enough to send.
  claim if succeeds { result.size <= 50 }
  claim if succeeds {
    every listed in result { is_rightly_shown(db, user, post_id, listed) }
  }

  (open, kin) = (access.post(db, user, post_id), access.family(db, user))
  var shown = List<ShownReply>()
  for row in db.replies.all().under(post_id) {
    invariant every earlier in shown { is_rightly_shown(db, user, post_id, earlier) }

    (id, reply) = (row.key().1, row.value())
    text = access.reply_text(db, user, post_id, id) else continue
    shown.push(ShownReply {
      id,
      writer: kin.relative(reply.writer),
      text,
      at: reply.at,
      is_among_elders: reply.is_among_elders,
      may_remove: open.may_remove(reply),
    })
  }

  shown.sorted_by(reply => reply.at)
}

export mutation add(
  _: User,
  post_id: Text,
  is_among_elders: Bool,
  text: Message,
) -> After<NewReply, ()> {
  claim if succeeds { result.value.is_among_elders == is_among_elders }

  After(NewReply { post_id, id: random_id(), is_among_elders, text })
}

data NewReply { post_id: Text, id: Text, is_among_elders: Bool, text: Message }

NewReply is backend.Change {
  fn save(self, user: User, edit db: State, edit tx: Tx) {
    // A reply that its writer kept from the wider family is marked, even once its post is out.
    claim if succeeds and @is_among_elders {
      db.replies.row((@post_id, @id))?.is_among_elders == true
    }

    open = access.post(db, user, @post_id)
    if @is_among_elders and open.part() is :reader {
      fail calls.forbidden("Only the host and the elders can write among themselves.")
    }

    // What's said while a post is held doesn't go out with it.
    is_among_elders = @is_among_elders or not open.post.is_out()
    reply = Reply {
      writer: open.reader,
      text: Private(@post_id, @text),
      at: tx.now,
      is_among_elders,
    }

    db.replies.insert((@post_id, @id), reply)
  }
}

export mutation remove(user: User, edit db: State, post_id: Text, id: Text) {
  access.check_may_remove_reply(db, user, post_id, id)
  db.replies.remove((post_id, id))
}

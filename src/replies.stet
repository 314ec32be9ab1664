// The congratulations, blessings and questions under a post.
import calls
import server/backend { After, Tx, User }
import server/private_rows { Private }
import /share/paging { replies_per_page }
import ./access
import ./ids { random_id }
import ./kinship { Relative }
import ./kinship_rules { introduces }
import ./post { Bookmark, Message, Reply }
import ./state { State }

pub data ShownReply {
  key id: Text,
  writer: Relative,
  text: Text,
  at: Moment,
  is_among_elders: Bool,
  may_remove: Bool,
}

// The user may see it, and its writer is introduced to them by the saved ties.
spec fn is_rightly_shown(db: State, user: User, post_id: Text, shown: ShownReply) -> Bool {
  access.may_see_reply(db, user, post_id, shown.id)
    and db.replies.row((post_id, shown.id)) is some(saved)
    and introduces(db.family_tree(), db.places.row(user.id), saved.writer, shown.writer)
}

// Both lists are oldest first. The page fetches `earlier_ids` with `with_ids`, and keeps them,
// since a reply never changes. `next_start` would show another page, and is none if there's no
// more.
pub data Thread { earlier_ids: List<Text>, newest: List<ShownReply>, next_start: Bookmark? }

// The newest page of replies, and any others from `start` on.
export query list(user: User, db: State, post_id: Text, start: Bookmark?) -> Thread {
  // However many replies there are, the screen opens with just one page of them.
  claim if succeeds { result.newest.size <= 50 }
  claim if succeeds and start is none { result.earlier_ids.is_empty() }
  claim if succeeds {
    every listed in result.newest { is_rightly_shown(db, user, post_id, listed) }
  }

  claim if succeeds {
    every id in result.earlier_ids { access.may_see_reply(db, user, post_id, id) }
  }

  claim if succeeds and result.next_start is some(next) {
    access.may_see_reply(db, user, post_id, next.id)
  }

  // A page is short, or has no button, only if the user has been given all that they may see.
  claim if succeeds and result.newest.size < 50 { result.next_start is none }
  claim if succeeds and result.next_start is none {
    every id: Text {
      if access.may_see_reply(db, user, post_id, id) {
        result.earlier_ids.has(id) or result.newest.map(listed => listed.id).has(id)
      }
    }
  }

  asked_for = if start is some(it) { access.count_replies_from(db, user, post_id, it) } else { 0 }
  wanted = max(asked_for, replies_per_page)
  ids = access.newest_replies(db, user, post_id, wanted + replies_per_page)
  (page_end, end) = (min(replies_per_page, ids.size), min(wanted, ids.size))
  Thread {
    earlier_ids: ids[page_end..end].reversed(),
    newest: shown_replies(db, user, post_id, ids[..page_end].reversed()),
    next_start: if end < ids.size { bookmark(db, post_id, ids[ids.size - 1]) } else { none },
  }
}

fn bookmark(db: State, post_id: Str, id: Str) -> Bookmark {
  Bookmark { at: db.replies.get((post_id, id))?.at else panic("the reply was just listed"), id }
}

pub type PageOfIds = List<Text> where it.size <= replies_per_page

// A reply that the user may not see is left out, just as one that has been removed is.
export query with_ids(user: User, db: State, post_id: Text, ids: PageOfIds) -> List<ShownReply> {
  claim if succeeds { result.size <= 50 }
  claim if succeeds {
    every listed in result { is_rightly_shown(db, user, post_id, listed) }
  }

  shown_replies(db, user, post_id, ids)
}

fn shown_replies(db: State, user: User, post_id: Text, ids: [Text]) -> List<ShownReply> {
  claim if succeeds {
    result.map(listed => listed.id) == ids.filter(id => access.may_see_reply(db, user, post_id, id))
  }

  claim if succeeds {
    every listed in result { is_rightly_shown(db, user, post_id, listed) }
  }

  (open, kin) = (access.post(db, user, post_id), access.family(db, user))
  var shown = List<ShownReply>()
  for id in ids {
    text = access.reply_text(db, user, post_id, id) else continue
    reply = db.replies.get((post_id, id)) else never
    shown.push(ShownReply {
      id,
      writer: kin.relative(reply.writer),
      text,
      at: reply.at,
      is_among_elders: reply.is_among_elders,
      may_remove: open.may_remove(reply),
    })
  }

  shown
}

export mutation add(
  _: User,
  post_id: Text,
  is_among_elders: Bool,
  text: Message,
) -> After<NewReply, ()> {
  claim if succeeds { result.value.is_among_elders == is_among_elders }

  After(NewReply { post_id, id: random_id(), is_among_elders, text })
}

data NewReply { post_id: Text, id: Text, is_among_elders: Bool, text: Message }

NewReply is backend.Change {
  fn save(self, user: User, edit db: State, edit tx: Tx) {
    // A reply that its writer kept from the wider family is marked, even once its post is out.
    claim if succeeds and @is_among_elders {
      db.replies.row((@post_id, @id))?.is_among_elders == true
    }

    open = access.post(db, user, @post_id)
    if @is_among_elders and open.part() is :reader {
      fail calls.forbidden("Only the host and the elders can write among themselves.")
    }

    // What's said while a post is held doesn't go out with it.
    is_among_elders = @is_among_elders or not open.post.is_out()
    reply = Reply {
      writer: open.reader,
      text: Private(@post_id, @text),
      at: open.post.date_for_reply(tx.now),
      is_among_elders,
    }

    db.replies.insert((@post_id, @id), reply)
  }
}

export mutation remove(user: User, edit db: State, post_id: Text, id: Text) {
  access.check_may_remove_reply(db, user, post_id, id)
  db.replies.remove((post_id, id))
}

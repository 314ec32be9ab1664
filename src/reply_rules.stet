// How replies may change, and how they're dated. It's one group of State.rules. `actor` is who made
// the change.
import server/saved_state { Tx }
import ./person { PersonId }
import ./state { State }

pub fn keep(before: State, after: State, actor: PersonId?, edit tx: Tx) {
  kept_replies = tx.keeps_rule(
    "a reply is its writer's, and only they or the host can remove it",
    only_own_replies(before, after, actor),
  )
  proved require kept_replies

  kept_marks = tx.keeps_rule(
    "a reply to a held post is marked as among the elders",
    held_replies_are_marked(before, after),
  )
  proved require kept_marks

  // A spokesperson reads the replies that are dated from their naming on, so these two keep replies
  // and namings in the order in which they happened.
  kept_namings = tx.keeps_rule(
    "a spokesperson's naming is dated after every earlier reply",
    namings_follow_replies(before, after),
  )
  proved require kept_namings

  kept_dates = tx.keeps_rule(
    "a reply is dated no earlier than its post's namings",
    replies_follow_namings(before, after),
  )
  proved require kept_dates
}

fn only_own_replies(before: State, after: State, actor: PersonId?) -> Bool {
  after.replies.all_changes(before.replies, (key, was, now) => match now {
    some(reply) => was is none and reply.writer == actor
    none => was?.writer == actor or before.is_host(key.0, actor)
  })
}

fn held_replies_are_marked(before: State, after: State) -> Bool {
  after.replies.all_changes(before.replies, (key, _, now) => {
    now?.is_among_elders != false or before.posts.get(key.0)?.is_out() == true
  })
}

// A spokesperson who is given another elder keeps their date.
fn namings_follow_replies(before: State, after: State) -> Bool {
  after.posts.all_changes(before.posts, (id, old_post, new_post) => {
    last_reply_at = before.last_reply_at(id)
    (some(was), some(now)) = (old_post, new_post) else return true
    now.spokespeople.all((_, named) => {
      was.spokespeople.any((_, earlier) => earlier == named)
        or if last_reply_at is some(at) { at < named.since } else { true }
    })
  })
}

fn replies_follow_namings(before: State, after: State) -> Bool {
  after.replies.all_changes(before.replies, (key, _, now) => {
    (some(reply), some(post)) = (now, after.posts.get(key.0)) else return true
    post.spokespeople.all((_, named) => named.since <= reply.at)
  })
}

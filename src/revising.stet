// How a host changes what a post says, who gets it or who carries it, after sending it.
import calls { Edit, Seen }
import server/backend { Tx, User }
import ./access
import ./audience { Group, readers_for }
import ./calling_off { hosts_a_gathering }
import ./kinship { Kinship, Relative }
import ./notices
import ./person { PersonId }
import ./post { Post, Words }
import ./spokespeople { can_speak_for, check_can_speak_for }
import ./state { State }
import ./tree { Tree }

// Nothing in this file may send a post past its elders.
spec fn is_still_held(db: State, id: Text) -> Bool {
  db.posts.row(id) is some(saved) and post.is_held(saved)
}

// `is_held` stops an edit that was meant for the elders' eyes if the post has gone out meanwhile.
export mutation reword(
  user: User,
  edit db: State,
  edit tx: Tx,
  id: Text,
  is_held: Seen<Bool>,
  change: Edit<Words>,
) -> Words {
  claim if is_still_held(old db, id) { is_still_held(db, id) }

  // What its host wrote for the elders to hear doesn't go straight to the family.
  claim if succeeds and is_held.value { is_still_held(db, id) }

  claim notices.mailings() <= 1

  // The guests are told that it's off just when its host removes a gathering that hasn't begun.
  claim before notices.send_for_call_off(after, _, post_id, post) {
    post_id == id
      and hosts_a_gathering(old db, user, id, post, old tx.now)
      and after.posts.row(id) is some(saved)
      and any words: Words { saved.says(words) and words.gathering is none }
  }

  claim if succeeds and result.gathering is none and (old db).posts.row(id) is some(was) {
    if hosts_a_gathering(old db, user, id, was, old tx.now) { notices.send_for_call_off called }
  }

  open = access.post_to_host(db, user, id)
  is_held.check_unchanged(
    not open.post.is_out(),
    message: "This has just gone out to the family. Save again to change it for everyone.",
  )
  words = change.over(open.words)
  if words == open.words { return words }
  has_moved = words.gathers_at() != open.words.gathers_at()
  if words.gathering is some(gathering) and (has_moved or gathering.starts_at() is none) {
    gathering.check_is_ahead(tx.now)
  }

  // A gathering at another time is fresh news, and everyone has to answer again.
  if has_moved { db.forget_receipts(id) }

  db.reword_post(id, words, tx.now)

  // Mail goes in any order, so a call-off could arrive after the new invitation.
  if words.gathering is not none and open.words.gathering is none {
    notices.withdraw_call_off(edit tx, id, open.post.recipients())
  }

  has_new_venue = words.gathering?.venue != open.words.gathering?.venue
  if words.gathering is none and open.words.gathers_after(tx.now) {
    notices.send_for_call_off(db, edit tx, id, open.post)
  } else if has_new_venue and not has_moved and open.post.is_out() and words.gathers_after(tx.now) {
    notices.send_for_new_venue(db, edit tx, id, open.post)
  } else {
    notices.send_for(db, edit tx, id, if has_moved { none } else { open.post })
  }

  words
}

// How a post's readers would change if its groups were looked up in today's tree. `refusal` says
// why they can't be.
pub data Drift { added: List<Relative>, dropped: List<Relative>, refusal: Text? = none }

fn Drift.new(kin: Kinship, post: Post) -> Drift {
  current = readers_for(kin.tree, post.groups, post.host)
  Drift {
    added: kin.relatives(current.filter(id => not post.readers.has(id))),
    dropped: kin.relatives(post.readers.keys().filter(id => not current.has(id))),
    refusal: why_not_update(kin.tree, post.groups, current),
  }
}

// A host can't change a post's groups, so couldn't give it back to those who lost it.
fn why_not_update(tree: Tree, groups: [Group], readers: [PersonId]) -> Text? {
  start = "You can't update who gets this, because"
  if groups.any(group => audience.is_uprooted(tree, group)) {
    return "{start} one of its groups is built on someone who has been removed from the tree."
  }

  if readers.is_empty() { "{start} nobody would be left to read it." } else { none }
}

export query drift(user: User, db: State, id: Text) -> Drift {
  Drift(access.family(db, user), access.post_to_host(db, user, id).post)
}

export mutation readdress(user: User, edit db: State, edit tx: Tx, id: Text, seen: Seen<Drift>) {
  claim notices.mailings() <= 1
  claim if is_still_held(old db, id) { is_still_held(db, id) }

  (open, kin) = (access.post_to_host(db, user, id), access.family(db, user))
  current = Drift(kin, open.post)
  if current.refusal is some(why) { fail calls.invalid(why) }
  seen.check_unchanged(current)
  readers = Set.of(readers_for(kin.tree, open.post.groups, open.post.host))
  db.readdress_post(id, readers, tx.now)
  notices.send_for(db, edit tx, id, open.post)
}

// Names, replaces or drops an elder's spokesperson. `seen` is the one whom the host was shown.
export mutation change_spokesperson(
  user: User,
  edit db: State,
  edit tx: Tx,
  id: Text,
  elder: PersonId,
  seen: Seen<PersonId?>,
  named: PersonId?,
) {
  claim notices.mailings() <= 1
  claim if succeeds {
    is_still_held(db, id) and db.posts.row(id)?.spokesperson_of(elder) == named
  }

  claim if succeeds and named is some(person) { can_speak_for(db, person, elder) }

  // The harm to rule out is that what the elders have said is opened to someone else.
  claim if succeeds and (old db).posts.row(id) is some(was) and db.posts.row(id) is some(now) {
    every reply_id: Text, someone: PersonId {
      if db.replies.row((id, reply_id)) is some(said) and access.is_for_them(now, said, someone) {
        access.is_for_them(was, said, someone)
      }
    }
  }

  open = access.post_to_host(db, user, id)
  if open.post.is_out() {
    fail calls.invalid("This has already gone out to the family.")
  }

  if not open.post.awaits(elder) {
    fail calls.invalid("A spokesperson can only be changed for an elder who hasn't heard.")
  }

  seen.check_unchanged(open.post.spokesperson_of(elder))
  if named is some(person) { check_can_speak_for(db, person, elder) }
  if named == open.post.spokesperson_of(elder) { return }
  db.set_spokesperson(id, elder, named, tx.now)
  notices.send_for(db, edit tx, id, open.post)
}

// How a saved post may change. It's one group of State.rules. `actor` is who made the change.
import server/saved_state { Tx }
import server/store
import ./person { Person, PersonId }
import ./post { Post }
import ./state { State }

pub fn keep(before: State, after: State, actor: PersonId?, edit tx: Tx) {
  kept_hosts = tx.keeps_rule(
    "only its host writes, edits, releases, readdresses or takes down a post",
    after.posts.all_changes(before.posts, (_, was, now) => is_left_to_host(was, now, actor)),
  )
  proved require kept_hosts

  kept_apart = tx.keeps_rule(
    "a release, an acknowledgment, or a change of readers or spokespeople, comes with no other",
    after.posts.all_changes(before.posts, (_, was, now) => decisions_come_alone(was, now)),
  )
  proved require kept_apart

  kept_readers = tx.keeps_rule(
    "no change leaves a post without readers",
    after.posts.all_changes(before.posts, (_, was, now) => keeps_some_readers(was, now)),
  )
  proved require kept_readers

  kept_elders = tx.keeps_rule(
    "only an elder or their spokesperson acknowledges, and nobody changes which elders were named",
    after.posts.all_changes(
      before.posts,
      (_, was, now) => elders_speak_or_are_spoken_for(was, now, actor),
    ),
  )
  proved require kept_elders

  kept_living = tx.keeps_rule(
    "only a living elder hears or is given a spokesperson, and only the living say who has heard",
    after.posts.all_changes(
      before.posts,
      (_, was, now) => only_the_living_hear(was, now, actor, before.people),
    ),
  )
  proved require kept_living

  kept_spokespeople = tx.keeps_rule(
    "a spokesperson changes only while the post is held for their elder, and isn't that elder",
    after.posts.all_changes(
      before.posts,
      (_, was, now) => spokespeople_are_for_awaited_elders(was, now),
    ),
  )
  proved require kept_spokespeople

  kept_words = tx.keeps_rule(
    "the elders are asked again if a held post is edited",
    after.posts.all_changes(before.posts, (_, was, now) => edits_are_heard_again(was, now)),
  )
  proved require kept_words

  kept_hearing = tx.keeps_rule(
    "an elder has heard only the words that they acknowledged",
    after.posts.all_changes(before.posts, (_, was, now) => hearing_follows_the_words(was, now)),
  )
  proved require kept_hearing

  kept_out = tx.keeps_rule(
    "news that has gone out is never held again",
    after.posts.all_changes(before.posts, (_, was, now) => stays_out(was, now)),
  )
  proved require kept_out
}

// Below, `before` is none for a new post, and `after` is none for one that's taken down.

// All that anyone else can do to a post is add an acknowledgment.
fn is_left_to_host(before: Post?, after: Post?, actor: PersonId?) -> Bool {
  was = before else return after?.host == actor
  now = after else return was.host == actor
  if was.host == actor { return now.host == was.host }
  now == Post { ..was, acknowledged: now.acknowledged, heard_through: now.heard_through }
    and was.acknowledged.all((elder, _) => now.acknowledged.has(elder))
}

// Each of these can show a post to more people, so none may ride along with another change.
fn decisions_come_alone(before: Post?, after: Post?) -> Bool {
  now = after else return true
  was = before else return now.released_at is none
  if now.released_at != was.released_at {
    return now == Post { ..was, released_at: now.released_at }
  }

  if now.readers != was.readers {
    return now == Post { ..was, readers: now.readers, added_at: now.added_at }
  }

  if now.spokespeople != was.spokespeople {
    return now == Post { ..was, spokespeople: now.spokespeople }
  }

  now.acknowledged.all((elder, _) => was.acknowledged.has(elder))
    or now == Post { ..was, acknowledged: now.acknowledged, heard_through: now.heard_through }
}

// An earlier version could leave a post with none, and that one may still be changed in other ways.
pub fn keeps_some_readers(before: Post?, after: Post?) -> Bool {
  now = after else return true
  not now.readers.is_empty() or before?.readers.is_empty() == true
}

// A spokesperson's word is saved as theirs, and whichever word came first stands.
pub fn elders_speak_or_are_spoken_for(before: Post?, after: Post?, actor: PersonId?) -> Bool {
  now = after else return true
  was = before else return now.acknowledged.is_empty()
  now.elders == was.elders and now.acknowledged.all((elder, _) => {
    through = now.heard_through.get(elder)
    if was.acknowledged.has(elder) { return through == was.heard_through.get(elder) }
    if through is none {
      elder == actor
    } else {
      through == actor and was.spokesperson_of(elder) == actor
    }
  })
}

// Someone who has passed on, or been removed, hears nothing more, is given no spokesperson, and
// can't say that an elder has heard. Their account can still answer for one, as answer_rules.stet
// allows.
fn only_the_living_hear(
  before: Post?,
  after: Post?,
  actor: PersonId?,
  people: store.Table<PersonId, Person>,
) -> Bool {
  now = after else return true
  is_actor_living = actor is some(id) and people.get(id)?.is_late == false
  now.acknowledged.all((elder, _) => {
    before?.acknowledged.has(elder) == true
      or (is_actor_living and people.get(elder)?.is_late == false)
  })
    and now.spokespeople.all((elder, named) => {
      before?.spokespeople.get(elder) == named or people.get(elder)?.is_late == false
    })
}

fn spokespeople_are_for_awaited_elders(before: Post?, after: Post?) -> Bool {
  now = after else return true
  was = before else return now.spokespeople.all((elder, it) => now.awaits(elder) and it.id != elder)
  was.spokespeople.all((elder, _) => is_fair_change(was, now, elder))
    and now.spokespeople.all((elder, _) => is_fair_change(was, now, elder))
}

fn is_fair_change(was: Post, now: Post, elder: PersonId) -> Bool {
  now.spokespeople.get(elder) == was.spokespeople.get(elder)
    or (not was.is_out() and was.awaits(elder) and now.spokesperson_of(elder) != elder)
}

// An elder's acknowledgment can't send out words that they haven't read.
fn edits_are_heard_again(before: Post?, after: Post?) -> Bool {
  (some(was), some(now)) = (before, after) else return true
  was.is_out() or now.words == was.words or now.acknowledged.is_empty()
}

// An elder counts as having heard a post from when they acknowledge it until its words change.
pub fn hearing_follows_the_words(before: Post?, after: Post?) -> Bool {
  (some(was), some(now)) = (before, after) else return true
  now.acknowledged.all((elder, _) => {
    now.hearing(elder)
      == if now.words != was.words {
        :before_edit
      } else if was.acknowledged.has(elder) {
        was.hearing(elder)
      } else {
        :heard
      }
  })
}

fn stays_out(before: Post?, after: Post?) -> Bool {
  (some(was), some(now)) = (before, after) else return true
  now.is_out() or not was.is_out()
}

// How a saved post may change. State.rules applies each of these to every change. `before` is none
// for a new post, `after` is none for one that's taken down, and `actor` is who made the change.
import server/store
import ./person { Person, PersonId }
import ./post { Post }

// All that anyone else can do to a post is add an acknowledgment.
pub fn is_left_to_host(before: Post?, after: Post?, actor: PersonId?) -> Bool {
  was = before else return after?.host == actor
  now = after else return was.host == actor
  if was.host == actor { return now.host == was.host }
  now == Post { ..was, acknowledged: now.acknowledged, heard_through: now.heard_through }
    and was.acknowledged.all((elder, _) => now.acknowledged.has(elder))
}

// Each of these can show a post to more people, so none may ride along with another change.
pub fn decisions_come_alone(before: Post?, after: Post?) -> Bool {
  now = after else return true
  was = before else return now.released_at is none
  if now.released_at != was.released_at {
    return now == Post { ..was, released_at: now.released_at }
  }

  if now.readers != was.readers {
    return now == Post { ..was, readers: now.readers, added_at: now.added_at }
  }

  if now.spokespeople != was.spokespeople {
    return now == Post { ..was, spokespeople: now.spokespeople }
  }

  now.acknowledged.all((elder, _) => was.acknowledged.has(elder))
    or now == Post { ..was, acknowledged: now.acknowledged, heard_through: now.heard_through }
}

// An earlier version could leave a post with none, and that one may still be changed in other ways.
pub fn keeps_some_readers(before: Post?, after: Post?) -> Bool {
  now = after else return true
  not now.readers.is_empty() or before?.readers.is_empty() == true
}

// A spokesperson's word is saved as theirs, and whichever word came first stands.
pub fn elders_speak_or_are_spoken_for(before: Post?, after: Post?, actor: PersonId?) -> Bool {
  now = after else return true
  was = before else return now.acknowledged.is_empty()
  now.elders == was.elders and now.acknowledged.all((elder, _) => {
    through = now.heard_through.get(elder)
    if was.acknowledged.has(elder) { return through == was.heard_through.get(elder) }
    if through is none {
      elder == actor
    } else {
      through == actor and was.spokesperson_of(elder) == actor
    }
  })
}

// Someone who has passed on hears nothing more, is given no spokesperson, and speaks for nobody.
pub fn only_the_living_hear(
  before: Post?,
  after: Post?,
  actor: PersonId?,
  people: store.Table<PersonId, Person>,
) -> Bool {
  now = after else return true
  is_actor_living = actor is some(id) and people.get(id)?.is_late == false
  now.acknowledged.all((elder, _) => {
    before?.acknowledged.has(elder) == true
      or (is_actor_living and people.get(elder)?.is_late == false)
  })
    and now.spokespeople.all((elder, named) => {
      before?.spokespeople.get(elder) == named or people.get(elder)?.is_late == false
    })
}

pub fn spokespeople_are_for_awaited_elders(before: Post?, after: Post?) -> Bool {
  now = after else return true
  was = before else return now.spokespeople.all((elder, it) => now.awaits(elder) and it.id != elder)
  was.spokespeople.all((elder, _) => is_fair_change(was, now, elder))
    and now.spokespeople.all((elder, _) => is_fair_change(was, now, elder))
}

fn is_fair_change(was: Post, now: Post, elder: PersonId) -> Bool {
  now.spokespeople.get(elder) == was.spokespeople.get(elder)
    or (not was.is_out() and was.awaits(elder) and now.spokesperson_of(elder) != elder)
}

// A spokesperson reads the replies that are dated from their naming on, so that has to be after
// every reply that's there. One who is given another elder keeps their date.
pub fn namings_follow_replies(before: Post?, after: Post?, last_reply_at: Moment?) -> Bool {
  (some(was), some(now)) = (before, after) else return true
  now.spokespeople.all((_, named) => {
    was.spokespeople.any((_, earlier) => earlier == named)
      or if last_reply_at is some(at) { at < named.since } else { true }
  })
}

// An elder's acknowledgment can't send out words that they haven't read.
pub fn edits_are_heard_again(before: Post?, after: Post?) -> Bool {
  (some(was), some(now)) = (before, after) else return true
  was.is_out() or now.words == was.words or now.acknowledged.is_empty()
}

// An elder counts as having heard a post from when they acknowledge it until its words change.
pub fn hearing_follows_the_words(before: Post?, after: Post?) -> Bool {
  (some(was), some(now)) = (before, after) else return true
  now.acknowledged.all((elder, _) => {
    now.hearing(elder)
      == if now.words != was.words {
        :before_edit
      } else if was.acknowledged.has(elder) {
        was.hearing(elder)
      } else {
        :heard
      }
  })
}

pub fn stays_out(before: Post?, after: Post?) -> Bool {
  (some(was), some(now)) = (before, after) else return true
  now.is_out() or not was.is_out()
}

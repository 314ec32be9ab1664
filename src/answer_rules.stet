// How the answers to a gathering, and who has opened a post, may change. It's one group of
// State.rules. `actor` is who made the change.
import server/saved_state { Tx }
import ./person { PersonId }
import ./state { State }

pub fn keep(before: State, after: State, actor: PersonId?, edit tx: Tx) {
  kept_receipts =
    tx.keeps_rule("nobody answers in someone else's name", only_own_receipts(before, after, actor))
  proved require kept_receipts

  kept_relayed = tx.keeps_rule(
    "only their spokesperson answers for an elder, who has heard, and hasn't answered or passed on",
    only_spokespeople_relay(before, after, actor),
  )
  proved require kept_relayed
}

// A host clears everyone's, by changing a gathering's time or taking its post down.
fn only_own_receipts(before: State, after: State, actor: PersonId?) -> Bool {
  after.receipts.all_changes(before.receipts, (key, _, now) => {
    key.1 == actor or (now is none and before.is_host(key.0, actor))
  })
}

// This lets through an elder who has been removed from the tree, and a spokesperson who is late.
fn only_spokespeople_relay(before: State, after: State, actor: PersonId?) -> Bool {
  after.relayed.all_changes(before.relayed, (key, _, now) => match now {
    some(given) => given.through == actor
      and before.posts.get(key.0) is some(post)
      and post.spokesperson_of(key.1) == actor
      and not post.awaits(key.1)
      and before.people.get(key.1)?.is_late != true
      and before.own_answer(key.0, key.1) is none
    none => before.is_host(key.0, actor)
  })
}

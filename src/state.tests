// These tests break each rule in `State.rules` on purpose. The mutations never do, so nothing else
// would notice if a rule were weakened or removed.
import ./post { Spokesperson }

fn words(headline: Str) -> Private<Words> { Private("1", Words { headline, message: "Come." }) }

// Bo and Cy are its elders, Bo speaks for Cy, and Di is the wider family.
fn anns_post() -> Post {
  Post {
    host: 1,
    words: words("A girl"),
    groups: [],
    readers: Set.of([4]),
    elders: Set.of([2, 3]),
    posted_at: Moment.epoch(),
    spokespeople: Map.of([3], elder => (elder, Spokesperson { id: 2, since: Moment.epoch() })),
  }
}

fn dis_reply() -> Reply {
  Reply { writer: 4, text: Private("out", "Ayekoo!"), at: Moment.epoch(), is_among_elders: false }
}

fn cys_reply() -> Reply { Reply { ..dis_reply(), writer: 3, is_among_elders: true } }

fn change_held(edit current: State, change: fn(edit Post)) {
  _ = current.posts.update("held", change)
}

fn mark_heard(edit current: State, elder: PersonId) {
  change_held(edit current, held => { held.acknowledged[elder] = Moment.epoch() })
}

fn mark_told(edit current: State, elder: PersonId, through: PersonId) {
  current.confirm_post("held", elder, through, Moment.epoch())
}

// Returns whether the rules let `user_id` make this edit. Ann has one post that's out, and one that
// Bo has acknowledged and Cy hasn't. Bo has told Cy of two more, and each has answered one for Cy.
// Flo is person 5, and has no account.
fn is_allowed(user_id: Str, role: Int = 0, late: Str = "", make_edit: fn(edit State)) -> Bool {
  var before = State {}
  for name in ["ann", "bo", "cy", "di"] {
    id = before.add_person(Person { name, is_late: name == late })
    before.places.insert(name, id)
  }

  _ = before.add_person(Person { name: "flo" })
  before.parentage.insert((1, 2), Tie {})
  before.posts.insert("held", anns_post())
  mark_heard(edit before, 2)
  for id in ["told", "answered"] {
    before.posts.insert(id, anns_post())
    before.confirm_post(id, 3, 2, Moment.epoch())
  }

  before.relayed.insert(("told", 3), RelayedAnswer { answer: :from_afar, through: 2 })
  before.receipts.insert(("answered", 3), Receipt { answer: :from_afar })
  before.replies.insert(("held", "1"), cys_reply())
  before.replies.insert(("out", "1"), dis_reply())
  before.replies.insert(("out", "while held"), cys_reply())
  before.posts.insert("out", Post { ..anns_post(), released_at: Moment.epoch() })
  var after = copy before, tx = saved_state.fake_tx(user_id, Moment.epoch(), role)
  make_edit(edit after)
  saved_state.run_rules(before, after, edit tx)
  tx.broken_rule is none  // It's an Error, whose text() is the rule's message, or else its name.
}

test "an organizer gives an account its place, which never changes" {
  expect is_allowed("ann", Role.organizer.rank(), current => current.places.put("flo", 5))
  expect not is_allowed("flo", current => current.places.put("flo", 5))
  expect not is_allowed("ann", Role.organizer.rank(), current => current.places.put("ann", 5))
}

test "an account belongs to someone in the tree, who has no other" {
  organizer = Role.organizer.rank()
  expect not is_allowed("ann", organizer, current => current.places.put("flo", 9))
  expect not is_allowed("ann", organizer, current => current.places.put("flo", 4))
  expect not is_allowed("ann", organizer, current => current.people.remove(4))
  expect is_allowed("ann", organizer, current => current.people.remove(5))
}

test "a person's id is never used again" {
  (organizer, ama) = (Role.organizer.rank(), Person { name: "Ama" })
  expect is_allowed("ann", organizer, current => _ = current.add_person(ama))
  for id in [0, 6] {
    expect not is_allowed("ann", organizer, current => current.people.put(id, ama))
  }

  expect not is_allowed("ann", organizer, current => {
    current.people.remove(5)
    current.last_person_id = 4
  })
}

test "only an organizer changes the family tree" {
  ama = Person { name: "Ama" }
  expect is_allowed("ann", Role.organizer.rank(), current => current.people.put(1, ama))
  expect not is_allowed("bo", current => current.people.put(1, ama))
  expect not is_allowed("bo", current => current.parentage.remove((1, 2)))
  expect not is_allowed("bo", current => current.marriages.put((2, 3), Tie {}))
}

test "nobody is their own ancestor" {
  for last_child in 1..=4 {
    is_saved = is_allowed("ann", Role.organizer.rank(), current => {
      for pair in [(1, 2), (2, 3), (3, last_child)] { current.parentage.put(pair, Tie {}) }
    })

    expect is_saved == (last_child == 4)
  }
}

test "only its host writes, edits, releases, readdresses or takes down a post" {
  user = each("ann", "cy", "di", "")
  what = each(0..5)
  is_saved = is_allowed(user, Role.organizer.rank(), current => match what {
    0 => current.posts.put("new", anns_post())
    1 => current.posts.put("held", Post { ..anns_post(), words: words("A boy") })
    2 => change_held(edit current, held => { held.released_at = Moment.epoch() })
    3 => change_held(edit current, held => { held.readers.add(5) })
    else => current.posts.remove("held")
  })

  expect is_saved == (user == "ann")
}

test "a release, an acknowledgment or a change of readers comes with no other change to its post" {
  held = Post { ..anns_post(), acknowledged: Map.of([2], elder => (elder, Moment.epoch())) }
  (now, readers, reworded) =
    (Moment.epoch(), Set.of([4, 5]), Post { ..anns_post(), words: words("A boy") })
  for post in [Post { ..held, released_at: now }, Post { ..held, readers }, copy reworded] {
    expect is_allowed("ann", current => current.posts.put("held", post))
  }

  for post in [
    Post { ..held, released_at: now, readers },
    Post { ..reworded, released_at: now },
    Post { ..reworded, readers },
  ] {
    expect not is_allowed("ann", current => current.posts.put("held", post))
  }

  expect not is_allowed("ann", current => current.posts.put("new", Post {
    ..anns_post(),
    released_at: now,
  }))
}

test "no change leaves a post without readers" {
  unread = Post { ..anns_post(), readers: Set() }
  expect not is_allowed("ann", current => current.posts.put("new", unread))
  expect not is_allowed("ann", current => change_held(edit current, held => {
    held.readers = Set()
  }))

  expect post_rules.keeps_some_readers(unread, Post { ..unread, released_at: Moment.epoch() })
}

test "nobody acknowledges in an elder's own name, or changes which elders were named" {
  expect is_allowed("cy", current => mark_heard(edit current, 3))
  expect not is_allowed(each("ann", "bo", "di"), current => mark_heard(edit current, 3))
  expect not is_allowed("ann", current => change_held(edit current, held => {
    held.elders = Set.of([2])
  }))
}

test "only an elder's spokesperson confirms for them, and the first word stands" {
  (user, through) = (each("ann", "bo", "cy", "di"), each(1..=4))
  expect is_allowed(user, current => mark_told(edit current, 3, through))
    == (user == "bo" and through == 2)

  // Bo has acknowledged in person.
  expect not is_allowed(user, current => mark_told(edit current, 2, through))

  heard = Post { ..anns_post(), acknowledged: Map.of([3], elder => (elder, Moment.epoch())) }
  told = Post { ..heard, heard_through: Map.of([3], elder => (elder, 2)) }
  expect not post_rules.elders_speak_or_are_spoken_for(told, heard, through)
}

fn name(edit current: State, post_id: Str, elder: PersonId, named: PersonId?) {
  current.set_spokesperson(post_id, elder, named, Moment.epoch())
}

test "only its host changes a spokesperson, alone, and while the post is held for that elder" {
  (user, named) = (each("ann", "bo", "cy", "di"), each(some(4), none))
  expect is_allowed(user, current => name(edit current, "held", 3, named)) == (user == "ann")
  expect not is_allowed("ann", current => name(edit current, "out", 3, named))

  // Bo has heard, Cy can't speak for Cy, and Di isn't an elder.
  for (elder, other) in [(2, 4), (3, 3), (4, 2)] {
    expect not is_allowed("ann", current => name(edit current, "held", elder, other))
  }

  expect not is_allowed("ann", current => current.posts.put("new", Post {
    ..anns_post(),
    elders: Set.of([2]),
  }))

  expect not is_allowed("ann", current => {
    name(edit current, "held", 3, named)
    current.reword_post("held", Words { headline: "A boy", message: "Come." }, Moment.epoch())
  })
}

test "nobody who has passed on hears, is spoken for or says who has heard" {
  late = each("ann", "bo", "cy", "di")
  expect is_allowed("cy", late: late, current => mark_heard(edit current, 3)) == (late != "cy")
  expect is_allowed("bo", late: late, current => mark_told(edit current, 3, 2))
    == (late is "ann" | "di")
  expect is_allowed("ann", late: late, current => name(edit current, "held", 3, 1))
    == (late != "cy")
  expect is_allowed("ann", late: late, current => name(edit current, "held", 3, none))
  given = RelayedAnswer { answer: :coming, through: 2 }
  expect is_allowed("bo", late: late, current => current.relayed.put(("told", 3), given))
    == (late != "cy")
}

test "namings and replies are dated in the order in which they happened" {
  (at, offset) = (Moment.epoch(), each(-1s, 0s, 1s))
  expect is_allowed("ann", current => change_held(edit current, held => {
    held.spokespeople[3] = Spokesperson { id: 4, since: at + offset }
  })) == (offset > 0s)

  reply = Reply { ..cys_reply(), at: at + offset }
  expect is_allowed("cy", current => current.replies.put(("held", "2"), reply)) == (offset >= 0s)
}

test "the elders are asked again if a held post is edited" {
  expect not is_allowed("ann", current => change_held(edit current, held => {
    held.words = words("A boy")
    held.edited_at = Moment.epoch() + 1s
  }))
}

test "an elder has heard only the words that they acknowledged" {
  (early, late) = (Moment.epoch(), Moment.epoch() + 1s)
  out = Post { ..anns_post(), released_at: early }
  heard = Post { ..out, acknowledged: Map.of([2], elder => (elder, early)) }
  edited = Post { ..heard, words: words("A boy"), edited_at: late }
  expect post_rules.hearing_follows_the_words(heard, edited)
  expect not post_rules.hearing_follows_the_words(heard, Post { ..edited, edited_at: early })
  expect not post_rules.hearing_follows_the_words(edited, Post { ..edited, edited_at: none })
  expect not post_rules.hearing_follows_the_words(Post { ..edited, acknowledged: Map() }, edited)

  // This dates an edit that never happened.
  expect not is_allowed("ann", current => change_held(edit current, held => {
    held.edited_at = late
  }))
}

test "news that has gone out is never held again" {
  expect not is_allowed("ann", current => current.posts.put("out", anns_post()))
}

test "nobody answers in someone else's name" {
  user = each("ann", "bo", "di")
  expect is_allowed(user, current => current.receipts.put(("out", 4), Receipt { answer: :coming }))
    == (user == "di")
}

test "only their spokesperson answers for an elder, who has heard and hasn't answered" {
  (user, id, through) =
    (each("ann", "bo", "cy", "di"), each("held", "told", "answered"), each(1..=4))
  given = RelayedAnswer { answer: :coming, through }
  expect is_allowed(user, current => current.relayed.put((id, 3), given))
    == (user == "bo" and id == "told" and through == 2)
  expect is_allowed(user, current => current.relayed.remove(("told", 3))) == (user == "ann")
}

test "a reply is its writer's, and only they or the host can remove it" {
  user = each("ann", "bo", "di", "")
  expect is_allowed(user, current => current.replies.put(("out", "2"), dis_reply()))
    == (user == "di")
  expect is_allowed(user, current => current.replies.remove(("out", "1"))) == (user is "ann" | "di")
}

test "a reply to a held post is marked as among the elders, and stays so" {
  unmarked = Reply { ..cys_reply(), is_among_elders: false }
  expect is_allowed("cy", current => current.replies.put(("held", "2"), cys_reply()))
  expect not is_allowed("cy", current => current.replies.put(("held", "2"), unmarked))
  expect not is_allowed("cy", current => current.replies.put(("out", "while held"), unmarked))

  // The last elder wrote it before their acknowledgment sent the post out.
  expect not is_allowed("cy", current => {
    mark_heard(edit current, 3)
    current.replies.put(("held", "2"), unmarked)
  })
}

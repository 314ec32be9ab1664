// These tests break each rule in `State.rules` on purpose. The mutations never do, so nothing else
// would notice if a rule were weakened or removed.

// Returns whether the rules let `user_id` make this edit.
fn is_allowed(user_id: Str, role: Int = 0, make_edit: fn(edit State)) -> Bool {
  var before = State {}
  before.places.insert("ann", 1)
  var after = copy before, tx = saved_state.fake_tx(user_id, Moment.epoch(), role)
  make_edit(edit after)
  saved_state.run_rules(before, after, edit tx)
  tx.broken_rule is none  // It's an Error, whose text() is the rule's message, or else its name.
}

test "an organizer gives an account its place, which never changes" {
  expect is_allowed("ann", Role.organizer.rank(), current => current.places.put("flo", 9))
  expect not is_allowed("flo", current => current.places.put("flo", 9))
  expect not is_allowed("ann", Role.organizer.rank(), current => current.places.put("ann", 9))
}

test "only an organizer changes the family tree" {
  ama = Person { name: "Ama" }
  expect is_allowed("ann", Role.organizer.rank(), current => current.people.put(1, ama))
  expect not is_allowed("bo", current => current.people.put(1, ama))
}

test "nobody is their own ancestor" {
  for last_child in 1..=4 {
    is_saved = is_allowed("ann", Role.organizer.rank(), current => {
      for pair in [(1, 2), (2, 3), (3, last_child)] { current.parentage.put(pair, Tie {}) }
    })

    expect is_saved == (last_child == 4)
  }
}

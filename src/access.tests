import calls { Edit, Seen }
import server/access_test { Customer }
import server/scenarios { TestClient, anonymous }
import server/two_worlds
import ./account
import ./audience { Circle, Group }
import ./helpers/mensahs { invited, invited_as, organized, signed_in, usual_four, Who }
import ./helpers/samples { birth, outdooring }
import ./helpers/steps {
  acknowledge, address_to, announce, announce_through, change_spokesperson, release, update_readers,
}
import ./hosting { Address }
import ./main { play }
import ./membership
import ./news
import ./person { PersonId }
import ./post { Bookmark, Words }
import ./receipts
import ./recording { Details }
import ./replies { PageOfIds }
import ./revising

// This fails if a user can see or change what's another's, or use what's only for organizers. It
// finds each export by itself. It reports that it can't post to `:everyone`, since that takes in
// the other user's relatives too. The two-worlds tests below do post to them.
test "each route keeps users apart" with scenarios {
  set_time_limit(5m)
  access_test.run(play, set_up_users, [
    :shared("/_calls/reset/*"),
    // The tree is everyone's, and a host may address or name anyone in it.
    :shared("/_calls/family/*"),
    :shared("/_calls/hosting/preview"),
    :shared("/_calls/hosting/locked_out"),
    :shared_input("POST /_calls/hosting/publish", "elders"),
    :shared_input("POST /_calls/hosting/publish", "around"),
    :shared_input("POST /_calls/hosting/publish", "previewed"),
    :shared_input("POST /_calls/revising/change_spokesperson", "named"),
  ])
}

// This is called for each of two users, on one server.
fn set_up_users(name: Str) -> Customer {
  organizer = signed_in("admin")
  (first_session, id) = newcomer(organizer, name)
  changed = first_session.post_call(Server.account.change_password("a-password", "a-password"))
  user = first_session.with_login(changed)
  (signed_out, other_id) = newcomer(organizer, "old-{name}")
  expect signed_out.post("/_calls/sign_out", "").status() == 204

  // The user has news for their own side of the family, which the other user mustn't see.
  (elder, elder_id) = newcomer(organizer, "elder-{name}")
  organizer.send(Server.recording.tie(id, :child, other_id))
  organizer.send(Server.recording.tie(id, :parent, elder_id))
  words = Words {
    ..outdooring("2030-01-01"),
    headline: "News from {name}",
    message: "Only for {name}'s elder",
  }

  // One post stays held, and the other goes out.
  groups = Circle.all.map(circle => Group.around(circle, elder_id))
  held_id = user.send(Server.hosting.publish(address_to(user, groups, [elder_id, other_id]), words))
  _ = user.send(Server.revising.reword(held_id, Seen.of(true), Edit.of(words, words)))
  to_elder = address_to(user, [:around(:household, elder_id)], [elder_id])
  post_id = user.send(Server.hosting.publish(to_elder, words))
  acknowledge(elder, post_id, words)
  _ = user.send(Server.revising.reword(post_id, Seen.of(false), Edit.of(words, words)))
  update_readers(user, post_id)
  user.send(Server.receipts.answer(post_id, Seen.of(words.gathers_at()), :coming))
  user.send(Server.replies.add(post_id, false, "A reply from {name}"))

  // The user speaks for an elder.
  spokespeople = Map.of([other_id], other => (other, id))
  through_user = Address { ..address_to(user, groups, [elder_id, other_id]), spokespeople }
  carried_id = user.send(Server.hosting.publish(through_user, words))
  user.send(Server.revising.change_spokesperson(carried_id, elder_id, Seen.of(none), id))
  user.send(Server.news.confirm(carried_id, other_id, Seen.of(words)))
  user.send(Server.receipts.answer_for(carried_id, other_id, Seen.of(words.gathers_at()), :coming))

  // This gives the posts' audiences someone new.
  organizer.send(Server.recording.add_relative([elder_id], :child, Details {
    name: "{name}'s sister",
  }))

  Customer {
    people: [user, elder],
    staff: [organizer],
    staff_only: ["/_calls/membership/*", "/_calls/recording/*"],
    refused: [(signed_out, "/_calls/account/me /_calls/family/* /_calls/news/* /_calls/hosting/*")],
  }
}

fn newcomer(organizer: TestClient, name: Str) -> (TestClient, PersonId) {
  id = organizer.send(Server.recording.add_person(Details { name: "A relative" }))
  (invited_as(organizer, id, name), id)
}

// two_worlds can't make up these calls, since their arguments have to agree with each other. So
// each outsider sends them about someone else's post, and then about one of their own.
fn pry(outsiders: [TestClient], id: Text, words: Words) {
  groups: List<Group> = [:everyone, :around(:descendants_and_spouses, Who.akosua.id())]
  elders: List<PersonId> = [Who.kwame.id(), Who.akosua.id()]
  for outsider in outsiders {
    // It has too many searches to try them all, so these are the ones that would find the post.
    for search in ["", words.headline, words.message, "Ama Boateng"] {
      _ = outsider.post_call(Server.news.feed(search, 1))
    }

    act_on(outsider, id, words)
    previewing = Server.hosting.preview(groups, elders)
    readers = previewing.result_in(outsider.post_call(previewing).body)?.readers else []
    me = Server.account.me().result_in(outsider.post_call(Server.account.me()).body)?.place else 0
    spokespeople = Map.of([Who.akosua.id()], elder => (elder, me))
    address = Address { groups, previewed: readers.map(it => it.relative.id), elders, spokespeople }
    publishing = Server.hosting.publish(address, words)
    if publishing.result_in(outsider.post_call(publishing).body) is some(own) {
      act_on(outsider, own, words)
      _ = outsider.post_call(publishing)  // in place of the one that they just took down
    }
  }
}

fn act_on(someone: TestClient, id: Text, words: Words) {
  _ = someone.post_call(Server.news.acknowledge(id, Seen.of(words)))
  _ = someone.post_call(Server.news.confirm(id, Who.akosua.id(), Seen.of(words)))
  _ = someone.post_call(
    Server.revising.change_spokesperson(id, Who.kwame.id(), Seen.of(none), Who.abena.id())
  )
  start = Seen.of(words.gathers_at())
  _ = someone.post_call(Server.receipts.answer(id, start, :coming))
  _ = someone.post_call(Server.receipts.answer_for(id, Who.akosua.id(), start, :coming))
  for is_held in [true, false] {
    _ = someone.post_call(Server.revising.reword(id, Seen.of(is_held), Edit.of(words, words)))
  }

  listing = Server.replies.list(id, Bookmark { at: Moment.epoch(), id: "" })
  listed = listing.result_in(someone.post_call(listing).body)?.newest else []
  _ = someone.post_call(Server.replies.with_ids(id, PageOfIds.of(listed.map(it => it.id)) else []))
  _ = someone.post_call(Server.hosting.release(id, Seen.of(words)))
  _ = someone.post_call(Server.hosting.take_down(id, Seen.of(words)))
}

// Each test below plays a scene twice, changing only a secret, and fails if any route then sends an
// outsider something different.
test "only an organizer can tell what someone's email address is" with scenarios {
  set_time_limit(5m)
  two_worlds.run(play, worlds => {
    (abena, words) = (organized(), outdooring("2030-01-01"))
    outsiders = [invited(abena, :kojo), anonymous()]
    _ = worlds.secretly_either(
      owner: abena,
      outsiders: outsiders,
      () => abena.post_call(Server.membership.invite(Who.ama.id(), "ama@example.com")),
      () => abena.post_call(Server.membership.invite(Who.ama.id(), "amy@example.com")),
    )
    pry(outsiders, announce(abena, [], words), words)
  })
}

test "the wider family, and even the organizer, can't tell that a post is being held"
    with scenarios {
  set_time_limit(20m)
  two_worlds.run(play, worlds => {
    (abena, words) = (organized(), outdooring("2030-01-01"))
    (ama, kwame, kojo) = (invited(abena, :ama), invited(abena, :kwame), invited(abena, :kojo))
    outsiders = [copy kojo, copy abena, anonymous()]
    secret = worlds.secretly(owner: ama, outsiders: outsiders, () => {
      _ = ama.send(Server.hosting.publish(address_to(ama, [:everyone], [Who.kwame.id()]), birth))
      id = announce_through(ama, [(:akosua, :kwame)], words: words)
      acknowledge(kwame, id, words)
      kwame.send(Server.receipts.answer(id, Seen.of(words.gathers_at()), :coming))
      kwame.send(Server.replies.add(id, false, "Ayekoo!"))
      ama.post_call(Server.news.one(id))
    })

    held = Server.news.one("").result_in(secret.body)?.story else never
    _ = kojo.post_call(Server.revising.reword(held.id, Seen.of(true), Edit.of(held.words, birth)))
    _ = announce(kojo, [], Words { ..birth, headline: "Visiting in May" })
    pry(outsiders, held.id, words)
  })
}

test "the wider family can't tell that the host and the elders wrote to each other" with scenarios {
  set_time_limit(5m)
  two_worlds.run(play, worlds => {
    (abena, words) = (organized(), outdooring("2030-01-01"))
    (kwame, kojo) = (invited(abena, :kwame), invited(abena, :kojo))
    id = announce(abena, [:kwame], words)
    replying = Server.replies.add(id, true, "Wait for the eighth day.")
    _ = worlds.secretly(owner: kwame, outsiders: [copy kojo], () => kwame.post_call(replying))
    acknowledge(kwame, id, words)
    kojo.send(Server.replies.add(id, false, "Ayekoo!"))
    pry([kojo], id, words)
  })
}

test "a new spokesperson can't tell that there were earlier replies" with scenarios {
  set_time_limit(5m)
  two_worlds.run(play, worlds => {
    (abena, words) = (organized(), outdooring("2030-01-01"))
    (kwame, yaa) = (invited(abena, :kwame), invited(abena, :yaa))
    id = announce(abena, [:akosua, :kwame], words)
    replying = Server.replies.add(id, true, "Wait for the eighth day.")
    _ = worlds.secretly(owner: kwame, outsiders: [copy yaa], () => kwame.post_call(replying))
    change_spokesperson(abena, id, none, :yaa)
    kwame.send(Server.replies.add(id, true, "Welcome."))
    pry([yaa], id, words)
  })
}

test "the wider family can't tell of a spokesperson through whom nobody heard" with scenarios {
  set_time_limit(5m)
  two_worlds.run(play, worlds => {
    ((abena, ama, kwame, kojo), words) = (usual_four(), outdooring("2030-01-01"))
    id = announce(ama, [:akosua, :kwame], words)
    _ = worlds.secretly(owner: ama, outsiders: [copy kojo], () => {
      change_spokesperson(ama, id, none, :abena)
      change_spokesperson(ama, id, none, :abena, elder: :kwame)
      ama.post_call(Server.news.one(id))
    })

    acknowledge(kwame, id, words)
    release(ama, id, words)
    for guest in [abena, copy kojo] {
      guest.send(Server.receipts.answer(id, Seen.of(words.gathers_at()), :coming))
    }

    pry([kojo], id, words)
  })
}

test "someone outside its audience can't tell that a post has gone out" with scenarios {
  set_time_limit(5m)
  two_worlds.run(play, worlds => {
    (abena, words) = (organized(), outdooring("2030-01-01"))
    yaa = invited(abena, :yaa)
    secret = worlds.secretly(owner: abena, outsiders: [copy yaa], () => {
      abena.post_call(Server.news.one(announce(abena, [], words)))
    })

    pry([yaa], Server.news.one("").result_in(secret.body)?.story.id else never, words)
  })
}

import calls { Edit, Seen }
import server/access_test { Customer }
import server/scenarios { TestClient, anonymous }
import server/two_worlds
import ./account { signed_in }
import ./gathering { outdooring }
import ./hosting { Address, announce, birth }
import ./main { play }
import ./membership
import ./mensahs { invited, invited_as, organized, Who }
import ./receipts
import ./recording { Details }
import ./replies
import ./revising
import ./news
import ./person { PersonId }
import ./post { Words }

// This fails if a user can see or change what's another's, or use what's only for organizers. It
// finds each export by itself.
test "each route keeps users apart" with scenarios {
  set_time_limit(5m)
  access_test.run(play, set_up_users, [
    :shared("/_calls/reset/*"),
    // The tree is everyone's, and a host may address anyone in it.
    :shared("/_calls/family/*"),
    :shared("/_calls/hosting/preview"),
    :shared_input("POST /_calls/hosting/publish", "elders"),
    :shared_input("POST /_calls/hosting/publish", "around"),
    :shared_input("POST /_calls/hosting/publish", "previewed"),
  ])
}

// This is called for each of two users, on one server.
fn set_up_users(name: Str) -> Customer {
  organizer = signed_in("admin")
  (user, id) = newcomer(organizer, name)
  (signed_out, other_id) = newcomer(organizer, "old-{name}")
  expect signed_out.post("/_calls/sign_out", "").status() == 204
  organizer.send(Server.recording.tie(id, :child, other_id))

  // The user has news for their own elder, which the other user mustn't see.
  (elder, elder_id) = newcomer(organizer, "elder-{name}")
  to_elder = Address {
    groups: [:around(:alone, elder_id)],
    previewed: [elder_id],
    elders: [elder_id],
  }

  words = Words {
    ..outdooring("2030-01-01"),
    headline: "News from {name}",
    message: "Only for {name}'s elder",
  }

  post_id = user.send(Server.hosting.publish(to_elder, words))
  elder.send(Server.news.acknowledge(post_id, Seen.of(words)))
  _ = user.send(Server.revising.reword(post_id, Seen.of(false), Edit.of(words, words)))
  user.send(Server.revising.readdress(post_id, Seen.of(user.send(Server.revising.drift(post_id)))))
  user.send(Server.receipts.answer(post_id, Seen.of(words.gathers_at()), :coming))
  user.send(Server.replies.add(post_id, false, "A reply from {name}"))
  Customer {
    people: [user, elder],
    staff: [organizer],
    staff_only: ["/_calls/membership/*", "/_calls/recording/*"],
    refused: [(signed_out, "/_calls/account/me /_calls/family/* /_calls/news/* /_calls/hosting/*")],
  }
}

fn newcomer(organizer: TestClient, name: Str) -> (TestClient, PersonId) {
  id = organizer.send(Server.recording.add_person(Details { name: "A relative" }))
  (invited_as(organizer, id, name), id)
}

// Each test below plays a scene twice, changing only a secret, and fails if any route then sends an
// outsider something different.
test "only an organizer can tell what someone's email address is" with scenarios {
  set_time_limit(5m)
  two_worlds.run(play, worlds => {
    abena = organized()
    _ = worlds.secretly_either(
      owner: abena,
      outsiders: [invited(abena, :kojo), anonymous()],
      () => abena.post_call(Server.membership.invite(Who.ama.id(), "ama@example.com")),
      () => abena.post_call(Server.membership.invite(Who.ama.id(), "amy@example.com")),
    )
  })
}

test "the wider family, and even the organizer, can't tell that a post is being held"
    with scenarios {
  set_time_limit(5m)
  two_worlds.run(play, worlds => {
    abena = organized()
    (ama, kwame, kojo) = (invited(abena, :ama), invited(abena, :kwame), invited(abena, :kojo))
    secret = worlds.secretly(owner: ama, outsiders: [copy kojo, copy abena, anonymous()], () => {
      words = outdooring("2030-01-01")
      id = announce(ama, [:kwame, :akosua], words)
      kwame.send(Server.news.acknowledge(id, Seen.of(words)))
      kwame.send(Server.receipts.answer(id, Seen.of(words.gathers_at()), :coming))
      kwame.send(Server.replies.add(id, false, "Ayekoo!"))
      ama.post_call(Server.news.one(id))
    })

    held = Server.news.one("").result_in(secret.body)?.story else never
    _ = kojo.post_call(Server.revising.reword(held.id, Seen.of(true), Edit.of(held.words, birth)))
    _ = announce(kojo, [], Words { ..birth, headline: "Visiting in May" })
  })
}

test "the wider family can't tell that the host and the elders wrote to each other" with scenarios {
  set_time_limit(5m)
  two_worlds.run(play, worlds => {
    abena = organized()
    (kwame, kojo) = (invited(abena, :kwame), invited(abena, :kojo))
    id = announce(abena, [:kwame])
    replying = Server.replies.add(id, true, "Wait for the eighth day.")
    _ = worlds.secretly(owner: kwame, outsiders: [copy kojo], () => kwame.post_call(replying))
    kwame.send(Server.news.acknowledge(id, Seen.of(birth)))
    kojo.send(Server.replies.add(id, false, "Ayekoo!"))
  })
}

import server/access_test { Customer }
import server/scenarios { TestClient, anonymous }
import server/two_worlds
import ./account { signed_in }
import ./main { play }
import ./membership
import ./mensahs { invited, invited_as, organized, Who }
import ./recording { Details }
import ./person

// This fails if a user can see or change what's another's, or use what's only for organizers. It
// finds each export by itself.
test "each route keeps users apart" with scenarios {
  set_time_limit(5m)
  access_test.run(play, set_up_users, [:shared("/_calls/reset/*"), :shared("/_calls/family/*")])
}

// This is called for each of two users, on one server.
fn set_up_users(name: Str) -> Customer {
  organizer = signed_in("admin")
  (user, id) = newcomer(organizer, name)
  (signed_out, other_id) = newcomer(organizer, "old-{name}")
  expect signed_out.post("/_calls/sign_out", "").status() == 204
  organizer.send(Server.recording.tie(id, :child, other_id))
  Customer {
    people: [user],
    staff: [organizer],
    staff_only: ["/_calls/membership/*", "/_calls/recording/*"],
    refused: [(signed_out, "/_calls/account/me /_calls/family/*")],
  }
}

fn newcomer(organizer: TestClient, name: Str) -> (TestClient, person.PersonId) {
  id = organizer.send(Server.recording.add_person(Details { name: "A relative" }))
  (invited_as(organizer, id, name), id)
}

// Each test below plays a scene twice, changing only a secret, and fails if any route then sends an
// outsider something different.
test "only an organizer can tell what someone's email address is" with scenarios {
  set_time_limit(5m)
  two_worlds.run(play, worlds => {
    abena = organized()
    _ = worlds.secretly_either(
      owner: abena,
      outsiders: [invited(abena, :kojo), anonymous()],
      () => abena.post_call(Server.membership.invite(Who.ama.id(), "ama@example.com")),
      () => abena.post_call(Server.membership.invite(Who.ama.id(), "amy@example.com")),
    )
  })
}

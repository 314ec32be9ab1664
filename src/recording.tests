import tasks
import server/scenarios { TestClient }
import ./family
import ./helpers/mensahs { signed_in }
import ./main { play }

fn add(organizer: TestClient, name: Str) -> PersonId {
  organizer.send(Server.recording.add_person(Details { name }))
}

test "nobody becomes their own ancestor, at any distance or from either end" with scenarios {
  play(() => {
    organizer = signed_in("admin")
    line = ["Nana", "Efua", "Ama", "Baby"].map(name => add(organizer, name))
    for i in 0..3 {
      organizer.send(Server.recording.tie(line[i], :child, line[i + 1]))
    }

    for younger in line {
      expect organizer.send(Server.recording.tie(line[0], :parent, younger)) fails e
        and e.message.ends_with(
          "can't be a parent of Nana, because nobody can be their own ancestor."
        )
      expect organizer.send(Server.recording.tie(younger, :child, line[0])) fails e
        and e.kind is :invalid
    }

    // Once the line is broken, the same tie is harmless.
    organizer.send(Server.recording.untie(line[2], :parent, line[1]))
    organizer.send(Server.recording.tie(line[0], :parent, line[3]))
  })
}

test "of three ties that are sent at once and would make a loop, one is refused" with scenarios {
  play(() => {
    organizer = signed_in("admin")
    ids = ["Kofi", "Yaw", "Kojo"].map(name => add(organizer, name))
    simulate(only: [], () => {
      replies = tasks.map_index(3, i => {
        organizer.post_call(Server.recording.tie(ids[i], :child, ids[(i + 1) % 3]))
      })

      expect replies.count(reply => reply.status() == 200) == 2
      expect replies.count(reply => reply.contains("their own ancestor")) == 1
    })
  })
}

test "a tie needs two people who are both still in the tree" with scenarios {
  play(() => {
    organizer = signed_in("admin")
    (kofi, yaw) = (add(organizer, "Kofi"), add(organizer, "Yaw"))
    expect organizer.send(Server.recording.tie(kofi, :spouse, kofi)) fails e
      and e.message == "Nobody can be their own spouse."
    organizer.send(Server.recording.remove_person(yaw, Seen.of(Details { name: "Yaw" })))
    for step in Step.all {
      expect organizer.send(Server.recording.tie(kofi, step, yaw)) fails e
        and e.message == "That person isn't in the family tree."
    }
  })
}

test "each kind of tie can be undone, whoever was recorded first" with scenarios {
  play(() => {
    organizer = signed_in("admin")
    (kofi, yaw) = (add(organizer, "Kofi"), add(organizer, "Yaw"))
    untied = organizer.send(Server.family.everyone())
    for step in Step.all {
      for (one, other) in [(kofi, yaw), (yaw, kofi)] {
        organizer.send(Server.recording.tie(one, step, other))
        expect organizer.send(Server.family.everyone()) != untied
        organizer.send(Server.recording.untie(one, step, other))
        expect organizer.send(Server.family.everyone()) == untied
      }
    }
  })
}

test "a stale screen can't remove someone who has been renamed since" with scenarios {
  play(() => {
    organizer = signed_in("admin")
    (id, shown) = (add(organizer, "Kofi"), Details { name: "Kofi" })
    _ = organizer.send(Server.recording.change_person(id, Edit.of(shown, Details { name: "Yaw" })))
    expect organizer.send(Server.recording.remove_person(id, Seen.of(shown))) fails e
      and e.code == "changed_elsewhere"
  })
}

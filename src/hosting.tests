import server/scenarios { TestClient, kill, start }
import ./main { play }
import ./mensahs { invited, organized, Who }
import ./news { headlines }
import ./recording

pub const birth = Words { headline: "A girl!", message: "Mother and baby are both well." }

// Akosua's descendants and their spouses, as this host's preview shows them.
pub fn address(host: TestClient, elders: [Who]) -> Address {
  groups: List<Group> = [:around(:descendants_and_spouses, Who.akosua.id())]
  previewed = host.send(Server.hosting.preview(groups)).readers.map(it => it.relative.id)
  Address { groups, previewed, elders: elders.map(elder => elder.id()) }
}

pub fn announce(host: TestClient, elders: [Who], words: Words = birth) -> Text {
  host.send(Server.hosting.publish(address(host, elders), words))
}

test "only the host releases a post or takes it down" with scenarios {
  play(() => {
    abena = organized()
    (ama, kwame) = (invited(abena, :ama), invited(abena, :kwame))
    id = announce(ama, [:kwame, :akosua])
    (releasing, taking_down) =
      (Server.hosting.release(id, Seen.of(birth)), Server.hosting.take_down(id, Seen.of(birth)))
    for call in [copy releasing, copy taking_down] {
      expect kwame.send(call) fails e and e.message == "Only the host of this news can do that."
      expect abena.send(call) fails e and e.kind is :not_found
    }

    ama.send(releasing)
    expect headlines(abena) == ["A girl!"]
    ama.send(taking_down)
    expect headlines(abena) == [] and headlines(kwame) == [] and headlines(ama) == []
  })
}

test "a post needs readers, and elders who could acknowledge it" with scenarios {
  play(() => {
    abena = organized()
    expect announce(abena, [:abena]) fails e and e.message.contains("your own news")
    expect announce(abena, [:kwabena]) fails e
      and e.message.contains("Kwabena Mensah can no longer")
    only_me = Address { groups: [:around(:alone, Who.abena.id())], previewed: [], elders: [] }
    expect abena.send(Server.hosting.publish(only_me, birth)) fails e
      and e.message.contains("besides you")
  })
}

test "a post doesn't go to someone who wasn't in the host's preview" with scenarios {
  play(() => {
    abena = organized()
    earlier = address(abena, [])
    abena.send(Server.recording.tie(Who.yaw.id(), :spouse, Who.yaa.id()))
    expect abena.send(Server.hosting.publish(earlier, birth)) fails e
      and e.message.contains("have just changed")
  })
}

test "a post is saved once, and stays held, through a crash" with scenarios {
  play(() => {
    abena = organized()
    ama = invited(abena, :ama)
    posting = Server.hosting.publish(address(ama, [:akosua]), birth)
    same_call = ama.with_header("idempotency-key", "the-birth")
    _ = simulate(() => same_call.post_call(posting))
    _ = same_call.send(posting)
    kill()
    start([])
    expect headlines(ama) == ["A girl!"] and headlines(abena) == []
  })
}

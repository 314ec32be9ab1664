import tasks
import server/scenarios { TestClient, anonymous, wait }
import ./hosting { announce, birth }
import ./main { play }
import ./mensahs { invited, organized, Who }

pub fn headlines(reader: TestClient) -> List<Text> {
  reader.send(Server.news.feed("", 1)).stories.map(story => story.words.headline)
}

test "the wider family waits for every elder, and outsiders never hear" with scenarios {
  play(() => {
    abena = organized()
    [ama, akosua, kwame, yaa] =
      [Who.ama, Who.akosua, Who.kwame, Who.yaa].map(who => invited(abena, who)) else never
    id = announce(ama, [:akosua, :kwame])
    acknowledging = Server.news.acknowledge(id, Seen.of(birth))
    expect headlines(akosua) == ["A girl!"] and headlines(kwame) == ["A girl!"]

    // One elder twice isn't two elders, and the host can't stand in for the other.
    akosua.send(acknowledging)
    akosua.send(acknowledging)
    expect ama.send(acknowledging) fails e
      and e.message == "Only the elders who were named can do that."
    expect headlines(abena) == []
    expect abena.send(Server.news.one(id)) fails e and e.kind is :not_found

    kwame.send(acknowledging)
    expect headlines(abena) == ["A girl!"]
      and headlines(kwame) == ["A girl!"]
      and headlines(yaa) == []
    expect yaa.send(Server.news.one(id)) fails e and e.kind is :not_found
    expect anonymous().send(Server.news.one(id)) fails e and e.kind is :signed_out
  })
}

test "elders who acknowledge at once are both counted, even as the host releases it"
    with scenarios {
  play(() => {
    abena = organized()
    callers = [Who.akosua, Who.kwame, Who.ama].map(who => invited(abena, who))
    id = announce(callers[2], [:akosua, :kwame])
    count = each(2, 3)
    simulate(only: [], () => {
      _ = tasks.map_index(
        count,
        i => callers[i].send(
          if i < 2 {
            Server.news.acknowledge(id, Seen.of(birth))
          } else {
            Server.hosting.release(id, Seen.of(birth))
          }
        ),
      )
    })

    expect headlines(abena) == ["A girl!"] and abena.send(Server.news.one(id)).elders.size == 2
  })
}

test "news that was held is new when it arrives, and an elder's own comes first" with scenarios {
  play(() => {
    abena = organized()
    (ama, kwame) = (invited(abena, :ama), invited(abena, :kwame))
    id = announce(ama, [:kwame])
    wait(1h)
    _ = announce(ama, [], Words { ..birth, headline: "Chairs" })
    wait(1h)
    expect headlines(kwame) == ["A girl!", "Chairs"]
    kwame.send(Server.news.acknowledge(id, Seen.of(birth)))
    expect headlines(kwame) == ["Chairs", "A girl!"] and headlines(abena) == ["A girl!", "Chairs"]
  })
}
